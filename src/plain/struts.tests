// Finds the struts that are too thin to cut, by measuring across the material between the bracket's
// own edges, before any kerf moves the lines.
import ../geometry { Point }
import ../outline { Outline, Segment }
import ../shape { Shape }
import ../struts { ThinSpot }

// The two sides of a corner come close too. They only count as a strut's if the way from one to the
// other along their outline is more than this many times the least width.
const corner_widths = 3.0

// A strut that's designed to be just wide enough may measure this share of it.
const wide_enough = 0.99

// Returns one spot for each stretch that's thinner than `min_strut`, the thinnest first.
pub fn thin_spots(shape: Shape, min_strut: F64) -> List<ThinSpot> {
  edges = short_edges(shape.all_outlines(), min_strut)

  // No edge is longer than a strut is wide, so those that matter start in neighboring squares.
  square_size = 2.0 * min_strut
  var edges_by_square = Map<Square, List<Edge>>()
  for edge in edges {
    edges_by_square.get_or_insert(square_of(edge.line.from, square_size), []).push(edge)
  }

  var thinnest = Map<Square, ThinSpot>()
  for edge in edges {
    for square in neighborhood(square_of(edge.line.from, square_size)) {
      for other in edges_by_square.get(square) else continue {
        across = measure(edge, other, min_strut) else continue
        if edges.any(any_edge => across.is_crossed_by(any_edge.line)) { continue }
        spot = ThinSpot { center: across.from.toward(across.to, 0.5), width: across.length() }
        edit best = thinnest.get_or_insert(square_of(spot.center, min_strut), spot)
        if spot.width < best.width { best = spot }
      }
    }
  }

  one_for_each_stretch(thinnest)
}

// A short part of an outline, which starts `along` millimeters around it.
data Edge { line: Segment, previous: Point, outline: Int, along: F64, perimeter: F64 }

fn short_edges(outlines: [Outline], max_length: F64) -> List<Edge> {
  var edges = List<Edge>()
  for index, outline in outlines {
    segments = outline.segments()
    perimeter = segments.sum(segment => segment.length())
    var along = 0.0, previous = outline.points[outline.points.size - 1]
    for segment in segments {
      parts = 1 + (segment.length() / max_length).to_int_clamped()
      for part in 0..parts {
        line = Segment {
          from: segment.from.toward(segment.to, F64(part) / F64(parts)),
          to: segment.from.toward(segment.to, F64(part + 1) / F64(parts)),
        }

        edges.push(Edge { line, previous, outline: index, along, perimeter })
        along += line.length()
        previous = line.from
      }
    }
  }

  edges
}

// The line from the start of `edge` to the nearest point of `other`, if it may cross a thin strut.
fn measure(edge: Edge, other: Edge, min_strut: F64) -> Segment? {
  from = edge.line.from
  to = other.line.nearest_to(from)
  width = from.distance_to(to)
  if width >= wide_enough * min_strut { return none }

  apart = (other.along + other.line.from.distance_to(to) - edge.along).abs()
  is_corner = edge.outline == other.outline
    and min(apart, edge.perimeter - apart) <= corner_widths * min_strut
  if is_corner or not edge.opens_toward(to) or not other.line.has_on_right(from) { return none }
  Segment { from, to }
}

// Whether the way from the edge's start to `point` begins in the material, and not in a gap.
fn Edge.opens_toward(self, point: Point) -> Bool {
  arriving = Segment { from: @previous, to: @line.from }
  if arriving.has_on_right(@line.to) {
    arriving.has_on_right(point) and @line.has_on_right(point)
  } else {
    arriving.has_on_right(point) or @line.has_on_right(point)
  }
}

type Square = (Int, Int)

fn square_of(point: Point, size: F64) -> Square {
  ((point.x / size).floor().to_int_clamped(), (point.y / size).floor().to_int_clamped())
}

fn neighborhood(square: Square) -> [Square; 9] {
  var squares = [square; 9]
  for i in 0..9 { squares[i] = (square.0 + i % 3 - 1, square.1 + i / 3 - 1) }
  squares
}

// A stretch is a group of squares that touch.
fn one_for_each_stretch(take spots: Map<Square, ThinSpot>) -> List<ThinSpot> {
  var chosen = List<ThinSpot>()
  for entry in spots.entry_list().sorted_by(entry => entry.value.width) {
    if not spots.has(entry.key) { continue }
    chosen.push(entry.value)
    var waiting: List<Square> = [entry.key]
    while waiting.pop() is some(square) {
      if spots.swap_remove(square) is not none { waiting.extend(neighborhood(square)) }
    }
  }

  chosen
}
