// Finds the struts that are too thin to cut, by measuring across the material between the bracket's
// own edges, before any kerf moves the lines.
import parallel
import ./geometry { Point }
import ./outline { Outline, Segment, inside_out }
import ./shape { Shape }

// The narrowest place in a stretch of thin material.
pub data ThinSpot { center: Point, width: F64 }

// The two sides of a corner come close too. They only count as a strut's if the way from one to the
// other along their outline is more than this many times the least width.
const corner_widths = 3.0

// A strut that's designed to be just wide enough may measure this share of it.
const wide_enough = 0.99

// Returns one spot for each stretch that's thinner than `min_strut`, the thinnest first. A corner
// or a stub counts too if one of the `screws` goes into its edge, since the bracket hangs by it.
pub fn thin_spots(shape: Shape, min_strut: F64, screws: [Point] = []) -> List<ThinSpot> {
  outlines = shape.all_outlines().map(outline => with_points_at(screws, outline))
  one_for_each_stretch(thinnest_by_square(outlines, min_strut, screws))
}

// Returns points along the gaps that are narrower than `width`, about that far apart. A gap is a
// strut of the scrap.
pub fn narrow_gaps(shape: Shape, width: F64) -> List<Point> {
  thinnest_by_square(inside_out(shape.outlines), width, []).map((_, spot) => spot.center)
}

fn thinnest_by_square(
  outlines: [Outline],
  min_strut: F64,
  screws: [Point],
) -> Map<Square, ThinSpot> {
  edges = short_edges(outlines, screws, min_strut)

  // No edge is longer than a strut is wide, so those that matter start in neighboring squares.
  square_size = 2.0 * min_strut

  // A visit is the edges from where the outlines enter a square to where they leave it.
  visits = edges.chunks_by(edge => square_of(edge.line.from, square_size))
  var visits_by_square = Map<Square, List<Int>>()
  for i, visit in visits {
    visits_by_square.get_or_insert(square_of(visit[0].line.from, square_size), []).push(i)
  }

  found = parallel.map(visits, visit => {
    var near = List<Int>()
    for square in neighborhood(square_of(visit[0].line.from, square_size)) {
      if visits_by_square.get(square) is some(others) { near.extend(others) }
    }

    spots_from(visit, near.map(i => visits[i]), min_strut)
  })

  var thinnest = Map<Square, ThinSpot>()
  for spots in found {
    for _, spot in spots { keep_if_thinnest(edit thinnest, spot, min_strut) }
  }

  thinnest
}

fn keep_if_thinnest(edit thinnest: Map<Square, ThinSpot>, spot: ThinSpot, square_size: F64) {
  edit best = thinnest.get_or_insert(square_of(spot.center, square_size), spot)
  if spot.width < best.width { best = spot }
}

// Measures from each edge to each of the others. A few edges in a row share a first look at those,
// which usually rules them all out.
fn spots_from(edges: [Edge], others: [[Edge]], min_strut: F64) -> Map<Square, ThinSpot> {
  var spots = Map<Square, ThinSpot>(), candidates = List<Edge>()
  for run in edges.chunks_by(
    edge => (edge.outline, (2.0 * edge.along / min_strut).to_int_clamped())
  ) {
    candidates.clear()
    for visit in others {
      for other in visit {
        if could_face(run[0], run[run.size - 1], other, min_strut) { candidates.push(other) }
      }
    }

    for edge in run {
      for other in candidates {
        across = measure(edge, other, min_strut) else continue
        spot = ThinSpot { center: across.from.toward(across.to, 0.5), width: across.length() }
        square = square_of(spot.center, min_strut)
        if spots.get(square) is some(best) and best.width <= spot.width { continue }

        // A line that passes through a gap isn't across a strut. This is slow, so it's tested last.
        if not others.any(visit => visit.any(near => across.is_crossed_by(near.line))) {
          spots[square] = spot
        }
      }
    }
  }

  spots
}

// It's false only if `measure` would find `other` too far from, or around a corner from, every edge
// from `first` to `last`. Each test leaves 1% to spare for rounding.
inline fn could_face(first: Edge, last: Edge, other: Edge, min_strut: F64) -> Bool {
  reach = min_strut + (last.along - first.along) + other.length
  (x, y) = (other.line.from.x - first.line.from.x, other.line.from.y - first.line.from.y)
  corner = 0.99 * corner_widths * min_strut
  is_corner = (first.outline == other.outline)
    & (other.along + other.length - first.along < corner)
    & (last.along - other.along < corner)
  (x * x + y * y < reach * reach) & (not is_corner)
}

// Adds those of the screws that are on the outline to its points.
fn with_points_at(screws: [Point], outline: Outline) -> Outline {
  var points = List<Point>()
  for side in outline.segments() {
    on_side = screws.filter(screw => side.nearest_to(screw).distance_to(screw) < 1e-9)
    points.push(side.from)
    points.append(on_side.sorted_by(screw => side.from.distance_to(screw)))
  }

  Outline { points }
}

// A short part of an outline, which starts `along` millimeters around it. Passing a screw adds so
// much to that, that no way past one is a corner's.
data Edge { line: Segment, length: F64, previous: Point, outline: Int, along: F64, perimeter: F64 }

fn short_edges(outlines: [Outline], screws: [Point], min_strut: F64) -> List<Edge> {
  past_screw = corner_widths * min_strut
  var edges = List<Edge>()
  for index, outline in outlines {
    segments = outline.segments()
    perimeter = segments.sum(segment => segment.length())
      + past_screw * F64(outline.points.count(point => screws.has(point)))
    var along = 0.0, previous = outline.points[outline.points.size - 1]
    for segment in segments {
      parts = 1 + (segment.length() / min_strut).to_int_clamped()
      for part in 0..parts {
        line = Segment {
          from: segment.from.toward(segment.to, F64(part) / F64(parts)),
          to: segment.from.toward(segment.to, F64(part + 1) / F64(parts)),
        }

        edges.push(Edge { line, length: line.length(), previous, outline: index, along, perimeter })
        along += line.length()
        previous = line.from
      }

      if screws.has(segment.to) { along += past_screw }
    }
  }

  edges
}

// The line from the start of `edge` to the nearest point of `other`, if it may cross a thin strut.
fn measure(edge: Edge, other: Edge, min_strut: F64) -> Segment? {
  from = edge.line.from
  to = other.line.nearest_to(from)
  if from.distance_to(to) >= wide_enough * min_strut { return none }

  apart = (other.along + other.line.from.distance_to(to) - edge.along).abs()
  is_corner = edge.outline == other.outline
    and min(apart, edge.perimeter - apart) <= corner_widths * min_strut
  if is_corner or not edge.opens_toward(to) or not other.line.has_on_right(from) { return none }
  Segment { from, to }
}

// Whether the way from the edge's start to `point` begins in the material, and not in a gap.
fn Edge.opens_toward(self, point: Point) -> Bool {
  arriving = Segment { from: @previous, to: @line.from }
  if arriving.has_on_right(@line.to) {
    arriving.has_on_right(point) and @line.has_on_right(point)
  } else {
    arriving.has_on_right(point) or @line.has_on_right(point)
  }
}

type Square = (Int, Int)

fn square_of(point: Point, size: F64) -> Square {
  ((point.x / size).floor().to_int_clamped(), (point.y / size).floor().to_int_clamped())
}

fn neighborhood(square: Square) -> [Square; 9] {
  var squares = [square; 9]
  for i in 0..9 { squares[i] = (square.0 + i % 3 - 1, square.1 + i / 3 - 1) }
  squares
}

// A stretch is a group of squares that touch.
fn one_for_each_stretch(take spots: Map<Square, ThinSpot>) -> List<ThinSpot> {
  var chosen = List<ThinSpot>()
  for entry in spots.entry_list().sorted_by(entry => entry.value.width) {
    if not spots.has(entry.key) { continue }
    chosen.push(entry.value)
    var waiting: List<Square> = [entry.key]
    while waiting.pop() is some(square) {
      if spots.swap_remove(square) is not none { waiting.extend(neighborhood(square)) }
    }
  }

  chosen
}
