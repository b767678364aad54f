// Moves a shape's edge by a distance, as rolling a disc around it would.
//
// Each side is moved, and the corners are joined by arcs. That gives a tangle, which crosses itself
// wherever the disc doesn't fit. Turning off at every crossing parts it into loops that don't
// cross, and the new edge is those loops that have nothing on their left.
import math { tau }
import random
import ./geometry { Point }
import ./outline { Outline, Segment, inside_out }

// Thinning out the points, and drawing arcs as straight lines, may each stray this many
// millimeters, unless the caller allows less.
pub const usual_stray = 0.002

// Pieces may merge, and openings may split or close. The rest keep their order.
pub fn grown(outlines: [Outline], distance: F64) -> List<Outline> {
  edge_after_moving(outlines, distance, usual_stray, outside: 0)
}

// It grows the scrap.
pub fn shrunk(outlines: [Outline], distance: F64, stray: F64 = usual_stray) -> List<Outline> {
  inside_out(edge_after_moving(inside_out(outlines), distance, stray, outside: -1))
}

// `outside` is how many times the outlines wind around the places on their left.
fn edge_after_moving(
  outlines: [Outline],
  distance: F64,
  stray: F64,
  outside: Int,
) -> List<Outline> {
  require distance >= 0.0

  tangle = Tangle(outlines.map(outline => moved_left(thinned(outline, stray), distance, stray)))
  tangle.loops().filter_map(parts => {
    outline = try tangle.outline_of(parts, stray)
    if tangle.layers_left_of(parts) == outside { outline } else { none }
  })
}

// Returns at least two points. Without this, a fine grid would crowd the tangle with crossings.
fn thinned(outline: Outline, stray: F64) -> List<Point> {
  points = outline.points + [outline.points[0]]
  var kept = List<Point>(), ends: List<Int> = [points.size - 1], start = 0
  while ends.last() is some(end) {
    chord = Segment { from: points[start], to: points[end] }
    farthest = points[start + 1..end].find_max_by(point => chord.distance_to(point))
    if farthest is some(at)
        and (chord.from == chord.to or chord.distance_to(points[start + 1 + at]) > stray) {
      ends.push(start + 1 + at)
    } else {
      kept.push(chord.from)
      start = end
      _ = ends.pop()
    }
  }

  kept
}

fn moved_left(points: [Point], distance: F64, stray: F64) -> Outline {
  widest_step = 2.0 * (distance / (distance + stray)).acos()
  var moved = List<Point>()
  for i, corner in points {
    arriving = Segment { from: points[(i + points.size - 1) % points.size], to: corner }
    leaving = Segment { from: corner, to: points[(i + 1) % points.size] }
    turn = turn_at(arriving, leaving, distance)

    // The arc's straight lines touch the circle, so they never come nearer than `distance`.
    steps = max((turn / min(widest_step, tau / 8.0)).ceil().to_int_clamped(), 1)
    step = turn / F64(steps)
    radius = distance / (step / 2.0).cos()
    for j in 0..steps {
      angle = heading(arriving) + step * (F64(j) + 0.5)
      moved.push(Point { x: corner.x + radius * angle.sin(), y: corner.y - radius * angle.cos() })
    }
  }

  Outline { points: moved }
}

fn heading(side: Segment) -> F64 { (side.to.y - side.from.y).atan2(side.to.x - side.from.x) }

// How far the line turns to the right. At an inside corner it turns left, if the two moved sides
// meet within their nearer halves. Otherwise it goes the long way, around the corner's whole disc.
fn turn_at(arriving: Segment, leaving: Segment, distance: F64) -> F64 {
  angle = heading(leaving) - heading(arriving)
  right = angle - tau * (angle / tau).floor()
  left = tau - right
  room = min(arriving.length(), leaving.length()) / 2.0
  if left < 0.49 * tau and distance * (left / 2.0).tan() < room { -left } else { right }
}

// Crossings are found between nudged copies of the sides, so that sides which run along each other
// or meet in one point need no special case. Each side's are in order along it.
type Tangle {
  sides: List<Segment> = [],
  nudged: List<Segment> = [],
  following: List<Int> = [],
  crossings: List<List<Crossing>> = [],
}

// The most that a point is nudged, in millimeters. It's far more than an F64's rounding.
const nudge = 1e-7

data Crossing { share: F64, other: Int }

// The stretch of a side that comes after `passed` of its crossings.
data Part { side: Int, passed: Int }

fn Tangle.new(outlines: [Outline]) -> Tangle {
  var tangle = Tangle {}, rng = random.new(0)
  for outline in outlines {
    (first, count) = (tangle.sides.size, outline.points.size)
    points = outline.points.map(point => Point {
      x: point.x + nudge * rng.float(),
      y: point.y + nudge * rng.float(),
    })

    tangle.sides.append(outline.segments())
    tangle.nudged.append(Outline { points }.segments())
    tangle.following.append(List.filled_by(count, i => first + (i + 1) % count))
  }

  tangle.crossings = crossings_of(tangle.nudged)
  tangle
}

// It sweeps away from the wall, and compares the sides that overlap in x.
fn crossings_of(sides: [Segment]) -> List<List<Crossing>> {
  var crossings = List.filled(sides.size, List<Crossing>())
  order = List.filled_by(sides.size, i => i).sorted_by(i => sides[i].bounds().low.x)
  for at, i in order {
    end = sides[i].bounds().high.x
    for j in order[at + 1..] {
      if sides[j].bounds().low.x > end { break }
      share = share_at_line(sides[i], sides[j]) else continue
      other_share = share_at_line(sides[j], sides[i]) else continue
      crossings[i].push(Crossing { share, other: j })
      crossings[j].push(Crossing { share: other_share, other: i })
    }
  }

  for edit along in crossings { along.sort_by(crossing => crossing.share) }
  crossings
}

// The share of the way along `side` at which it passes the line through `other`, if it does.
fn share_at_line(side: Segment, other: Segment) -> F64? {
  (x, y) = (other.to.x - other.from.x, other.to.y - other.from.y)
  start = x * (side.from.y - other.from.y) - y * (side.from.x - other.from.x)
  end = x * (side.to.y - other.from.y) - y * (side.to.x - other.from.x)
  if start * end < 0.0 { start / (start - end) } else { none }
}

// No two parts have the same next one, so every walk comes back to its start.
fn Tangle.next(self, part: Part) -> Part {
  crossing = @crossings[part.side].get(part.passed)
    else return Part { side: @following[part.side], passed: 0 }

  at = @crossings[crossing.other].find_where(back => back.other == part.side)
    else panic("both sides have the crossing")
  Part { side: crossing.other, passed: at + 1 }
}

fn Tangle.loops(self) -> List<List<Part>> {
  var loops = List<List<Part>>()
  var is_walked = @crossings.map(along => List.filled(along.size + 1, false))
  for side, along in @crossings {
    for passed in 0..=along.size {
      var parts = List<Part>(), part = Part { side, passed }
      while not is_walked[part.side][part.passed] {
        is_walked[part.side][part.passed] = true
        parts.push(part)
        part = @next(part)
      }

      if not parts.is_empty() { loops.push(parts) }
    }
  }

  loops
}

fn Tangle.stretch(self, sides: [Segment], part: Part) -> Segment {
  (side, along) = (sides[part.side], @crossings[part.side])
  start = if part.passed == 0 { 0.0 } else { along[part.passed - 1].share }
  end = if part.passed == along.size { 1.0 } else { along[part.passed].share }
  Segment { from: side.from.toward(side.to, start), to: side.from.toward(side.to, end) }
}

// It's none for a hairline, such as two arcs' straight lines may leave between them.
fn Tangle.outline_of(self, parts: [Part], stray: F64) -> Outline? {
  var points = List<Point>()
  for part in parts {
    point = @stretch(@sides, part).from
    if not (points.last() is some(last) and last.distance_to(point) < stray) { points.push(point) }
  }

  while points.size > 1 and points[points.size - 1].distance_to(points[0]) < stray {
    _ = points.pop()
  }

  if points.size < 3 { return none }
  outline = Outline { points }
  width = 2.0 * outline.area().abs() / outline.segments().sum(side => side.length())
  if width < stray { none } else { outline }
}

// How many times the tangle winds around the places just left of a loop. That's the same all along
// it, so it's counted from the part that's furthest from level.
fn Tangle.layers_left_of(self, parts: [Part]) -> Int {
  part = parts.max_by(each => {
    Segment { from, to } = @stretch(@nudged, each)
    (to.y - from.y).abs()
  }) else panic("a loop has a part")

  Segment { from, to } = @stretch(@nudged, part)
  middle = from.toward(to, 0.5)
  own = if to.y < from.y { -1 } else { 0 }
  own
    + @nudged[..part.side].sum(side => side.turns_around(middle))
    + @nudged[part.side + 1..].sum(side => side.turns_around(middle))
}
