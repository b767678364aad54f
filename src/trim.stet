// Cuts obstacles out of a shape.
//
// The traced outlines keep well away from an obstacle, except where it's within a sample's spacing
// of something that has to be solid. There the samples can't tell the two apart.
import math { tau }
import ./geometry { Point, Region }
import ./outline { Outline, Segment }

// A cut is made at most this far outside its obstacle, in millimeters.
const overcut = 0.0001

// Each obstacle has to be a box or a disc.
pub fn without_obstacles(take outlines: List<Outline>, obstacles: [Region]) -> List<Outline> {
  var left = outlines
  for i, obstacle in obstacles {
    // No two get the same room, and none gets a round number, so that a cut never runs right along
    // an earlier one or the space's edge.
    room = overcut * (-F64(i + 1) / F64(obstacles.size)).exp()
    left = Window(obstacle, room).cut_from(left)
  }

  left
}

// What's cut out. A place on its rim is a number of corners, counted clockwise from the first.
type Window { center: Point, half_width: F64, half_height: F64, is_round: Bool, corners: Int }

fn Window.new(obstacle: Region, room: F64) -> Window {
  (radius, is_round) = (obstacle.radius + room, obstacle.radius > 0.0)
  Window {
    center: obstacle.low.toward(obstacle.high, 0.5),
    half_width: (obstacle.high.x - obstacle.low.x) / 2.0 + radius,
    half_height: (obstacle.high.y - obstacle.low.y) / 2.0 + radius,
    is_round,
    // A disc gets so many that the straight lines between them stay outside the obstacle. With a
    // multiple of four, none is level with its center or right below it, where rounding could put
    // one beyond the space's edge.
    corners: if is_round {
      (tau * (radius / (8.0 * room)).sqrt()).ceil().to_int_clamped().round_up(4)
    } else {
      4
    },
  }
}

// In these units the window reaches from -1 to 1 each way.
fn Window.scaled(self, point: Point) -> Point {
  Point { x: (point.x - @center.x) / @half_width, y: (point.y - @center.y) / @half_height }
}

fn Window.has(self, point: Point) -> Bool {
  Point { x, y } = @scaled(point)
  if @is_round { x * x + y * y < 1.0 } else { max(x.abs(), y.abs()) < 1.0 }
}

fn Window.place_of(self, point: Point) -> F64 {
  Point { x, y } = @scaled(point)
  y.atan2(x) / tau * F64(@corners) - 0.5
}

fn Window.corner(self, place: Int) -> Point {
  angle = tau * (F64(place) + 0.5) / F64(@corners)
  (x, y) = if @is_round {
    (angle.cos(), angle.sin())
  } else {
    (angle.cos().sign(), angle.sin().sign())
  }

  Point { x: @center.x + x * @half_width, y: @center.y + y * @half_height }
}

// The shares of the way along a segment at which its line enters and leaves. If the line misses the
// window, the first is no less than the second.
fn Window.span_of(self, side: Segment) -> (F64, F64) {
  (from, to) = (@scaled(side.from), @scaled(side.to))
  if not @is_round {
    (across, down) = (span_within_one(from.x, to.x), span_within_one(from.y, to.y))
    return (max(across.0, down.0), min(across.1, down.1))
  }

  length = from.distance_to(to)
  (x, y) = ((to.x - from.x) / length, (to.y - from.y) / length)
  (nearest, aside) = (-(from.x * x + from.y * y), from.x * y - from.y * x)
  half_chord = max(1.0 - aside * aside, 0.0).sqrt()
  ((nearest - half_chord) / length, (nearest + half_chord) / length)
}

fn span_within_one(from: F64, to: F64) -> (F64, F64) {
  if from == to {
    return if from.abs() < 1.0 { (0.0, 1.0) } else { (1.0, 0.0) }
  }

  (low, high) = ((-1.0 - from) / (to - from), (1.0 - from) / (to - from))
  (min(low, high), max(low, high))
}

// The parts of an outline that are outside, each from where it leaves to where it next enters.
// There are none if it never crosses the rim.
fn Window.parts_outside(self, outline: Outline) -> List<List<Point>> {
  var parts = List<List<Point>>(), points = List<Point>()
  for side in outline.segments() {
    (starts_in, ends_in) = (@has(side.from), @has(side.to))
    (enters, leaves) = @span_of(side)
    meets = starts_in or ends_in or 0.0 < enters < leaves < 1.0
    if not starts_in { points.push(side.from) }
    if meets and not starts_in {
      points.push(side.from.toward(side.to, enters.clamp(0.0, 1.0)))
      parts.push(replace(edit points, []))
    }

    if meets and not ends_in {
      points.push(side.from.toward(side.to, leaves.clamp(0.0, 1.0)))
    }
  }

  // The last part goes on past the outline's first point.
  if parts.size > 0 {
    rest = parts.swap_remove(0)
    parts.push(points + rest)
  }

  parts
}

fn Window.cut_from(self, take outlines: List<Outline>) -> List<Outline> {
  var kept = List<Outline>(), parts = List<List<Point>>()
  for outline in take outlines {
    outside = @parts_outside(outline)
    if outside.is_empty() and not @has(outline.points[0]) { kept.push(outline) }
    parts.append(outside)
  }

  // With no outline across it, the rim is either all in material or all out of it.
  if parts.is_empty() and kept.sum(outline => outline.turns_around(@center)) > 0 {
    kept.push(Outline { points: List.filled_by(@corners, i => @corner(-i)) })
  }

  while parts.pop() is some(first) { kept.push(@joined(first, edit parts)) }
  kept
}

// Where a part enters, the cut goes counterclockwise along the rim until some part leaves, and then
// follows that one. It ends when it's back at the start of `first`.
fn Window.joined(self, first: [Point], edit others: List<List<Point>>) -> Outline {
  var points = copy first
  loop {
    entry = @place_of(points[points.size - 1])
    ways = others.map(part => @way_back(entry, part[0])) + [@way_back(entry, first[0])]
    next = ways.find_min_by(way => way) else panic("the first part is always among them")
    for place in reverse whole_above(entry - ways[next])..whole_above(entry) {
      points.push(@corner(place))
    }

    if next == others.size { return Outline { points }.simplified() }
    points.append(others.swap_remove(next))
  }
}

// How far it is counterclockwise from a place to a point on the rim.
fn Window.way_back(self, from: F64, to: Point) -> F64 {
  way = from - @place_of(to)
  if way < 0.0 { way + F64(@corners) } else { way }
}

fn whole_above(place: F64) -> Int { place.ceil().to_int() else panic("a place is finite") }
