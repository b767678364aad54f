// A closed line for the cutter to follow.
import ./geometry { Point, Region }

// The last point joins the first, so an outline can't be left open. With y pointing down, material
// is on the right as you follow it: clockwise around a piece, and the other way around an opening.
pub data Outline { points: List<Point> } where points.size >= 3

pub data Segment { from: Point, to: Point }

pub fn Outline.segments(self) -> List<Segment> {
  // Each segment ends where the next begins, and the last one where the first begins.
  claim result.size == @points.size
  claim every i in 1..result.size { identical(result[i - 1].to, result[i].from) }
  claim identical(result[result.size - 1].to, result[0].from)

  List.filled_by(@points.size, i => Segment {
    from: @points[i],
    to: @points[if i + 1 < @points.size { i + 1 } else { 0 }],
  })
}

// It's positive around a piece, and negative around an opening.
pub fn Outline.area(self) -> F64 {
  0.5 * @segments().sum(side => (side.from.x - side.to.x) * (side.from.y + side.to.y))
}

// The outlines of the scrap, which are the same lines run the other way.
pub fn inside_out(outlines: [Outline]) -> List<Outline> {
  outlines.map(outline => Outline { points: outline.points.reversed() })
}

// It's 1 for a point within a piece's outline, -1 within an opening's, and 0 outside either.
pub fn Outline.turns_around(self, point: Point) -> Int {
  @segments().sum(side => side.turns_around(point))
}

// What one side adds to that, if a ray from the point away from the wall passes through it.
pub fn Segment.turns_around(self, point: Point) -> Int {
  if @from.y <= point.y < @to.y and @has_on_right(point) { return 1 }
  if @to.y <= point.y < @from.y and not @has_on_right(point) { -1 } else { 0 }
}

pub fn Segment.length(self) -> F64 { @from.distance_to(@to) }

pub fn Segment.nearest_to(self, point: Point) -> Point {
  (x, y) = (@to.x - @from.x, @to.y - @from.y)
  share = (x * (point.x - @from.x) + y * (point.y - @from.y)) / (x * x + y * y)
  @from.toward(@to, share.clamp(0.0, 1.0))
}

pub fn Segment.distance_to(self, point: Point) -> F64 {
  point.distance_to(if @from == @to { @from } else { @nearest_to(point) })
}

pub fn Segment.bounds(self) -> Region {
  Region {
    low: Point { x: min(@from.x, @to.x), y: min(@from.y, @to.y) },
    high: Point { x: max(@from.x, @to.x), y: max(@from.y, @to.y) },
    radius: 0.0,
  }
}

// Whether `point` is on the material's side of the line through this segment.
pub fn Segment.has_on_right(self, point: Point) -> Bool {
  (@to.x - @from.x) * (point.y - @from.y) > (@to.y - @from.y) * (point.x - @from.x)
}

// It's false for two that only touch or are in line, however their ends were rounded.
pub fn Segment.is_crossed_by(self, other: Segment) -> Bool { @parts(other) and other.parts(self) }

// Whether the ends of `other` are clearly on opposite sides of the line through this segment.
fn Segment.parts(self, other: Segment) -> Bool {
  (x, y) = (@to.x - @from.x, @to.y - @from.y)
  first = x * (other.from.y - @from.y) - y * (other.from.x - @from.x)
  second = x * (other.to.y - @from.y) - y * (other.to.x - @from.x)
  first * second < 0.0 and min(first.abs(), second.abs()) > 1e-8 * @length()
}

// Leaves out repeated points, and those in the middle of a level or upright stretch.
pub fn Outline.simplified(self) -> Outline {
  var distinct = copy @points
  distinct.dedup()
  if distinct.first() == distinct.last() { _ = distinct.pop() }

  var points = List<Point>()
  for i, point in distinct {
    before = distinct[(i + distinct.size - 1) % distinct.size]
    after = distinct[(i + 1) % distinct.size]
    if not (before.x == point.x == after.x or before.y == point.y == after.y) { points.push(point) }
  }

  Outline { points }
}
