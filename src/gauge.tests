// Measures a shape's struts by wearing all its edges away, until something gives. The program
// measures from edge to edge, and this shares nothing with that.
import ./design { Design }
import ./geometry { Point }
import ./pixels { Pixels }
import ./shape { Shape }

// It gauges struts from `thinnest` to `thickest` millimeters, to within about a pixel.
pub const pixel = 0.25
const thinnest = 0.5
const thickest = 8.0

// Each pixel's depth is its distance from the nearest edge, up to `thickest`, or 0 if it's empty.
type Gauge { pixels: Pixels, depths: List<F64>, openings: Int }

// Returns a width that some strut of a one-piece shape is thinner than, if it finds one.
pub fn thin_strut_bound(design: Design, shape: Shape) -> F64? {
  gauge = Gauge(design, shape)
  if not gauge.gives_way(thickest) { return none }

  var holds = thinnest, gives = thickest
  while gives - holds > pixel / 2.0 {
    middle = (holds + gives) / 2.0
    if gauge.gives_way(middle) { gives = middle } else { holds = middle }
  }

  // The middle of a strut may fall between two pixels.
  gives + max(gauge.pixels.width, gauge.pixels.height)
}

fn Gauge.new(design: Design, shape: Shape) -> Gauge {
  pixels = Pixels(design, shape, pixel)
  var gauge = Gauge {
    depths: pixels.is_material.map(is_material => if is_material { thickest } else { 0.0 }),
    pixels,
    openings: shape.outlines.size - 1 + shape.holes.size,
  }

  for outline in shape.outlines {
    var from = outline.points[outline.points.size - 1]
    for to in outline.points {
      gauge.add_edge(from, to, 0.0)
      from = to
    }
  }

  for hole in shape.holes {
    gauge.add_edge(hole.center(), hole.center(), hole.diameter / 2.0)
  }

  gauge
}

// The edge is `radius` away from the line between two points.
fn Gauge.add_edge(edit self, from: Point, to: Point, radius: F64) {
  (columns, reach) = (@pixels.columns, radius + thickest)
  (run, rise) = (to.x - from.x, to.y - from.y)
  squared = run * run + rise * rise
  (left, right) = pixels_near(from.x, to.x, reach, @pixels.width, columns)
  (top, bottom) = pixels_near(from.y, to.y, reach, @pixels.height, @pixels.rows)
  for row in top..bottom {
    for column in left..right {
      edit depth = @depths[row * columns + column]
      if depth == 0.0 { continue }
      center = @pixels.center(column, row)
      (x, y) = (center.x - from.x, center.y - from.y)
      along = if squared == 0.0 { 0.0 } else { ((x * run + y * rise) / squared).clamp(0.0, 1.0) }
      depth = min(depth, (x - along * run).hypot(y - along * rise) - radius)
    }
  }
}

fn pixels_near(a: F64, b: F64, reach: F64, size: F64, count: Int) -> (Int, Int) {
  (
    ((min(a, b) - reach) / size).to_int_clamped(0, count),
    ((max(a, b) + reach) / size + 2.0).to_int_clamped(0, count),
  )
}

// Wears half of `width` from every edge. The shape gives way if that joins an opening to another or
// to the outside, parts two thick places, or leaves nothing of a long stretch.
fn Gauge.gives_way(self, width: F64) -> Bool {
  is_left = @depths.map(depth => depth >= width / 2.0)
  is_worn = is_left.map(left => not left)
  @groups(is_worn, is_worn, false) < 1 + @openings
    or @groups(is_left, @depths.map(depth => depth >= width), true) > 1
    or @reaches_beyond(is_left, 3.0 * (width + pixel))
}

// Counts the groups of open pixels that have a seed in them.
fn Gauge.groups(self, is_open: [Bool], is_seed: [Bool], joins_corners: Bool) -> Int {
  var is_new = copy is_open, groups = 0
  for first in 0..is_seed.size {
    if not (is_seed[first] and is_new[first]) { continue }
    groups += 1
    var front: List<Int> = [first]
    while not front.is_empty() { front = @spread(front, edit is_new, joins_corners) }
  }

  groups
}

// Whether some material is over `distance` from all that's left.
fn Gauge.reaches_beyond(self, is_left: [Bool], distance: F64) -> Bool {
  var is_new = List.filled_by(is_left.size, i => @pixels.is_material[i] and not is_left[i])
  var front = List<Int>()
  for i, left in is_left {
    if left { front.push(i) }
  }

  for _ in 0..(distance / pixel).ceil().to_int_clamped() {
    front = @spread(front, edit is_new, true)
  }

  not @spread(front, edit is_new, true).is_empty()
}

// Returns the new pixels beside `front`, which then aren't new. A step off one side of the picture
// comes in at the other, which does no harm, since both are border.
fn Gauge.spread(self, front: [Int], edit is_new: [Bool], joins_corners: Bool) -> List<Int> {
  down = @pixels.columns
  steps = [1, -1, down, -down, down + 1, down - 1, 1 - down, -1 - down]
  var reached = List<Int>()
  for at in front {
    for step in steps[..if joins_corners { 8 } else { 4 }] {
      if 0 <= at + step < is_new.size and is_new[at + step] {
        is_new[at + step] = false
        reached.push(at + step)
      }
    }
  }

  reached
}
