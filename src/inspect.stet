// Inspects the finished outlines against the design. It goes by the design's own numbers, and not
// by the regions or the samples that the outlines were made from.
import ./design { Circle, Design, Obstacle, Rectangle, is_edgewise }
import ./geometry { Point }
import ./outline { Outline, Segment }

// An outline may be this many millimeters over a line, which is well under the files' last digit.
const slack = 0.0002

// Whether the material is inside the space, fills the strip and the pads, and is in no obstacle.
pub fn keeps_to(design: Design, outlines: [Outline]) -> Bool {
  strip = Rectangle { x: 0.0, y: 0.0, width: design.width, height: design.shelf_strip }
  outlines.all(outline => outline.points.all(point => is_in_space(design, point)))
    and layers_in_box(outlines, strip) == 1
    and design.screws.all(screw => has_pad(design, outlines, screw))
    and design.rod_loads.all(load => has_pad(design, outlines, load.hole()))
    and design.keep_clear.all(obstacle => keeps_out_of(obstacle, outlines))
}

pub fn keeps_out_of(obstacle: Obstacle, outlines: [Outline]) -> Bool {
  match obstacle {
    :circle(circle) => layers_in_disc(outlines, circle.center(), circle.radius()) == 0
    :box(sides) => layers_in_box(outlines, sides) == 0
  }
}

fn is_in_space(design: Design, point: Point) -> Bool {
  0.0 <= point.x <= design.width and 0.0 <= point.y <= design.height
}

fn has_pad(design: Design, outlines: [Outline], hole: Circle) -> Bool {
  radius = hole.radius() + design.hole_margin
  if not is_edgewise(hole) { return layers_in_disc(outlines, hole.center(), radius) == 1 }

  // The wall cuts this pad in half.
  layers(outlines, Point { x: radius / 2.0, y: hole.y }, side => {
    max(side.from.x, side.to.x) > 0.0 and enters_disc(side, hole.center(), radius)
  }) == 1
}

// How many layers of material a part of the sheet has, or none if an outline enters it. If none
// does, then one point speaks for all of it.
fn layers(outlines: [Outline], within: Point, enters: fn(Segment) -> Bool) -> Int? {
  if outlines.any(outline => outline.segments().any(side => enters(side))) { return none }
  outlines.sum(outline => outline.turns_around(within))
}

fn layers_in_disc(outlines: [Outline], center: Point, radius: F64) -> Int? {
  layers(outlines, center, side => enters_disc(side, center, radius))
}

fn enters_disc(side: Segment, center: Point, radius: F64) -> Bool {
  side.nearest_to(center).distance_to(center) < radius - slack
}

fn layers_in_box(outlines: [Outline], sides: Rectangle) -> Int? {
  low = Point { x: sides.x + slack, y: sides.y + slack }
  high = Point { x: sides.x + sides.width - slack, y: sides.y + sides.height - slack }
  layers(outlines, low.toward(high, 0.5), side => enters_box(side, low, high))
}

// A segment misses a box if it's all beyond one side, or if the box is all on one side of it.
fn enters_box(side: Segment, low: Point, high: Point) -> Bool {
  Segment { from, to } = side
  if max(from.x, to.x) <= low.x or min(from.x, to.x) >= high.x { return false }
  if max(from.y, to.y) <= low.y or min(from.y, to.y) >= high.y { return false }
  corners = [low, high, Point { x: low.x, y: high.y }, Point { x: high.x, y: low.y }]
  0 < corners.count(corner => side.has_on_right(corner)) < 4
}

// A cut may be 0.01 mm off, and the files' rounding takes the rest of that.
pub const cut_slack = 0.009

// Whether no part of a line is nearer than `distance` to the outlines, and the ends and the middle
// of each of its segments are no further than that.
pub fn stands_off(lines: [Outline], outlines: [Outline], distance: F64) -> Bool {
  edges = outlines.flat_map(outline => outline.segments())
  lines.all(line => line.segments().all(cut => cut_stands_off(cut, edges, distance)))
}

fn cut_stands_off(cut: Segment, edges: [Segment], distance: F64) -> Bool {
  (least, most) = (distance - cut_slack, distance + cut_slack)
  bounds = cut.bounds()
  near = edges.filter(edge => edge.bounds().gap_to(bounds) <= most)
  points = [cut.from, cut.from.toward(cut.to, 0.5), cut.to]
  near.all(edge => gap_between(cut, edge) >= least)
    and points.all(point => near.any(edge => edge.distance_to(point) <= most))
}

fn gap_between(a: Segment, b: Segment) -> F64 {
  if a.is_crossed_by(b) { return 0.0 }
  min(
    min(a.distance_to(b.from), a.distance_to(b.to)),
    min(b.distance_to(a.from), b.distance_to(a.to)),
  )
}
