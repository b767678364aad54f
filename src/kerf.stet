// Works out the cutter's path, which runs half a kerf into the scrap.
import ./design { Circle, Design, Obstacle, Refusal }
import ./geometry { Point, Region }
import ./inspect { keeps_out_of, stands_off }
import ./offset { grown, shrunk, usual_stray }
import ./outline { Outline, Segment }
import ./shape { Shape, allowed_area }

// What the cutter follows, in order. The circles come first.
pub type Cuts {
  pub readonly circles: List<RoundCut>,
  pub readonly lines: List<Outline>,
  pub readonly leftovers: List<Leftover>,
}

// A place where the cutter leaves material in the obstacle with this index.
pub data Leftover { obstacle: Int, at: Point }

// It may be smaller than any Circle in a design.
pub data RoundCut { center: Point, radius: F64 }

pub fn Cuts.new(design: Design, shape: Shape) -> Cuts {
  // Rule 8.
  claim if succeeds and design.kerf > 0.0 {
    stands_off(result.lines, shape.outlines, design.kerf / 2.0)
  }

  claim if succeeds { result.circles.size == shape.holes.size }
  claim if succeeds {
    every i, hole in shape.holes {
      identical(result.circles[i].center, Point { x: hole.x, y: hole.y })
        and identical(result.circles[i].radius, (hole.diameter - design.kerf) / 2.0)
    }
  }

  // With no kerf, the lines are the bracket's own edges.
  claim if design.kerf == 0.0 { succeeds and identical(result.lines, cutting_order(shape)) }

  circles = shape.holes.map(hole => RoundCut {
    center: hole.center(),
    radius: (hole.diameter - design.kerf) / 2.0,
  })

  edges = cutting_order(shape)
  if design.kerf == 0.0 { return Cuts { circles, lines: edges, leftovers: [] } }

  // The lines keep their edges' order, but an outer one may close around a new opening.
  lines = grown(edges, design.kerf / 2.0).sorted_by(line => line.area() > 0.0)
  if not stands_off(lines, shape.outlines, design.kerf / 2.0) {
    panic("the cuts aren't half a kerf from the bracket")
  }

  check_what_is_left(design, lines, shape.holes)
  Cuts { circles, lines, leftovers: leftovers(design, lines) }
}

// A line may be this many millimeters from where it should be.
const line_error = 0.01

// What the cutter leaves is traced in two ways, and neither can stand in for the other.
// - A refusal mustn't be due to the lines' own error, so it goes by the material that's sure to be
//   there, with that error taken off every edge.
// - A warning measures how far material reaches into an obstacle. Taking anything off would move
//   its limit and hide thin cusps, so it's traced to well under the files' last digit.
table Tracing | taken_off: F64 | stray: F64 {
  lenient     | line_error     | usual_stray
  exact       | 0.0            | 0.0002
}

// The material that's there after cutting.
fn left_by(lines: [Outline], kerf: F64, tracing: Tracing) -> List<Outline> {
  shrunk(lines, kerf / 2.0 + tracing.taken_off, tracing.stray)
}

// A gap that the cutter can't enter stays solid, and that mustn't break rule 2 or 3.
fn check_what_is_left(design: Design, lines: [Outline], holes: [Circle]) {
  left = Shape { outlines: left_by(lines, design.kerf, :lenient), holes }
  for i, obstacle in design.keep_clear {
    // What's left in a wider one, such as the fillets in a box's corners, only gets a warning.
    if least_width(obstacle) < design.kerf + line_error
        and not keeps_out_of(obstacle, left.outlines) {
      fail Refusal { reason: "kerf is too wide to cut out keep_clear[{i}]" }
    }
  }

  if left.area() > allowed_area(design) {
    fail Refusal {
      reason: "kerf is too wide for this bracket's gaps, and would leave more than keep_percent",
    }
  }
}

fn least_width(obstacle: Obstacle) -> F64 {
  match obstacle {
    :circle(circle) => circle.diameter
    :box(sides) => min(sides.width, sides.height)
  }
}

// Material may reach this many millimeters into an obstacle without a warning.
const harmless_reach = 0.01

fn leftovers(design: Design, lines: [Outline]) -> List<Leftover> {
  if design.keep_clear.is_empty() { return [] }

  edges = left_by(lines, design.kerf, :exact).flat_map(outline => outline.segments())
  var found = List<Leftover>()
  for i, region in design.clear_regions() {
    at = deepest_material(region, edges) else continue
    if -region.distance_to(at) > harmless_reach { found.push(Leftover { obstacle: i, at }) }
  }

  found
}

// No place is deeper than the region's center. If that's clear, the deepest is on an edge.
fn deepest_material(region: Region, edges: [Segment]) -> Point? {
  center = region.low.toward(region.high, 0.5)
  if edges.sum(edge => edge.turns_around(center)) != 0 { return center }
  edges
    .filter(edge => edge.bounds().overlaps(region))
    .map(edge => deepest_along(edge, region))
    .min_by(point => region.distance_to(point))
}

// A region is convex, so the depth along an edge has one peak, and each step can drop a third.
fn deepest_along(edge: Segment, region: Region) -> Point {
  var from = edge.from, to = edge.to
  while from.distance_to(to) > Tracing.exact.stray {
    (first, second) = (from.toward(to, 1.0 / 3.0), from.toward(to, 2.0 / 3.0))
    if region.distance_to(first) <= region.distance_to(second) { to = second } else { from = first }
  }

  from
}

// Openings come first, since a piece can shift once its outer edge has been cut.
fn cutting_order(shape: Shape) -> List<Outline> {
  shape.outlines.sorted_by(outline => outline.area())
}
