// Works out the cutter's path, which runs half a kerf into the scrap.
import ./design { Design, Obstacle, Refusal }
import ./geometry { Point }
import ./inspect { keeps_out_of, stands_off }
import ./offset { grown, shrunk }
import ./outline { Outline }
import ./shape { Shape, allowed_area }

// What the cutter follows, in order. The circles come first.
pub type Cuts { pub readonly circles: List<RoundCut>, pub readonly lines: List<Outline> }

// It may be smaller than any Circle in a design.
pub data RoundCut { center: Point, radius: F64 }

pub fn Cuts.new(design: Design, shape: Shape) -> Cuts {
  // Rule 11.
  claim if succeeds and design.kerf > 0.0 {
    stands_off(result.lines, shape.outlines, design.kerf / 2.0)
  }

  claim if succeeds { result.circles.size == shape.holes.size }
  claim if succeeds {
    every i, hole in shape.holes {
      identical(result.circles[i].center, Point { x: hole.x, y: hole.y })
        and identical(result.circles[i].radius, (hole.diameter - design.kerf) / 2.0)
    }
  }

  // Rule 12.
  claim if design.kerf == 0.0 { succeeds and identical(result.lines, cutting_order(shape)) }

  circles = shape.holes.map(hole => RoundCut {
    center: hole.center(),
    radius: (hole.diameter - design.kerf) / 2.0,
  })

  edges = cutting_order(shape)
  if design.kerf == 0.0 { return Cuts { circles, lines: edges } }

  // The lines keep their edges' order, but an outer one may close around a new opening.
  lines = grown(edges, design.kerf / 2.0).sorted_by(line => line.area() > 0.0)
  if not stands_off(lines, shape.outlines, design.kerf / 2.0) {
    panic("the cuts aren't half a kerf from the bracket")
  }

  check_what_is_left(design, Shape { outlines: left_by(lines, design.kerf), holes: shape.holes })
  Cuts { circles, lines }
}

// A line may be this many millimeters off.
const tolerance = 0.01

// The material that's sure to be there after cutting.
fn left_by(lines: [Outline], kerf: F64) -> List<Outline> { shrunk(lines, kerf / 2.0 + tolerance) }

// A gap that the cutter can't enter stays solid, and that mustn't break rule 2 or 3.
fn check_what_is_left(design: Design, left: Shape) {
  for i, obstacle in design.keep_clear {
    // A wider one can only keep the fillets that any round cutter leaves in a box's corners.
    if least_width(obstacle) < design.kerf + tolerance
        and not keeps_out_of(obstacle, left.outlines) {
      fail Refusal { reason: "kerf is too wide to cut out keep_clear[{i}]" }
    }
  }

  if left.area() > allowed_area(design) {
    fail Refusal {
      reason: "kerf is too wide for this bracket's gaps, and would leave more than keep_percent",
    }
  }
}

fn least_width(obstacle: Obstacle) -> F64 {
  match obstacle {
    :circle(circle) => circle.diameter
    :box(sides) => min(sides.width, sides.height)
  }
}

// Openings come first, since a piece can shift once its outer edge has been cut.
fn cutting_order(shape: Shape) -> List<Outline> {
  shape.outlines.sorted_by(outline => outline.area())
}
