// Works out the cutter's path, which runs half a kerf into the scrap.
import ./design { Design }
import ./geometry { Point }
import ./inspect { stands_off }
import ./offset { grown }
import ./outline { Outline }
import ./shape { Shape }

// What the cutter follows, in order. The circles come first.
pub type Cuts { pub readonly circles: List<RoundCut>, pub readonly lines: List<Outline> }

// It may be smaller than any Circle in a design.
pub data RoundCut { center: Point, radius: F64 }

pub fn Cuts.new(design: Design, shape: Shape) -> Cuts {
  // Rule 11.
  claim if design.kerf > 0.0 { stands_off(result.lines, shape.outlines, design.kerf / 2.0) }
  claim result.circles.size == shape.holes.size
  claim every i, hole in shape.holes {
    identical(result.circles[i].center, Point { x: hole.x, y: hole.y })
      and identical(result.circles[i].radius, (hole.diameter - design.kerf) / 2.0)
  }

  // Rule 12.
  claim if design.kerf == 0.0 { identical(result.lines, cutting_order(shape)) }

  circles = shape.holes.map(hole => RoundCut {
    center: hole.center(),
    radius: (hole.diameter - design.kerf) / 2.0,
  })

  edges = cutting_order(shape)
  if design.kerf == 0.0 { return Cuts { circles, lines: edges } }

  // The lines keep their edges' order, but an outer one may close around a new opening.
  lines = grown(edges, design.kerf / 2.0).sorted_by(line => line.area() > 0.0)
  if not stands_off(lines, shape.outlines, design.kerf / 2.0) {
    panic("the cuts aren't half a kerf from the bracket")
  }

  Cuts { circles, lines }
}

// Openings come first, since a piece can shift once its outer edge has been cut.
fn cutting_order(shape: Shape) -> List<Outline> {
  shape.outlines.sorted_by(outline => outline.area())
}
