// Plates for the tests to start from. A rectangle is given as in a design, by its top corner
// nearest the wall and then its size.
import ./design { Design }
import ./fixtures { polygon }
import ./geometry { Region }
import ./outline { Outline }
import ./shape { Shape }
import ./trim { without_obstacles }

// It has material inside it.
pub fn rectangle(x: F64, y: F64, width: F64, height: F64) -> Outline {
  polygon([(x, y), (x + width, y), (x + width, y + height), (x, y + height)])
}

// It has material around it.
pub fn opening(x: F64, y: F64, width: F64, height: F64) -> Outline {
  Outline { points: rectangle(x, y, width, height).points.reversed() }
}

// It has no holes for screws or rods.
pub fn plate_without(width: F64, height: F64, obstacles: [Region]) -> Shape {
  Shape { outlines: without_obstacles([rectangle(0.0, 0.0, width, height)], obstacles), holes: [] }
}

// The design's whole space, without its obstacles and with its holes.
pub fn plate_for(design: Design) -> Shape {
  plate = plate_without(design.width, design.height, design.clear_regions())
  Shape { ..plate, holes: design.holes() }
}
