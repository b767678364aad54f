// A shape as a picture of small pixels, for tests that measure it without the program's geometry.
import ./design { Design }
import ./geometry { Point }
import ./shape { Shape }

// The picture has a border of empty pixels around the space.
pub data Pixels { columns: Int, rows: Int, width: F64, height: F64, is_material: List<Bool> }

// A pixel is material if its center is, with the holes left out.
pub fn Pixels.new(design: Design, shape: Shape, size: F64) -> Pixels {
  across = (design.width / size).round().to_int_clamped()
  down = (design.height / size).round().to_int_clamped()
  var pixels = Pixels {
    columns: across + 2,
    rows: down + 2,
    width: design.width / F64(across),
    height: design.height / F64(down),
    is_material: [],
  }

  for row in 0..pixels.rows {
    edges = edges_along(shape, pixels.center(0, row).y)
    var passed = 0
    for column in 0..pixels.columns {
      while passed < edges.size and edges[passed] < pixels.center(column, row).x { passed += 1 }
      pixels.is_material.push(passed % 2 == 1)
    }
  }

  pixels
}

pub fn Pixels.center(self, column: Int, row: Int) -> Point {
  Point { x: (F64(column) - 0.5) * @width, y: (F64(row) - 0.5) * @height }
}

// Where the level line at `y` passes into or out of the material, from left to right.
fn edges_along(shape: Shape, y: F64) -> List<F64> {
  var edges = List<F64>()
  for outline in shape.outlines {
    var from = outline.points[outline.points.size - 1]
    for to in outline.points {
      if (from.y <= y) != (to.y <= y) {
        edges.push(from.x + (y - from.y) / (to.y - from.y) * (to.x - from.x))
      }

      from = to
    }
  }

  for hole in shape.holes {
    squared = hole.diameter * hole.diameter / 4.0 - (y - hole.y).powi(2)
    if squared > 0.0 {
      edges.extend([hole.x - squared.sqrt(), hole.x + squared.sqrt()])
    }
  }

  edges.sorted_by(x => x)
}
