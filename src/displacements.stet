// Reads drops and work from the solver's displacements. They're all in the solver's own units.
import ./geometry { Point }
import ./lanes { Pair, total }
import ./layout { Layout, Mesh, screw_stiffness }
import ./plane { Plane }
import ./sheet { Sheet }
import ./solver { Load }
import ./stiffness { Node }

pub fn lowest_node(layout: Layout, displacements: Plane<Pair>) -> Node {
  shelf = List.filled_by(layout.mesh.grid.columns + 1, column => Node { column, row: 0 })
  shelf.max_by(node => drop_at(displacements, node)) else panic("the shelf has nodes")
}

pub fn work_of(loads: [Load], displacements: Plane<Pair>) -> F64 {
  loads.sum(load => load.y * drop_at(displacements, load.node))
}

pub fn drop_at(displacements: Plane<Pair>, node: Node) -> F64 { move_at(displacements, node).y }

fn move_at(displacements: Plane<Pair>, node: Node) -> Point {
  eight = displacements.row(node.row)[node.column / 8]
  Point { x: eight.x[node.column % 8], y: eight.y[node.column % 8] }
}

// A screw's force is off its center, and so has a moment. This is the work that those moments under
// each set of displacements do through the other.
pub fn off_center_work(layout: Layout, first: Plane<Pair>, second: Plane<Pair>) -> F64 {
  mesh = layout.mesh
  layout.design.screws.sum(screw => {
    node = mesh.nearest_node(screw.center())
    held = mesh.cell_at(node.column, node.row).low
    (x, y) = (screw.x - held.x, screw.y - held.y)
    (a, b) = (move_at(first, node), move_at(second, node))
    screw_stiffness * (
      (x * a.y - y * a.x) * turn_at(mesh, second, node)
        + (x * b.y - y * b.x) * turn_at(mesh, first, node)
    )
  })
}

// The angle that a screw turns through. Its pad reaches the nodes above and below its own.
fn turn_at(mesh: Mesh, displacements: Plane<Pair>, node: Node) -> F64 {
  above = move_at(displacements, Node { ..node, row: node.row - 1 })
  below = move_at(displacements, Node { ..node, row: node.row + 1 })
  (above.x - below.x) / (2.0 * mesh.cell_height)
}

// The work that the cells' bending under one set of displacements does through another.
pub simd fn bending_work(sheet: Sheet, first: Plane<Pair>, second: Plane<Pair>) -> F64 {
  var sums = Pair {}
  for row in 0..sheet.grid.rows {
    for i, moduli in sheet.moduli.row(row) {
      products = twists(first, row, i).times(twists(second, row, i))
      sums = sums.plus_product(products, Pair { x: moduli, y: moduli })
    }
  }

  sheet.element.twist_x * total(sums.x) + sheet.element.twist_y * total(sums.y)
}

// How the displacements differ between the two diagonals of eight cells, which is how a cell bends.
inline fn twists(displacements: Plane<Pair>, row: Int, i: Int) -> Pair {
  (top, bottom) = (displacements.from(row), displacements.from(row + 1))
  rises = bottom[i].minus(top[i])
  rises.shifted_left(bottom[i + 1].minus(top[i + 1])).minus(rises)
}
