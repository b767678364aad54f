// Converts between planes and the flat lists of the plain versions. A flat list of displacements or
// forces has the x part of every node, and then the y part of every node.
import ./design { Design }
import ./lanes { Lanes, Pair, zeros }
import ./layout { Layout }
import ./plane { Plane }
import ./sheet { Sheet, Spring }
import ./solver { Load, Solver }
import ./stiffness { Grid, Node }
import ./plain/stiffness as plain_stiffness

pub fn node_at(grid: Grid, index: Int) -> Node {
  Node { column: index % (grid.columns + 1), row: index / (grid.columns + 1) }
}

pub fn cell_plane(grid: Grid, values: [F64]) -> Plane<Lanes> {
  var plane = Plane.over(grid, zeros)
  for cell, value in values {
    column = cell % grid.columns
    plane.row(cell / grid.columns)[column / 8][column % 8] = value
  }

  plane
}

pub fn flat_cells(grid: Grid, plane: Plane<Lanes>) -> List<F64> {
  List.filled_by(grid.cells(), cell => {
    column = cell % grid.columns
    plane.row(cell / grid.columns)[column / 8][column % 8]
  })
}

pub fn node_plane(grid: Grid, values: [F64]) -> Plane<Pair> {
  var plane = Plane.over(grid, Pair {})
  for index in 0..grid.nodes() {
    node = node_at(grid, index)
    edit pair = plane.row(node.row)[node.column / 8]
    pair.x[node.column % 8] = values[index]
    pair.y[node.column % 8] = values[grid.nodes() + index]
  }

  plane
}

pub fn flat_nodes(grid: Grid, plane: Plane<Pair>) -> List<F64> {
  List.filled_by(grid.unknowns(), unknown => {
    node = node_at(grid, unknown % grid.nodes())
    pair = plane.row(node.row)[node.column / 8]
    if unknown < grid.nodes() { pair.x[node.column % 8] } else { pair.y[node.column % 8] }
  })
}

pub fn fast_sheet(plain: plain_stiffness.Sheet) -> Sheet {
  var springs = List<Spring>()
  for index, stiffness in plain.springs {
    if stiffness > 0.0 {
      springs.push(Spring { node: node_at(plain.grid, index), stiffness })
    }
  }

  var sheet = Sheet(plain.grid, plain.element, springs)
  sheet.moduli = cell_plane(plain.grid, plain.moduli)
  sheet
}

pub fn fast_loads(grid: Grid, forces: [F64]) -> List<Load> {
  var loads = List<Load>()
  for i in 0..grid.nodes() {
    (x, y) = (forces[i], forces[grid.nodes() + i])
    if x != 0.0 or y != 0.0 { loads.push(Load { node: node_at(grid, i), x, y }) }
  }

  loads
}

pub fn fast_solver(
  plain: plain_stiffness.Sheet,
  forces: [F64],
  max_direct_nodes: Int = 1000,
) -> Solver {
  Solver(fast_sheet(plain), [fast_loads(plain.grid, forces)], max_direct_nodes)
}

pub fn flat_springs(layout: Layout) -> List<F64> {
  grid = layout.mesh.grid
  var springs = List.filled(grid.nodes(), 0.0)
  for spring in layout.springs {
    springs[grid.node(spring.node.column, spring.node.row)] += spring.stiffness
  }

  springs
}

// The design has no cases.
pub fn flat_forces(layout: Layout, design: Design) -> List<F64> {
  grid = layout.mesh.grid
  var forces = List.filled(grid.unknowns(), 0.0)
  for load in layout.loads(design.loadings()[0]) {
    forces[grid.node(load.node.column, load.node.row)] += load.x
    forces[grid.nodes() + grid.node(load.node.column, load.node.row)] += load.y
  }

  forces
}

pub fn plain_sheet(layout: Layout, take moduli: List<F64>) -> plain_stiffness.Sheet {
  plain_stiffness.Sheet {
    grid: layout.mesh.grid,
    element: layout.element,
    moduli,
    springs: flat_springs(layout),
  }
}
