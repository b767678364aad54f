import math
import random
import ./flat { fast_loads, fast_sheet, fast_solver, flat_nodes, node_plane }
import ./plain/solver as plain_solver
import ./textbook { are_near, random_list, random_sample }
import ./stiffness { Element, Grid }
import ./plain/stiffness as plain_stiffness

type Side = Int where 1 <= it <= 12

fn solve(
  sheet: plain_stiffness.Sheet,
  forces: [F64],
  edit displacements: [F64],
  tolerance: F64,
  max_direct_nodes: Int = multigrid.direct_nodes,
) -> Int {
  var solver = fast_solver(sheet, forces, max_direct_nodes)
  solver.displacements[0] = node_plane(sheet.grid, displacements)
  iterations = solver.solve(tolerance)
  displacements.copy_from(flat_nodes(sheet.grid, solver.displacements[0]))
  iterations
}

// Over dozens of iterations on such sheets, even the plain version's path turns on its last bits.
test "the solver takes the plain version's first steps" (columns: Side, rows: Side, seed: u64) {
  var rng = random.new(seed)
  grid = Grid { columns, rows }
  sheet = random_sample(grid, edit rng).sheet
  forces = random_list(grid.unknowns(), edit rng)
  var expected = random_list(grid.unknowns(), edit rng), solver = fast_solver(sheet, forces, 12)
  solver.displacements[0] = node_plane(grid, expected)
  iterations = solver.solve(1e-6, limit: 3) catch NoConvergence(_) { 3 }
  expect iterations
    == (plain_solver.solve(sheet, forces, edit expected, 1e-6, 12, limit: 3) catch _ { 3 })
  found = flat_nodes(grid, solver.displacements[0])
  expect are_near(found, expected, 1e-5 * math.dot(expected, expected).sqrt())
}

// A loose tolerance stops both long before the answer, so they only agree if they take one path.
test "the solver stops where the plain version does, with the rows shared among bands" {
  (columns, rows) = each((47, 33), (31, 48), (300, 5))
  (grid, max_direct_nodes) = (Grid { columns, rows }, each(1000, 2000))
  var rng = random.new(1)
  sheet = random_sample(grid, edit rng).sheet
  forces = random_list(grid.unknowns(), edit rng)
  var found = random_list(grid.unknowns(), edit rng), expected = copy found
  expect solve(sheet, forces, edit found, 0.5, max_direct_nodes)
    == plain_solver.solve(sheet, forces, edit expected, 0.5, max_direct_nodes)
  expect are_near(found, expected, 1e-5 * math.dot(expected, expected).sqrt())
}

test "the solution balances the forces, from any start" (columns: Side, rows: Side, seed: u64) {
  var rng = random.new(seed)
  grid = Grid { columns, rows }
  sample = random_sample(grid, edit rng)
  forces = random_list(grid.unknowns(), edit rng)
  var displacements = random_list(grid.unknowns(), edit rng)
  _ = solve(sample.sheet, forces, edit displacements, 1e-9, max_direct_nodes: 12)
  expect are_near(sample.product(displacements), forces, 1e-6)
}

test "a cantilever bends as beam theory says, in few iterations" {
  grid = Grid { columns: 161, rows: 16 }
  sheet = plain_stiffness.Sheet {
    grid,
    element: Element(1.0, 0.3),
    moduli: List.filled(grid.cells(), 1.0),
    springs: List.filled_by(grid.nodes(), node => if node % 162 == 0 { 1e4 } else { 0.0 }),
  }

  var forces = List.filled(grid.unknowns(), 0.0), displacements = List.filled(grid.unknowns(), 0.0)
  for row in 0..=16 { forces[grid.nodes() + grid.node(161, row)] = 1.0 / 17.0 }
  expect solve(sheet, forces, edit displacements, 1e-6) < 25

  slenderness = 161.0 / 16.0
  bending = 4.0 * slenderness.powi(3)
  shearing = 1.2 * 2.6 * slenderness
  expect (displacements[grid.nodes() + grid.node(161, 8)] / (bending + shearing) - 1.0).abs() < 0.01
}

test "a solve that can't succeed fails" {
  var rng = random.new(1)
  sheet = random_sample(Grid { columns: 2, rows: 2 }, edit rng).sheet
  var displacements = List.filled(18, 0.0)
  expect solve(sheet, List.filled(18, F64.nan()), edit displacements, 1e-6) fails NoConvergence {}
}

test "each set of loads gets just the answer that it would alone, from one solve to the next" {
  (columns, rows) = each((5, 4), (47, 33))
  grid = Grid { columns, rows }
  var rng = random.new(1)
  sheet = fast_sheet(random_sample(grid, edit rng).sheet)
  sets = [1.0, 1e-9, 1e3].map(size => {
    fast_loads(grid, random_list(grid.unknowns(), edit rng).map(force => size * force))
  })

  var together = Solver(sheet, sets), apart = sets.map(loads => Solver(sheet, [loads]))
  for tolerance in [0.5, 0.1] {
    var iterations = together.solve(tolerance)
    for i, edit alone in apart {
      iterations -= alone.solve(tolerance)
      expect flat_nodes(grid, together.displacements[i]) == flat_nodes(grid, alone.displacements[0])
    }

    expect iterations == 0
  }
}
