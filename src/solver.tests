import random
import ./textbook { are_near, random_list, random_sample }
import ./stiffness { Element, Grid }

type Side = Int where 1 <= it <= 12

test "the solution balances the forces, from any start" (columns: Side, rows: Side, seed: u64) {
  var rng = random.new(seed)
  grid = Grid { columns, rows }
  sample = random_sample(grid, edit rng)
  forces = random_list(grid.unknowns(), edit rng)
  var displacements = random_list(grid.unknowns(), edit rng)
  _ = solve(sample.sheet, forces, edit displacements, 1e-9, max_direct_nodes: 12)
  expect are_near(sample.product(displacements), forces, 1e-6)
}

test "a cantilever bends as beam theory says, in few iterations" {
  grid = Grid { columns: 161, rows: 16 }
  sheet = Sheet {
    grid,
    element: Element(1.0, 0.3),
    moduli: List.filled(grid.cells(), 1.0),
    springs: List.filled_by(grid.nodes(), node => if node % 162 == 0 { 1e4 } else { 0.0 }),
  }

  var forces = List.filled(grid.unknowns(), 0.0), displacements = List.filled(grid.unknowns(), 0.0)
  for row in 0..=16 { forces[grid.nodes() + grid.node(161, row)] = 1.0 / 17.0 }
  expect solve(sheet, forces, edit displacements, 1e-6) < 25

  slenderness = 161.0 / 16.0
  bending = 4.0 * slenderness.powi(3)
  shearing = 1.2 * 2.6 * slenderness
  expect (displacements[grid.nodes() + grid.node(161, 8)] / (bending + shearing) - 1.0).abs() < 0.01
}

test "a solve that can't succeed fails" {
  var rng = random.new(1)
  sheet = random_sample(Grid { columns: 2, rows: 2 }, edit rng).sheet
  var displacements = List.filled(18, 0.0)
  expect solve(sheet, List.filled(18, F64.nan()), edit displacements, 1e-6) fails NoConvergence {}
}
