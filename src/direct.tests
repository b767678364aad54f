import math
import random
import ./flat { fast_sheet, flat_nodes, node_plane }
import ./plain/direct as plain_direct
import ./textbook { are_near, random_list, random_sample }

type Side = Int where 1 <= it <= 9

test "the solution balances the forces" (columns: Side, rows: Side, seed: u64) {
  var rng = random.new(seed)
  grid = Grid { columns, rows }
  sample = random_sample(grid, edit rng)
  forces = random_list(grid.unknowns(), edit rng)
  var factors = Factors(grid), found = Plane.over(grid, Pair {})
  factors.refresh(fast_sheet(sample.sheet))
  work = factors.solve(node_plane(grid, forces))
  factors.copy_answer(Band { from: 0, to: rows + 1 }, edit found)
  displacements = flat_nodes(grid, found)
  expect (work / math.dot(forces, displacements) - 1.0).abs() < 1e-9
  expect are_near(sample.product(displacements), forces, 1e-6)

  var expected = List.filled(forces.size, 0.0)
  plain_direct.Factors(sample.sheet).solve(forces, edit expected)
  expect are_near(displacements, expected, 1e-8 * expected.sum(value => value.abs()))
}
