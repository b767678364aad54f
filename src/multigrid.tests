import math
import random
import ./textbook { random_list, random_sample }

type Side = Int where 1 <= it <= 12

test "the estimate is symmetric and positive" (columns: Side, rows: Side, seed: u64) {
  var rng = random.new(seed)
  grid = Grid { columns, rows }
  var multigrid = Multigrid(random_sample(grid, edit rng).sheet, 4)
  a = random_list(grid.unknowns(), edit rng)
  b = random_list(grid.unknowns(), edit rng)
  var from_a = copy b, from_b = copy a
  multigrid.estimate(a, edit from_a)
  multigrid.estimate(b, edit from_b)

  expect math.dot(a, from_a) > 0.0
  scale = math.dot(a, from_a) + math.dot(b, from_b)
  expect (math.dot(b, from_a) - math.dot(a, from_b)).abs() <= 1e-9 * scale
}
