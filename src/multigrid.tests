import math
import random
import ./flat { fast_sheet, flat_nodes, node_plane }
import ./plain/multigrid as plain_multigrid
import ./textbook { are_near, random_list, random_sample }

type Side = Int where 1 <= it <= 12

fn Multigrid.answer(edit self, forces: [F64]) -> List<F64> {
  grid = @finest().sheet.grid
  @finest().forces = node_plane(grid, forces)
  work = @descend()

  // Each row comes from an ascent that's for just a few rows.
  var found = Plane.over(grid, Pair {})
  height = max(grid.rows / 3, 1)
  for from in 0..=grid.rows by height {
    to = min(from + height, grid.rows + 1)
    var ascent = @ascent(from, to)
    @ascend(edit ascent)
    found.rows(from, to).copy_from(ascent.displacements().rows(from, to))
  }

  displacements = flat_nodes(grid, found)
  expect (work / math.dot(forces, displacements) - 1.0).abs() < 1e-9
  displacements
}

test "the estimate is symmetric and positive" (columns: Side, rows: Side, seed: u64) {
  var rng = random.new(seed)
  grid = Grid { columns, rows }
  var multigrid = Multigrid(fast_sheet(random_sample(grid, edit rng).sheet), 4)
  multigrid.refresh()
  a = random_list(grid.unknowns(), edit rng)
  b = random_list(grid.unknowns(), edit rng)
  (from_a, from_b) = (multigrid.answer(a), multigrid.answer(b))

  expect math.dot(a, from_a) > 0.0
  scale = math.dot(a, from_a) + math.dot(b, from_b)
  expect (math.dot(b, from_a) - math.dot(a, from_b)).abs() <= 1e-9 * scale
}

// The fast version keeps its relaxation steps in single precision.
fn check_against_plain(grid: Grid, max_direct_nodes: Int, seed: u64) {
  var rng = random.new(seed)
  sheet = random_sample(grid, edit rng).sheet
  forces = random_list(grid.unknowns(), edit rng)
  var plain = plain_multigrid.Multigrid(sheet, max_direct_nodes), expected = copy forces
  plain.estimate(forces, edit expected)

  var multigrid = Multigrid(fast_sheet(sheet), max_direct_nodes)
  multigrid.refresh()
  expect are_near(multigrid.answer(forces), expected, 1e-6 * math.dot(expected, expected).sqrt())
}

test "the estimate is the plain version's" (columns: Side, rows: Side, seed: u64) {
  check_against_plain(Grid { columns, rows }, 4, seed)
}

test "the estimate is the plain version's where the rows are shared among bands" {
  (columns, rows) = each((47, 33), (31, 48), (300, 5), (1, 801), (801, 1), (64, 26))
  check_against_plain(Grid { columns, rows }, 100, 1)
}
