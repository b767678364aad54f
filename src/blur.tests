import random
import ./flat { cell_plane, flat_cells }
import ./plain/blur as plain_blur
import ./textbook { are_near, random_list }

type Side = Int where 3 <= it <= 12

fn Blur.apply(self, values: [F64]) -> List<F64> {
  var plane = cell_plane(@grid, values), blurred = Plane.over(@grid, zeros), line = @line()
  for row in 0..@grid.rows { @along(edit plane.row(row), edit line) }
  for row in 0..@grid.rows { @down_plane(plane, row, edit blurred.row(row)) }
  flat_cells(@grid, blurred)
}

test "the blur agrees with a cell-by-cell average" (columns: Side, rows: Side, seed: u64) {
  var rng = random.new(seed)
  mesh = Mesh { grid: Grid { columns, rows }, cell_width: 2.0, cell_height: 3.0 }
  values = random_list(columns * rows, edit rng)

  // A radius of 6 mm is three cells across and two down.
  expected = List.filled_by(values.size, cell => {
    var sum = 0.0
    for other, value in values {
      across = max(3 - (cell % columns - other % columns).abs(), 0)
      down = max(2 - (cell / columns - other / columns).abs(), 0)
      sum += value * F64(across * down) / 36.0
    }

    sum
  })

  expect are_near(Blur(mesh, 6.0).apply(values), expected, 1e-14)
}

test "a radius may be less than a cell or more than the grid" {
  mesh = Mesh { grid: Grid { columns: 2, rows: 1 }, cell_width: 1.0, cell_height: 1.0 }
  expect Blur(mesh, 0.5).apply([1.0, 0.0]) == [1.0, 0.0]
  expect Blur(mesh, 5.0).apply([13.0, 0.0]) == [5.0, 4.0]
}

type Width = Int where 1 <= it <= 70

test "the blur rounds just as the plain version does" (columns: Width, rows: Side, seed: u64) {
  var rng = random.new(seed)
  mesh = Mesh { grid: Grid { columns, rows }, cell_width: 2.0, cell_height: 3.0 }
  values = random_list(columns * rows, edit rng)
  radius = 1.0 + 40.0 * rng.float()
  expect Blur(mesh, radius).apply(values) == plain_blur.Blur(mesh, radius).apply(values)
}
