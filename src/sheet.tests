import math
import random
import ./flat { fast_sheet, flat_cells, flat_nodes, node_plane }
import ./textbook { are_near, random_list, random_sample }

type Side = Int where 1 <= it <= 20

fn product(sheet: Sheet, displacements: [F64]) -> List<F64> {
  plane = node_plane(sheet.grid, displacements)
  var forces = Plane.over(sheet.grid, Pair {}), finished = Plane.over(sheet.grid, Pair {})
  for row in 0..=sheet.grid.rows {
    sheet.subtract_row(row, -1.0, plane, edit forces, (i, pair) => { finished.row(row)[i] = pair })
  }

  expect finished == forces
  flat_nodes(sheet.grid, forces)
}

fn check_against_plain(grid: Grid, seed: u64) {
  var rng = random.new(seed)
  sample = random_sample(grid, edit rng)
  sheet = fast_sheet(sample.sheet)
  displacements = random_list(grid.unknowns(), edit rng)
  forces = sample.product(displacements)
  expect are_near(product(sheet, displacements), forces, 1e-13)

  plane = node_plane(grid, displacements)
  ones = List.filled(grid.width(), [1.0; 8])
  var energies = Plane.over(grid, zeros), energy = 0.0
  for row in -1..grid.rows {
    add_energies(sheet.element, plane, row, ones, edit energies.row(row))
    energy += sheet.row_energy(row, plane.row(row), plane.row(row + 1))
  }

  expected = List.filled_by(grid.cells(), cell => sample.unit_energy(cell, displacements))
  expect are_near(flat_cells(grid, energies), expected, 1e-13)
  expect (energy / math.dot(displacements, forces) - 1.0).abs() < 1e-13
}

test "products agree with the element-by-element version" (columns: Side, rows: Side, seed: u64) {
  check_against_plain(Grid { columns, rows }, seed)
}

test "products agree with the element-by-element version wherever a row ends in its last eight" {
  check_against_plain(Grid { columns: each(7, 8, 9, 127, 128, 129, 259), rows: 3 }, 1)
}

test "products agree with the element-by-element version on ten thousand elements" {
  check_against_plain(Grid { columns: 125, rows: 80 }, 2)
}
