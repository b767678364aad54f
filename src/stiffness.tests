import random
import ./textbook { are_near, random_list, random_sample }

type Side = Int where 1 <= it <= 20

fn check_against_plain(grid: Grid, seed: u64) {
  var rng = random.new(seed)
  sample = random_sample(grid, edit rng)
  displacements = random_list(grid.unknowns(), edit rng)

  // Whatever the outputs held before is overwritten.
  var forces = random_list(grid.unknowns(), edit rng)
  sample.sheet.multiply(displacements, edit forces)
  expect are_near(forces, sample.product(displacements), 1e-13)

  var energies = random_list(grid.cells(), edit rng)
  sample.sheet.unit_energies(displacements, edit energies)
  expected = List.filled_by(grid.cells(), cell => sample.unit_energy(cell, displacements))
  expect are_near(energies, expected, 1e-13)
}

test "products agree with the element-by-element version" (columns: Side, rows: Side, seed: u64) {
  check_against_plain(Grid { columns, rows }, seed)
}

test "they agree where a row takes several runs" {
  check_against_plain(Grid { columns: each(run - 1, run, run + 1, 2 * run + 3), rows: 3 }, 1)
}

test "they agree on ten thousand elements" {
  check_against_plain(Grid { columns: 125, rows: 80 }, 2)
}

test "a square element has the published stiffness" {
  // These are k(1) to k(8) of Sigmund's "A 99 line topology optimization code", without signs.
  nu = 0.3
  published = [
    1.0 / 2.0 - nu / 6.0,
    1.0 / 4.0 + nu / 12.0,
    nu / 6.0,
    1.0 / 4.0 - nu / 12.0,
    1.0 / 8.0 + nu / 8.0,
    1.0 / 8.0 - 3.0 * nu / 8.0,
    1.0 / 8.0 - 3.0 * nu / 8.0,
    1.0 / 8.0 + nu / 8.0,
  ]
  sheet = Sheet {
    grid: Grid { columns: 1, rows: 1 },
    element: Element.new(1.0, nu),
    moduli: [1.0 - nu * nu],
    springs: List.filled(4, 0.0),
  }

  var forces = [0.0; 8]
  sheet.multiply([1.0, 0.0, 0.0, 0.0, 0.0, 0.0, 0.0, 0.0], edit forces)
  expect are_near(forces.map(force => force.abs()), published, 1e-15)
}
