import random
import ./textbook { are_near, random_sample }

test "the element's matrix is the textbook's" (seed: u64) {
  var rng = random.new(seed), sample = random_sample(Grid { columns: 1, rows: 1 }, edit rng)
  sample.sheet.moduli = [1.0]
  sample.sheet.springs.fill(0.0)
  for i, row in sample.sheet.element.matrix() {
    expect are_near(row, sample.product(List.filled_by(8, j => F64(Int(i == j)))), 1e-13)
  }
}

test "a square element has the published stiffness" {
  // These are k(1) to k(8) of Sigmund's "A 99 line topology optimization code", without signs.
  nu = 0.3
  published = [
    1.0 / 2.0 - nu / 6.0,
    1.0 / 4.0 + nu / 12.0,
    nu / 6.0,
    1.0 / 4.0 - nu / 12.0,
    1.0 / 8.0 + nu / 8.0,
    1.0 / 8.0 - 3.0 * nu / 8.0,
    1.0 / 8.0 - 3.0 * nu / 8.0,
    1.0 / 8.0 + nu / 8.0,
  ]
  forces = Element.new(1.0, nu).matrix()[0].map(force => force.abs() * (1.0 - nu * nu))
  expect are_near(forces, published, 1e-15)
}
