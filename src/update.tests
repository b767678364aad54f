import random

fn random_shares(edit rng: random.Rng) -> List<F64> {
  List.filled_by(37, _ => 0.1 + 0.8 * rng.float())
}

// Cell 0 is solid, cell 1 is empty, and the rest are free.
fn sample_bounds() -> Bounds {
  Bounds {
    low: List.filled_by(37, i => if i == 0 { 1.0 } else { 0.0 }),
    high: List.filled_by(37, i => if i == 1 { 0.0 } else { 1.0 }),
  }
}

test "a step goes from 0 to 1, at the slope that it reports" (seed_number: u64) {
  var rng = random.new(seed_number)
  step = Step(1.0 + 15.0 * rng.float(), rng.float())
  expect step.at(0.0).abs() < 1e-12 and (step.at(1.0) - 1.0).abs() < 1e-12
  x = rng.float()
  expect (step.slope_at(x) - (step.at(x + 1e-6) - step.at(x - 1e-6)) / 2e-6).abs() < 1e-6
}

test "a step changes only the free cells" (seed_number: u64) {
  var rng = random.new(seed_number)
  blurred = random_shares(edit rng)
  step = Step(8.0, 0.5)
  expect densities(step, blurred, sample_bounds()) == [1.0, 0.0] + blurred[2..].map(x => step.at(x))
  expect slopes(step, blurred, sample_bounds())
    == [0.0, 0.0] + blurred[2..].map(x => step.slope_at(x))
}

test "material moves to where it gains most, a little at a time" (seed_number: u64) {
  var rng = random.new(seed_number), amounts = List.filled(37, 0.4)
  gains = random_shares(edit rng)
  costs = random_shares(edit rng)
  allowance = math.dot(amounts, costs) + 0.5
  move_material(edit amounts, gains, costs, sample_bounds(), 0.5)
  expect allowance - 0.01 < math.dot(amounts, costs) <= allowance
  expect amounts[..2] == [1.0, 0.0]
  for i in 2..37 {
    expect 0.4 - max_move <= amounts[i] <= 0.4 + max_move
    for j in 2..37 {
      if gains[i] / costs[i] > gains[j] / costs[j] { expect amounts[i] >= amounts[j] }
    }
  }
}
