import math
import random
import ./plain/update as plain_update { Bounds }
import ./search { least_without_excess }
import ./textbook { are_near }

const count = 37

fn random_shares(edit rng: random.Rng) -> List<F64> {
  List.filled_by(count, _ => 0.1 + 0.8 * rng.float())
}

fn packed(values: [F64]) -> List<Lanes> {
  List.filled_by(5, i => lanes(k => values.get(8 * i + k) else 0.0))
}

fn unpacked(values: [Lanes]) -> List<F64> { List.filled_by(count, i => values[i / 8][i % 8]) }

// Cell 0 is solid, cell 1 is empty, and the rest are free.
fn sample_bounds() -> Bounds {
  Bounds {
    low: List.filled_by(count, i => if i == 0 { 1.0 } else { 0.0 }),
    high: List.filled_by(count, i => if i == 1 { 0.0 } else { 1.0 }),
  }
}

fn sample_kinds() -> List<Kinds> {
  var kinds = List.filled(5, [beyond_grid; 8])
  for i in 0..count {
    kinds[i / 8][i % 8] = if i < 2 { fixed } else { free }
  }

  kinds
}

fn sample_amounts() -> List<F64> { [1.0, 0.0] + List.filled(count - 2, 0.4) }

test "a step goes from 0 to 1, at the slope that it reports" (seed_number: u64) {
  var rng = random.new(seed_number)
  step = Step(1.0 + 15.0 * rng.float(), rng.float())
  expect step.at(0.0).abs() < 1e-12 and (step.at(1.0) - 1.0).abs() < 1e-12
  x = rng.float()
  (heights, slopes) = step.at_each([x; 8])
  expect (heights[0] - step.at(x)).abs() < 1e-14
  expect (slopes[0] - (step.at(x + 1e-6) - step.at(x - 1e-6)) / 2e-6).abs() < 1e-6
}

test "a step changes only the free cells" (seed_number: u64) {
  var rng = random.new(seed_number), densities = packed([]), costs = packed([])
  blurred = random_shares(edit rng)
  (kinds, amounts) = (sample_kinds(), packed(sample_amounts()))
  step = Step(8.0, 0.5)
  set_densities(step, Cells { kinds, amounts }, packed(blurred), edit densities)
  expect densities == packed([1.0, 0.0] + blurred[2..].map(x => step.at(x)))
  var gains = packed(blurred)
  _ = set_slopes(step, step, Cells { kinds, amounts }, edit gains, edit costs)
  expect costs == packed([0.0, 0.0] + blurred[2..].map(x => step.at_each([x; 8]).1[0]))
}

test "moduli, gains and volumes are the plain version's" (seed_number: u64) {
  var rng = random.new(seed_number), moduli = packed([]), costs = packed([])
  blurred = random_shares(edit rng)
  (kinds, amounts) = (sample_kinds(), packed(sample_amounts()))
  cells = Cells { kinds, amounts }
  (step, plain_step) = (Step(8.0, 0.7), plain_update.Step(8.0, 0.7))
  filled = plain_update.densities(plain_step, blurred, sample_bounds())
  set_moduli(step, cells, packed(blurred), 1e-6, edit moduli)
  expect are_near(unpacked(moduli), plain_update.moduli(filled, 1e-6), 1e-14)
  expect moduli[4][5..] == [0.0; 3]

  var gains = packed(blurred), expected = List.filled(count, 1.0)
  plain_update.weigh_energies(
    edit expected,
    filled,
    plain_update.slopes(plain_step, blurred, sample_bounds()),
  )
  expect set_slopes(step, step, cells, edit gains, edit costs).is_near(filled.sum(), 1e-13)
  expect are_near(unpacked(gains), expected, 1e-13)
  expect volume(step, cells, packed(blurred)).is_near(filled.sum(), 1e-13)
}

fn moved(gains: [F64], costs: [F64], spare: F64) -> List<F64> {
  kinds = sample_kinds()
  var amounts = packed(sample_amounts()), bids = List.filled(5, Pair {})
  set_bids(Cells { kinds, amounts }, packed(gains), packed(costs), edit bids)
  price = least_without_excess(-40.0, 40.0, 22, 0.0, (lower, higher) => {
    (first, second) = added_costs(amounts, bids, ((-lower).exp(), (-higher).exp()))
    (first - spare, second - spare)
  })

  grant(kinds, bids, (-price).exp(), edit amounts)
  unpacked(amounts)
}

test "material moves to where it gains most, a little at a time" (seed_number: u64) {
  var rng = random.new(seed_number), expected = sample_amounts()
  gains = random_shares(edit rng)
  costs = random_shares(edit rng)
  allowance = math.dot(sample_amounts(), costs) + 0.5
  amounts = moved(gains, costs, 0.5)
  expect allowance - 0.01 < math.dot(amounts, costs) <= allowance
  expect amounts[..2] == [1.0, 0.0]
  for i in 2..count {
    expect 0.4 - max_move <= amounts[i] <= 0.4 + max_move
    for j in 2..count {
      if gains[i] / costs[i] > gains[j] / costs[j] { expect amounts[i] >= amounts[j] }
    }
  }

  plain_update.move_material(edit expected, gains, costs, sample_bounds(), 0.5)
  expect amounts == expected
}
