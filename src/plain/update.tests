// The material updates of one round. Each is a loop with no branches over rows of neighboring
// cells, which the compiler turns into vector instructions.
import math

// What a cell's density may be: 0 to 1 if it's free, or else just one of the two.
pub data Bounds { low: List<F64>, high: List<F64> }

// A smooth step from 0 at 0 to 1 at 1, which turns blurred densities into nearly solid or empty
// ones. It's built on a square root and not the usual tanh, which has no vector instruction.
pub type Step { steepness: F64, threshold: F64, offset: F64, scale: F64 }

inline fn sigmoid(t: F64) -> F64 { t / (1.0 + t * t).sqrt() }

pub fn Step.new(steepness: F64, threshold: F64) -> Step {
  offset = sigmoid(steepness * threshold)
  Step {
    steepness,
    threshold,
    offset,
    scale: 1.0 / (offset + sigmoid(steepness * (1.0 - threshold))),
  }
}

inline fn Step.at(self, x: F64) -> F64 {
  @scale * (@offset + sigmoid(@steepness * (x - @threshold)))
}

inline fn Step.slope_at(self, x: F64) -> F64 {
  t = @steepness * (x - @threshold)
  @scale * @steepness / ((1.0 + t * t) * (1.0 + t * t).sqrt())
}

inline fn within(x: F64, low: F64, high: F64) -> F64 {
  raised = if x < low { low } else { x }
  if raised > high { high } else { raised }
}

// Finds by bisection the least number from `low` to `high` that fits, or else returns `high`.
pub inline fn least_fitting(low: F64, high: F64, halvings: Int, fits: fn(F64) -> Bool) -> F64 {
  var below = low, above = high
  for _ in 0..halvings {
    middle = 0.5 * (below + above)
    if fits(middle) { above = middle } else { below = middle }
  }

  above
}

pub simd fn densities(step: Step, blurred: [F64], bounds: Bounds) -> List<F64> {
  require bounds.low.size == blurred.size, bounds.high.size == blurred.size

  var out = List.filled(blurred.size, 0.0)
  for i in 0..out.size {
    out[i] = within(step.at(blurred[i]), bounds.low[i], bounds.high[i])
  }

  out
}

// How fast each cell's density follows its blurred value.
pub simd fn slopes(step: Step, blurred: [F64], bounds: Bounds) -> List<F64> {
  require bounds.low.size == blurred.size, bounds.high.size == blurred.size

  var out = List.filled(blurred.size, 0.0)
  for i in 0..blurred.size {
    out[i] = step.slope_at(blurred[i]) * (bounds.high[i] - bounds.low[i])
  }

  out
}

// Stiffness grows as the cube of density, so that half-full cells are poor value (the SIMP method).
pub simd fn moduli(filled: [F64], least: F64) -> List<F64> {
  filled.map(density => least + (1.0 - least) * density * density * density)
}

// Turns each cell's unit energy into the stiffness that's gained by raising its blurred value.
pub simd fn weigh_energies(edit energies: [F64], filled: [F64], cell_slopes: [F64]) {
  require filled.size == energies.size, cell_slopes.size == energies.size

  for i in 0..energies.size { energies[i] *= 3.0 * filled[i] * filled[i] * cell_slopes[i] }
}

// The most that a cell changes in one round.
pub const max_move = 0.2

// A free cell keeps this much, since a cell that reached 0 could never grow again.
const seed = 1e-4

// Moves material toward the cells that gain most for what they cost (the optimality criteria
// method). The total cost changes by `spare`, as nearly as one round's moves allow.
pub simd fn move_material(
  edit amounts: [F64],
  gains: [F64],
  costs: [F64],
  bounds: Bounds,
  spare: F64,
) {
  require [gains.size, costs.size, bounds.low.size, bounds.high.size] == [amounts.size; 4]

  allowance = math.dot(amounts, costs) + spare
  count = amounts.size
  var wishes = List.filled(count, 0.0)
  var lows = List.filled(count, 0.0)
  var highs = List.filled(count, 0.0)
  for i in 0..count {
    // A cell with no free neighbor has neither gain nor cost.
    wishes[i] = amounts[i] * (gains[i].abs() / (costs[i] + 1e-30)).sqrt()
    lows[i] = within(within(amounts[i] - max_move, seed, 1.0), bounds.low[i], bounds.high[i])
    highs[i] = within(amounts[i] + max_move, bounds.low[i], bounds.high[i])
  }

  // The price of material can be of any magnitude, so the search is for its logarithm.
  price = least_fitting(-40.0, 40.0, 22, tried => {
    grant(wishes, (-tried).exp(), lows, highs, edit amounts)
    math.dot(amounts, costs) <= allowance
  })

  grant(wishes, (-price).exp(), lows, highs, edit amounts)
}

inline fn grant(wishes: [F64], share: F64, lows: [F64], highs: [F64], edit amounts: [F64]) {
  require [lows.size, highs.size, amounts.size] == [wishes.size; 3]

  for i in 0..wishes.size { amounts[i] = within(share * wishes[i], lows[i], highs[i]) }
}
