// The material updates of one round. Each is a loop with no branches over rows of neighboring
// cells, eight at a time.
import ./lanes { Lanes, Pair, add, lanes, multiply, plus_product, scaled, subtract, total, zeros }

// What each of eight cells is. A fixed cell's amount is its density, which is 0 or 1.
pub type Kinds = [u8; 8]

pub const beyond_grid: u8 = 0
pub const fixed: u8 = 1
pub const free: u8 = 2

inline fn if_free(kinds: Kinds, value: Lanes, otherwise: Lanes) -> Lanes {
  lanes(k => if kinds[k] == free { value[k] } else { otherwise[k] })
}

// The same cells' kinds and amounts, in one or more rows.
pub data Cells { kinds: [Kinds], amounts: [Lanes] } where kinds.size == amounts.size

// A smooth step from 0 at 0 to 1 at 1, which turns blurred densities into nearly solid or empty
// ones. It's built on a square root and not the usual tanh, which has no vector instruction.
pub type Step { steepness: F64, threshold: F64, offset: F64, scale: F64 }

inline fn sigmoid(t: F64) -> F64 { t / (1.0 + t * t).sqrt() }

pub fn Step.new(steepness: F64, threshold: F64) -> Step {
  offset = sigmoid(steepness * threshold)
  Step {
    steepness,
    threshold,
    offset,
    scale: 1.0 / (offset + sigmoid(steepness * (1.0 - threshold))),
  }
}

inline fn Step.at(self, x: F64) -> F64 {
  @scale * (@offset + sigmoid(@steepness * (x - @threshold)))
}

// Returns the step's heights, to within rounding, and its slopes.
inline fn Step.at_each(self, blurred: Lanes) -> (Lanes, Lanes) {
  t = lanes(k => @steepness * (blurred[k] - @threshold))
  root = reciprocal_roots(plus_product([1.0; 8], t, t))
  (
    scaled(plus_product([@offset; 8], t, root), @scale),
    multiply(multiply(root, root), scaled(root, @scale * @steepness)),
  )
}

// Square roots and divisions are far quicker in single precision, and two terms of a series make up
// the other digits.
inline fn reciprocal_roots(values: Lanes) -> Lanes {
  var narrow = [F32(0); 8]
  for k in 0..8 { narrow[k] = 1.0 / F32(values[k]).sqrt() }
  rough = lanes(k => narrow[k])
  error = lanes(k => (-(values[k] * rough[k])).mul_add(rough[k], 1.0))
  plus_product(rough, multiply(rough, error), lanes(k => error[k].mul_add(0.375, 0.5)))
}

inline fn at_least(x: Lanes, low: Lanes) -> Lanes {
  lanes(k => if x[k] > low[k] { x[k] } else { low[k] })
}

inline fn at_most(x: Lanes, high: Lanes) -> Lanes {
  lanes(k => if x[k] < high[k] { x[k] } else { high[k] })
}

inline fn Cells.densities(self, i: Size, heights: Lanes) -> Lanes {
  if_free(@kinds[i], at_most(at_least(heights, zeros), [1.0; 8]), @amounts[i])
}

// The total of the cells' densities.
pub simd fn volume(step: Step, cells: Cells, blurred: [Lanes]) -> F64 {
  require blurred.size == cells.kinds.size

  var sums = zeros
  for i in 0..blurred.size {
    sums = add(sums, cells.densities(i, step.at_each(blurred[i]).0))
  }

  total(sums)
}

// These are rounded down to whole fills, where the last bit can matter, so it takes no shortcut.
pub simd fn set_densities(step: Step, cells: Cells, blurred: [Lanes], edit densities: [Lanes]) {
  require blurred.size == cells.kinds.size, densities.size == blurred.size

  for i in 0..blurred.size {
    densities[i] = cells.densities(i, lanes(k => step.at(blurred[i][k])))
  }
}

// Stiffness grows as the cube of density, so that half-full cells are poor value (the SIMP method).
pub simd fn set_moduli(
  step: Step,
  cells: Cells,
  blurred: [Lanes],
  least: F64,
  edit moduli: [Lanes],
) {
  require blurred.size == cells.kinds.size, moduli.size == blurred.size

  for i in 0..blurred.size {
    filled = cells.densities(i, step.at_each(blurred[i]).0)
    found = plus_product([least; 8], scaled(filled, 1.0 - least), multiply(filled, filled))
    kinds = cells.kinds[i]
    moduli[i] = lanes(k => if kinds[k] == beyond_grid { 0.0 } else { found[k] })
  }
}

// Replaces each cell's blurred value in `gains` with how fast its modulus follows that, and sets
// how fast its cost does. Returns the volume that the cost is judged on.
pub simd fn set_slopes(
  thinning: Step,
  fattening: Step,
  cells: Cells,
  edit gains: [Lanes],
  edit costs: [Lanes],
) -> F64 {
  require gains.size == cells.kinds.size, costs.size == gains.size

  var sums = zeros
  for i in 0..gains.size {
    (thin, thin_slopes) = thinning.at_each(gains[i])
    (fat, fat_slopes) = fattening.at_each(gains[i])
    gains[i] =
      if_free(cells.kinds[i], multiply(multiply(thin, thin), scaled(thin_slopes, 3.0)), zeros)
    costs[i] = if_free(cells.kinds[i], fat_slopes, zeros)
    sums = add(sums, cells.densities(i, fat))
  }

  total(sums)
}

// The most that a cell changes in one round.
pub const max_move = 0.2

// A free cell keeps this much, since a cell that reached 0 could never grow again.
const seed = 1e-4

// Material moves toward the cells that gain most for what they cost (the optimality criteria
// method). Each bid's x is the amount that a cell wishes for at a price of 1, and its y is its
// cost.
pub simd fn set_bids(cells: Cells, gains: [Lanes], costs: [Lanes], edit bids: [Pair]) {
  require gains.size == cells.kinds.size, costs.size == gains.size, bids.size == gains.size

  for i in 0..gains.size {
    // A cell with no free neighbor has neither gain nor cost.
    (gain, cost) = (gains[i], costs[i])
    bids[i] = Pair {
      x: multiply(cells.amounts[i], lanes(k => (gain[k].abs() / (cost[k] + 1e-30)).sqrt())),
      y: if_free(cells.kinds[i], cost, zeros),
    }
  }
}

inline fn granted(amounts: Lanes, wishes: Lanes, share: F64) -> Lanes {
  low = at_least(subtract(amounts, [max_move; 8]), [seed; 8])
  high = at_most(add(amounts, [max_move; 8]), [1.0; 8])
  at_most(at_least(scaled(wishes, share), low), high)
}

// How much the total cost would grow if each wish were multiplied by one share, or by the other.
pub simd fn added_costs(amounts: [Lanes], bids: [Pair], shares: (F64, F64)) -> (F64, F64) {
  require bids.size == amounts.size

  var first = zeros, second = zeros
  for i in 0..bids.size {
    (had, bid) = (amounts[i], bids[i])
    first = plus_product(first, subtract(granted(had, bid.x, shares.0), had), bid.y)
    second = plus_product(second, subtract(granted(had, bid.x, shares.1), had), bid.y)
  }

  (total(first), total(second))
}

// Gives each free cell `share` times its wish, as nearly as one round's move allows.
pub simd fn grant(kinds: [Kinds], bids: [Pair], share: F64, edit amounts: [Lanes]) {
  require kinds.size == amounts.size, bids.size == amounts.size

  for i in 0..bids.size {
    amounts[i] = if_free(kinds[i], granted(amounts[i], bids[i].x, share), amounts[i])
  }
}
