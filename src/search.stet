// Searches for the least setting that fits a budget.

// Finds by bisection the least number from `low` to `high` that fits, or else returns `high`.
pub inline fn least_fitting(low: F64, high: F64, halvings: Int, fits: fn(F64) -> Bool) -> F64 {
  var below = low, above = high
  for _ in 0..halvings {
    middle = 0.5 * (below + above)
    if fits(middle) { above = middle } else { below = middle }
  }

  above
}

// After this many of Newton's steps, only every other step is one, so the search can't crawl.
const trusted_steps = 6

// Finds what `least_fitting` would, for an excess that never rises with the number, and fits unless
// it's positive. From a good guess, it takes three or four tries. Each asks for the excesses at two
// neighbors among the numbers that bisection could reach, and follows their slope.
pub inline fn least_without_excess(
  low: F64,
  high: F64,
  halvings: Int,
  guess: F64,
  excesses: fn(F64, F64) -> (F64, F64),
) -> F64 {
  spacing = (high - low) / F64(1 << halvings)

  // The answer is more than `below` spacings from `low`, and at most `above`.
  var below = 0, above = 1 << halvings, next = (guess - low) / spacing, tries = 0
  while above - below > 1 {
    is_trusted = tries < trusted_steps or tries % 2 == 0
    at = if is_trusted and F64(below) - 1.0 < next < F64(above) + 1.0 {
      next.ceil().to_int_clamped(below + 1, above)
    } else {
      (below + above + 1) / 2
    }

    (before, there) = excesses(low + F64(at - 1) * spacing, low + F64(at) * spacing)
    if before <= 0.0 {
      above = max(at - 1, below + 1)
    } else if there <= 0.0 {
      (below, above) = (at - 1, at)
    } else {
      below = min(at, above - 1)
    }

    next = F64(at) + there / (before - there)
    tries += 1
  }

  low + F64(above) * spacing
}
