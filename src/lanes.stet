// Eight neighboring numbers that are worked on as one. In a `simd fn`, each function here becomes a
// vector instruction or two.

pub type Lanes = [F64; 8]

pub const zeros: Lanes = [0.0; 8]

// Has `f(k)` in lane k.
pub inline fn lanes(f: fn(Int) -> F64) -> Lanes {
  var made = [0.0; 8]
  for k in 0..8 { made[k] = f(k) }
  made
}

pub inline fn add(a: Lanes, b: Lanes) -> Lanes { lanes(k => a[k] + b[k]) }
pub inline fn subtract(a: Lanes, b: Lanes) -> Lanes { lanes(k => a[k] - b[k]) }
pub inline fn multiply(a: Lanes, b: Lanes) -> Lanes { lanes(k => a[k] * b[k]) }
pub inline fn scaled(a: Lanes, scale: F64) -> Lanes { lanes(k => a[k] * scale) }

pub inline fn plus_scaled(sums: Lanes, a: Lanes, scale: F64) -> Lanes {
  lanes(k => a[k].mul_add(scale, sums[k]))
}

pub inline fn minus_scaled(sums: Lanes, a: Lanes, scale: F64) -> Lanes {
  lanes(k => (-a[k]).mul_add(scale, sums[k]))
}

pub inline fn plus_product(sums: Lanes, a: Lanes, b: Lanes) -> Lanes {
  lanes(k => a[k].mul_add(b[k], sums[k]))
}

// These two split sixteen numbers in a row.
pub inline fn evens(a: Lanes, b: Lanes) -> Lanes {
  [a[0], a[2], a[4], a[6], b[0], b[2], b[4], b[6]]
}

pub inline fn odds(a: Lanes, b: Lanes) -> Lanes { [a[1], a[3], a[5], a[7], b[1], b[3], b[5], b[7]] }

pub inline fn total(a: Lanes) -> F64 {
  ((a[0] + a[1]) + (a[2] + a[3])) + ((a[4] + a[5]) + (a[6] + a[7]))
}

// Has the total of `parts[k]` in lane k.
pub inline fn totals(parts: [Lanes; 8]) -> Lanes {
  pair_sums(
    pair_sums(pair_sums(parts[0], parts[1]), pair_sums(parts[2], parts[3])),
    pair_sums(pair_sums(parts[4], parts[5]), pair_sums(parts[6], parts[7])),
  )
}

inline fn pair_sums(a: Lanes, b: Lanes) -> Lanes { add(evens(a, b), odds(a, b)) }
