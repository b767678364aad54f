// Eight neighboring numbers that are worked on as one. In a `simd fn`, each function here becomes a
// vector instruction or two.

pub type Lanes = [F64; 8]

pub const zeros: Lanes = [0.0; 8]

// Has `f(k)` in lane k.
pub inline fn lanes(f: fn(Int) -> F64) -> Lanes {
  var made = [0.0; 8]
  for k in 0..8 { made[k] = f(k) }
  made
}

pub inline fn add(a: Lanes, b: Lanes) -> Lanes { lanes(k => a[k] + b[k]) }
pub inline fn subtract(a: Lanes, b: Lanes) -> Lanes { lanes(k => a[k] - b[k]) }
pub inline fn multiply(a: Lanes, b: Lanes) -> Lanes { lanes(k => a[k] * b[k]) }
pub inline fn scaled(a: Lanes, scale: F64) -> Lanes { lanes(k => a[k] * scale) }

pub inline fn plus_scaled(sums: Lanes, a: Lanes, scale: F64) -> Lanes {
  lanes(k => a[k].mul_add(scale, sums[k]))
}

pub inline fn minus_scaled(sums: Lanes, a: Lanes, scale: F64) -> Lanes {
  lanes(k => (-a[k]).mul_add(scale, sums[k]))
}

pub inline fn plus_product(sums: Lanes, a: Lanes, b: Lanes) -> Lanes {
  lanes(k => a[k].mul_add(b[k], sums[k]))
}

// These two slide along a row by one place.
pub inline fn shifted_left(a: Lanes, next: Lanes) -> Lanes {
  [a[1], a[2], a[3], a[4], a[5], a[6], a[7], next[0]]
}

pub inline fn shifted_right(previous: Lanes, a: Lanes) -> Lanes {
  [previous[7], a[0], a[1], a[2], a[3], a[4], a[5], a[6]]
}

// These two split sixteen numbers in a row.
pub inline fn evens(a: Lanes, b: Lanes) -> Lanes {
  [a[0], a[2], a[4], a[6], b[0], b[2], b[4], b[6]]
}

pub inline fn odds(a: Lanes, b: Lanes) -> Lanes { [a[1], a[3], a[5], a[7], b[1], b[3], b[5], b[7]] }

// This undoes that split.
pub inline fn interleaved(a: Lanes, b: Lanes) -> (Lanes, Lanes) {
  (
    [a[0], b[0], a[1], b[1], a[2], b[2], a[3], b[3]],
    [a[4], b[4], a[5], b[5], a[6], b[6], a[7], b[7]],
  )
}

pub inline fn total(a: Lanes) -> F64 {
  fours = add(a, [a[4], a[5], a[6], a[7], a[0], a[1], a[2], a[3]])
  twos =
    add(fours, [fours[2], fours[3], fours[0], fours[1], fours[6], fours[7], fours[4], fours[5]])
  twos[0] + twos[1]
}

// Has the total of `parts[k]` in lane k.
pub inline fn totals(parts: [Lanes; 8]) -> Lanes {
  pair_sums(
    pair_sums(pair_sums(parts[0], parts[1]), pair_sums(parts[2], parts[3])),
    pair_sums(pair_sums(parts[4], parts[5]), pair_sums(parts[6], parts[7])),
  )
}

inline fn pair_sums(a: Lanes, b: Lanes) -> Lanes { add(evens(a, b), odds(a, b)) }

// The two parts of eight nodes' displacements or forces.
pub data Pair { x: Lanes = zeros, y: Lanes = zeros }

pub inline fn Pair.plus(self, other: Pair) -> Pair {
  Pair { x: add(@x, other.x), y: add(@y, other.y) }
}

pub inline fn Pair.minus(self, other: Pair) -> Pair {
  Pair { x: subtract(@x, other.x), y: subtract(@y, other.y) }
}

pub inline fn Pair.times(self, other: Pair) -> Pair {
  Pair { x: multiply(@x, other.x), y: multiply(@y, other.y) }
}

pub inline fn Pair.scaled(self, scale: F64) -> Pair {
  Pair { x: scaled(@x, scale), y: scaled(@y, scale) }
}

pub inline fn Pair.plus_scaled(self, other: Pair, scale: F64) -> Pair {
  Pair { x: plus_scaled(@x, other.x, scale), y: plus_scaled(@y, other.y, scale) }
}

pub inline fn Pair.plus_product(self, a: Pair, b: Pair) -> Pair {
  Pair { x: plus_product(@x, a.x, b.x), y: plus_product(@y, a.y, b.y) }
}

pub inline fn Pair.shifted_left(self, next: Pair) -> Pair {
  Pair { x: shifted_left(@x, next.x), y: shifted_left(@y, next.y) }
}

pub inline fn Pair.shifted_right(self, previous: Pair) -> Pair {
  Pair { x: shifted_right(previous.x, @x), y: shifted_right(previous.y, @y) }
}

pub inline fn Pair.total(self) -> F64 { total(add(@x, @y)) }
