// Cholesky factorization of a symmetric, positive definite band matrix, in tiles of 8 × 8.
import ./lanes {
  Lanes, add, lanes, minus_scaled, multiply, plus_product, plus_scaled, scaled, subtract, total,
  totals, zeros,
}

// Its items are columns.
type Tile = [Lanes; 8]

// The lower half of a matrix. Eliminating a column of tiles replaces it with the factor's, but with
// the inverse of the transpose on the diagonal, so that a solve needs no division.
pub type BandMatrix {
  // Columns of tiles, each from the diagonal down.
  tiles: List<Tile>,
  pub readonly columns: Size,
  depth: Size,
}

// It has `8 * columns` unknowns. No entry is more than `band` below the last row of its column's
// diagonal tile.
pub fn BandMatrix.new(columns: Size, band: Size) -> BandMatrix {
  depth = (band + 7) / 8 + 1
  BandMatrix { tiles: List.filled(columns * depth, [zeros; 8]), columns, depth }
}

pub simd fn BandMatrix.clear(edit self) {
  for edit tile in @tiles {
    for c in 0..8 { tile[c] = lanes(_ => 0.0) }
  }
}

pub inline fn BandMatrix.add_entry(edit self, row: Size, column: Size, value: F64) {
  require column <= row

  @tiles[column / 8 * (@depth - 1) + row / 8][column % 8][row % 8] += value
}

// Adds `scale` times a symmetric matrix of the four unknowns from `first`, and the four from
// `second`, which come later. Both are even.
pub inline fn BandMatrix.add_element(
  edit self,
  first: Size,
  second: Size,
  entries: [[F64; 8]; 8],
  scale: F64,
) {
  starts = [first, first + 2, second, second + 2]
  for a in 0..4 {
    for b in 0..4 {
      if b <= a {
        edit tile = @tiles[starts[b] / 8 * (@depth - 1) + starts[a] / 8]
        (row, column) = (starts[a] & 6, starts[b] & 6)
        for c in 0..2 {
          for r in 0..2 {
            tile[column + c][row + r] += scale * entries[2 * b + c][2 * a + r]
          }
        }
      }
    }
  }
}

// Adds the last `count` columns of `other` to this matrix's last ones.
pub simd fn BandMatrix.add_corner(edit self, other: BandMatrix, count: Size) {
  require other.depth == @depth

  added = other.tiles.last_items(count * @depth)
  for i, edit tile in @tiles.last_items(count * @depth) {
    for c in 0..8 { tile[c] = add(tile[c], added[i][c]) }
  }
}

// How many tiles of a column are inside the matrix.
inline fn BandMatrix.height(self, column: Int) -> Int { min(@depth, @columns - column) }

// Eliminates columns `from` up to `to`. The later ones are left as the matrix of their unknowns.
pub simd fn BandMatrix.eliminate(edit self, from: Size, to: Size) {
  depth = @depth
  for column in from..@columns {
    height = @height(column)
    @tiles.edit_split(column * depth, (edit earlier, edit rest) => {
      edit tiles = rest[..height]
      for below in 0..height {
        // The tile stays in registers while each earlier column that reaches it takes its share.
        var tile = tiles[below]
        for source in max(from, column + below - depth + 1)..min(column, to) {
          factors = earlier[source * (depth - 1) + column..][..below + 1]
          for t in 0..8 {
            for c in 0..8 {
              tile[c] = minus_scaled(tile[c], factors[below][t], factors[0][t][c])
            }
          }
        }

        tiles[below] = tile
        if below == 0 and column < to { invert_factor(edit tiles[0]) }
      }

      if column < to { divide(edit tiles[1..], tiles[0]) }
    })
  }
}

// Multiplies each tile by an upper triangle.
inline fn divide(edit tiles: [Tile], inverse: Tile) {
  for edit tile in tiles {
    for c in reverse 0..8 {
      var sum = scaled(tile[c], inverse[c][c])
      for t in 0..8 {
        if t < c { sum = plus_scaled(sum, tile[t], inverse[c][t]) }
      }

      tile[c] = sum
    }
  }
}

// Replaces a diagonal tile with the inverse of the transpose of its lower factor. The steps that
// turn the tile into its factor turn the identity into that.
simd fn invert_factor(edit diagonal: Tile) {
  var tile = copy diagonal, inverse = identity, reciprocals = zeros
  for t in 0..8 {
    reciprocal = 1.0 / tile[t][t]
    reciprocals[t] = reciprocal
    for c in 0..8 {
      if c > t {
        share = tile[t][c] * reciprocal
        tile[c] = minus_scaled(tile[c], tile[t], share)
        inverse[c] = minus_scaled(inverse[c], inverse[t], share)
      }
    }
  }

  scales = lanes(k => reciprocals[k].sqrt())
  for c in 0..8 { diagonal[c] = scaled(inverse[c], scales[c]) }
}

const identity = identity_tile()

fn identity_tile() -> Tile {
  var tile = [zeros; 8]
  for c in 0..8 { tile[c][c] = 1.0 }
  tile
}

// The first half of a solve, for the eliminated columns `from` up to `to`. Returns their share of
// the product of the right-hand side and the solution.
pub simd fn BandMatrix.forward(self, edit values: [Lanes], from: Size, to: Size) -> F64 {
  var squares = zeros
  for column in from..to {
    height = @height(column)
    tiles = @tiles[column * @depth..][..height]
    edit near = values[column..][..height]
    var parts = [zeros; 8]
    for c in 0..8 { parts[c] = multiply(tiles[0][c], near[0]) }
    known = totals(parts)
    near[0] = known
    squares = plus_product(squares, known, known)
    for row in 1..height { near[row] = subtract(near[row], times(tiles[row], known)) }
  }

  total(squares)
}

// The second half, which needs the values from `to` on to be solved.
pub simd fn BandMatrix.backward(self, edit values: [Lanes], from: Size, to: Size) {
  for column in reverse from..to {
    height = @height(column)
    tiles = @tiles[column * @depth..][..height]
    edit near = values[column..][..height]
    var parts = [zeros; 8]
    for row in reverse 1..height {
      for c in 0..8 { parts[c] = plus_product(parts[c], tiles[row][c], near[row]) }
    }

    near[0] = times(tiles[0], subtract(near[0], totals(parts)))
  }
}

// It adds in two chains, so that each addition has less to wait for.
inline fn times(tile: Tile, vector: Lanes) -> Lanes {
  var first = scaled(tile[0], vector[0]), second = scaled(tile[4], vector[4])
  for c in 1..4 {
    first = plus_scaled(first, tile[c], vector[c])
    second = plus_scaled(second, tile[c + 4], vector[c + 4])
  }

  add(first, second)
}
