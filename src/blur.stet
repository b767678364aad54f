// A weighted average of each cell's neighborhood. Beyond the grid there's no material, which makes
// the blur its own transpose, so the same one serves for densities and for their gradients.
import ./lanes { Lanes, lanes, scaled, zeros }
import ./layout { Mesh }
import ./plane { Plane }
import ./stiffness { Grid }

// It's done along the rows and then down the columns. A list's first weight is the cell's own.
pub type Blur { grid: Grid, across: List<F64>, down: List<F64> }

// A neighbor's weight falls evenly to 0 at `radius` millimeters.
pub fn Blur.new(mesh: Mesh, radius: F64) -> Blur {
  Blur {
    grid: mesh.grid,
    across: weights(radius / mesh.cell_width, mesh.grid.columns),
    down: weights(radius / mesh.cell_height, mesh.grid.rows),
  }
}

// No neighbor is as far as `side` cells away.
fn weights(radius: F64, side: Int) -> List<F64> {
  require side >= 1

  heights =
    List.filled_by(radius.ceil().to_int_clamped(1, side), distance => radius - F64(distance))
  total = 2.0 * heights.sum() - radius
  heights.map(height => height / total)
}

// Four groups of eight are summed side by side, since each sum has to wait for its last addition.
type Block = [Lanes; 4]

// The sums are rounded in the order that a plain loop would round them in, with no fused
// multiply-add. That decides whether a full neighborhood comes to 1 or just under it.
inline fn weighted_sums(shares: [F64], block_at: fn(Int) -> Block) -> Block {
  var sums = block_at(0)
  for j in 0..4 { sums[j] = scaled(sums[j], shares[0]) }
  for distance in 1..shares.size {
    (share, before, after) = (shares[distance], block_at(-distance), block_at(distance))
    for j in 0..4 {
      sums[j] = lanes(k => sums[j][k] + share * before[j][k] + share * after[j][k])
    }
  }

  sums
}

inline fn store(sums: Block, edit out: [Lanes]) {
  for j in 0..4 {
    if j < out.size { out[j] = sums[j] }
  }
}

// Room for a row, with zeros on both sides.
pub type Line { values: List<F64> }

pub fn Blur.line(self) -> Line {
  Line { values: List.filled(2 * @margin() + 8 * @grid.width() + 24, 0.0) }
}

inline fn Blur.margin(self) -> Size { @across.size.round_up(8) }

// Blurs a row along its length. It has to hold zeros beyond the grid.
pub simd fn Blur.along(self, edit row: [Lanes], edit line: Line) {
  margin = @margin()
  edit values = line.values[..]
  for i in 0..row.size {
    edit place = values[margin + 8 * i..][..8]
    for k in 0..8 { place[k] = row[i][k] }
  }

  for i in 0..row.size by 4 {
    sums = weighted_sums(@across, shift => {
      window = values[margin + 8 * i + shift..][..32]
      var block = [zeros; 4]
      for j in 0..4 { block[j] = lanes(k => window[8 * j + k]) }
      block
    })

    store(sums, edit row[i..])
  }
}

// Blurs down the columns, for one row. `start_of` says where a row starts in `rows`, and is asked
// for rows beyond the grid too, which have to be zeros. Three more items may be read after each
// row.
pub inline fn Blur.down_from(
  self,
  rows: [Lanes],
  row: Int,
  edit out: [Lanes],
  start_of: fn(Int) -> Int,
) {
  for i in 0..out.size by 4 {
    sums = weighted_sums(@down, shift => {
      window = rows[start_of(row + shift) + i..][..4]
      [window[0], window[1], window[2], window[3]]
    })

    store(sums, edit out[i..])
  }
}

// The plane has to hold zeros in the rows just above and below the grid.
pub simd fn Blur.down_plane(self, plane: Plane<Lanes>, row: Int, edit out: [Lanes]) {
  (rows, width) = (@grid.rows, plane.width)
  @down_from(plane.from(-1), row, edit out, at => (min(max(at, -1), rows) + 1) * width)
}

// How many rows away a neighbor can be.
pub fn Blur.reach_down(self) -> Size { @down.size - 1 }
