// A weighted average of each cell's neighborhood. Beyond the grid there's no material, which makes
// the blur its own transpose, so the same one serves for densities and for their gradients.
import ../layout { Mesh }
import ./multigrid { add_scaled }
import ../stiffness { Grid }

// It's done along the rows and then down the columns. A list's first weight is the cell's own.
pub type Blur { grid: Grid, across: List<F64>, down: List<F64> }

// A neighbor's weight falls evenly to 0 at `radius` millimeters.
pub fn Blur.new(mesh: Mesh, radius: F64) -> Blur {
  Blur {
    grid: mesh.grid,
    across: weights(radius / mesh.cell_width, mesh.grid.columns),
    down: weights(radius / mesh.cell_height, mesh.grid.rows),
  }
}

// No neighbor is as far as `side` cells away.
fn weights(radius: F64, side: Int) -> List<F64> {
  require side >= 1

  heights =
    List.filled_by(radius.ceil().to_int_clamped(1, side), distance => radius - F64(distance))
  total = 2.0 * heights.sum() - radius
  heights.map(height => height / total)
}

pub simd fn Blur.apply(self, values: [F64]) -> List<F64> {
  require values.size == @grid.cells()

  columns = @grid.columns
  var along_rows = List.filled(values.size, 0.0), blurred = List.filled(values.size, 0.0)
  for row in 0..@grid.rows {
    add_shifted(
      edit along_rows[row * columns..][..columns],
      values[row * columns..][..columns],
      @across,
      1,
    )
  }

  add_shifted(edit blurred, along_rows, @down, columns)
  blurred
}

// Adds copies of `values` that are shifted both ways by multiples of `stride`.
inline fn add_shifted(edit sums: [F64], values: [F64], shares: [F64], stride: Size) {
  for distance, share in shares {
    shift = distance * stride
    overlap = values.size - shift
    add_scaled(edit sums[shift..], share, values[..overlap])
    if distance > 0 { add_scaled(edit sums[..overlap], share, values[shift..]) }
  }
}
