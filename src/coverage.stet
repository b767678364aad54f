// Turns outlines into cells.
import ./layout { Mesh }
import ./outline { Outline }

pub const lines_per_cell = 16

// The share of each cell that the outlines enclose, measured along level lines.
pub fn coverage(mesh: Mesh, outlines: [Outline]) -> List<F64> {
  columns = mesh.grid.columns
  lines_per_mm = F64(lines_per_cell) / mesh.cell_height

  // At first each cell holds its difference from the one on its left.
  var shares = List.filled(mesh.grid.cells(), 0.0)
  for outline in outlines {
    for side in outline.segments() {
      (from, to) = (side.from.y * lines_per_mm - 0.5, side.to.y * lines_per_mm - 0.5)

      // Material begins where an outline goes up, and ends where it comes down.
      change = (from - to).sign() / F64(lines_per_cell)
      for line in min(from, to).ceil().to_int_clamped()..max(from, to).ceil().to_int_clamped() {
        x = side.from.toward(side.to, (F64(line) - from) / (to - from)).x / mesh.cell_width
        column = x.to_int_clamped()
        edit row = shares[line / lines_per_cell * columns..][..columns]
        if column < columns { row[column] += change * (F64(column + 1) - x) }
        if column + 1 < columns { row[column + 1] += change * (x - F64(column)) }
      }
    }
  }

  for row in 0..mesh.grid.rows {
    var sum = 0.0
    for edit share in shares.chunk(row, columns) {
      sum += share
      share = sum
    }
  }

  shares
}
