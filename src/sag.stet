// Estimates how far the shelf sags, by loading the smoothed shape that will be cut.
import ./design { Circle }
import ./geometry { places_near }
import ./layout { Layout, Mesh, void_modulus }
import ./outline { Outline }
import ./shape { Shape }
import ./sheet { Sheet }
import ./solver { Solver }

// The shelf's lowest point drops by `drop` millimeters, at `x` from the wall.
pub data Sag { drop: F64, x: F64 }

const newtons_per_kg = 9.80665
const tolerance = 1e-6

// Returns none for a shape in several pieces, since nothing would hold some of them up.
pub fn estimate_sag(layout: Layout, shape: Shape) -> Sag? {
  if shape.pieces().size != 1 { return none }

  var solver = Solver(sheet_of(layout, shape), layout.loads)
  _ = solver.solve(tolerance)

  (design, grid) = (layout.design, layout.mesh.grid)
  drops = List.filled_by(
    grid.columns + 1,
    column => solver.displacements.row(0)[column / 8].y[column % 8],
  )
  lowest = drops.find_max_by(drop => drop) else panic("the shelf has nodes")
  scale = design.total_kg() * newtons_per_kg / (design.material.modulus * design.thickness)
  Sag { drop: drops[lowest] * scale, x: F64(lowest) * layout.mesh.cell_width }
}

// A cell is as stiff as the share of it that's material. One that touches an obstacle counts as
// empty, or else it could bridge a narrow slot.
fn sheet_of(layout: Layout, shape: Shape) -> Sheet {
  (design, mesh) = (layout.design, layout.mesh)
  without_rods = Shape { ..shape, holes: design.rod_loads.map(load => load.hole()) }
  var shares = coverage(mesh, without_rods.all_outlines())
  for screw in design.screws { add_screw(mesh, screw, edit shares) }

  var sheet = layout.blank_sheet()
  columns = mesh.grid.columns
  for row in 0..mesh.grid.rows {
    roles = layout.roles.chunk(row, columns)
    edit line = sheet.moduli.row(row)
    for column, share in shares.chunk(row, columns) {
      line[column / 8][column % 8] = if roles[column] is :empty {
        void_modulus
      } else {
        max(share, void_modulus)
      }
    }
  }

  sheet
}

// A screw is this many times as stiff as the sheet, which is as good as rigid.
const screw_modulus = 50.0

// A screw fills its hole, and turns freely around the node that it holds. Without it the sheet
// would hang on a point, and sag further each time that the grid was made finer.
fn add_screw(mesh: Mesh, screw: Circle, edit moduli: [F64]) {
  node = mesh.nearest_node(screw.center())
  center = mesh.cell_at(node.column, node.row).low
  (left, right) =
    places_near(center.x, center.x, screw.radius(), mesh.cell_width, mesh.grid.columns)
  (top, bottom) = places_near(center.y, center.y, screw.radius(), mesh.cell_height, mesh.grid.rows)
  for row in top..bottom {
    for column in left..right {
      cell = mesh.cell_at(column, row)
      depth = screw.radius() - center.distance_to(cell.low.toward(cell.high, 0.5))
      share = (0.5 + depth / mesh.cell_size()).clamp(0.0, 1.0)
      moduli[row * mesh.grid.columns + column] /= 1.0 - share + share / screw_modulus
    }
  }
}

const lines_per_cell = 16

// The share of each cell that the outlines enclose, measured along level lines.
pub fn coverage(mesh: Mesh, outlines: [Outline]) -> List<F64> {
  columns = mesh.grid.columns
  lines_per_mm = F64(lines_per_cell) / mesh.cell_height

  // At first each cell holds its difference from the one on its left.
  var shares = List.filled(mesh.grid.cells(), 0.0)
  for outline in outlines {
    for side in outline.segments() {
      (from, to) = (side.from.y * lines_per_mm - 0.5, side.to.y * lines_per_mm - 0.5)

      // Material begins where an outline goes up, and ends where it comes down.
      change = (from - to).sign() / F64(lines_per_cell)
      for line in min(from, to).ceil().to_int_clamped()..max(from, to).ceil().to_int_clamped() {
        x = side.from.toward(side.to, (F64(line) - from) / (to - from)).x / mesh.cell_width
        column = x.to_int_clamped()
        edit row = shares[line / lines_per_cell * columns..][..columns]
        if column < columns { row[column] += change * (F64(column + 1) - x) }
        if column + 1 < columns { row[column + 1] += change * (x - F64(column)) }
      }
    }
  }

  for row in 0..mesh.grid.rows {
    var sum = 0.0
    for edit share in shares.chunk(row, columns) {
      sum += share
      share = sum
    }
  }

  shares
}
