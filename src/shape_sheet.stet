// Makes a finished shape into a sheet for the solver, with its screws in their holes.
import ./coverage { coverage, lines_per_cell }
import ./design { Circle }
import ./geometry { Region, disc, places_near }
import ./layout { Layout, Mesh }
import ./shape { Shape }
import ./sheet { Sheet }
import ./struts { narrow_gaps }

// Where there's no material, this much stiffness keeps the equations solvable. It has to be far
// below that of the thinnest arm in bending, which is about the cube of its depth over its length.
// The optimizer's void_modulus is a million times as large, and would prop such an arm up.
const air_modulus = 1e-12

// A cell is as stiff as the share of it that's material.
pub fn sheet_of(layout: Layout, shape: Shape) -> Sheet {
  (design, mesh) = (layout.design, layout.mesh)
  without_rods = Shape { ..shape, holes: design.rod_loads.map(load => load.hole()) }
  var shares = coverage(mesh, without_rods.all_outlines())
  for screw in design.screws { add_screw(mesh, screw, edit shares) }
  for rod in design.rod_loads { add_rim(mesh, rod.hole().region(), edit shares) }

  var sheet = layout.blank_sheet()
  columns = mesh.grid.columns
  for row in 0..mesh.grid.rows {
    edit line = sheet.moduli.row(row)
    for column, share in shares.chunk(row, columns) {
      line[column / 8][column % 8] = max(share, air_modulus)
    }
  }

  sheet
}

// A screw is this many times as stiff as the sheet, which is as good as rigid.
const screw_modulus = 50.0

// A screw fills its hole, and turns freely around the node that it holds. Without it the sheet
// would hang on a point, and sag further each time that the grid was made finer.
fn add_screw(mesh: Mesh, screw: Circle, edit moduli: [F64]) {
  node = mesh.nearest_node(screw.center())
  center = mesh.cell_at(node.column, node.row).low
  (left, right) =
    places_near(center.x, center.x, screw.radius(), mesh.cell_width, mesh.grid.columns)
  (top, bottom) = places_near(center.y, center.y, screw.radius(), mesh.cell_height, mesh.grid.rows)
  for row in top..bottom {
    for column in left..right {
      cell = mesh.cell_at(column, row)
      depth = screw.radius() - center.distance_to(cell.low.toward(cell.high, 0.5))
      share = (0.5 + depth / mesh.cell_size()).clamp(0.0, 1.0)
      moduli[row * mesh.grid.columns + column] /= 1.0 - share + share / screw_modulus
    }
  }
}

// `coverage` can miss a sliver of this share of a cell.
const least_rim_share = 0.5 / F64(lines_per_cell)

// A rod presses on each cell that its hole's edge passes through, so none of those may be empty.
fn add_rim(mesh: Mesh, hole: Region, edit moduli: [F64]) {
  mesh.each_cell_touching(hole, (column, row) => {
    edit modulus = moduli[row * mesh.grid.columns + column]
    if not hole.covers(mesh.cell_at(column, row)) { modulus = max(modulus, least_rim_share) }
  })
}

// An obstacle or a gap that's fewer cells across is a slot. The cells on its two sides may share
// nodes, which joins what the cut leaves apart.
const slot_cells = 2.0

pub fn air_cells(sheet: Sheet) -> Int {
  sheet.moduli.rows(0, sheet.grid.rows).sum(eight => eight.count(modulus => modulus == air_modulus))
}

// Empties cells until none can reach across an obstacle or a gap. Returns none if the shape has
// neither.
pub fn opened_sheet(layout: Layout, shape: Shape, take sheet: Sheet) -> Sheet? {
  slot_width = slot_cells * layout.mesh.cell_size()
  gaps = narrow_gaps(shape, slot_width)
  if layout.design.keep_clear.is_empty() and gaps.is_empty() { return none }

  var opened = sheet
  for gap in gaps { open_edges(layout.mesh, disc(gap, slot_width), edit opened) }

  for obstacle in layout.design.clear_regions() { open_around(layout, obstacle, edit opened) }
  opened
}

// Empties the cells of a region that are only partly material.
fn open_edges(mesh: Mesh, region: Region, edit sheet: Sheet) {
  mesh.each_cell_touching(region, (column, row) => {
    edit modulus = sheet.moduli.row(row)[column / 8][column % 8]
    if modulus < 1.0 - 1e-9 { modulus = air_modulus }
  })
}

// Empties the cells that touch an obstacle. A solid part may keep its own, unless that's a slot.
fn open_around(layout: Layout, obstacle: Region, edit sheet: Sheet) {
  mesh = layout.mesh
  Region { low, high, radius } = obstacle
  is_slot = min(high.x - low.x, high.y - low.y) + 2.0 * radius < slot_cells * mesh.cell_size()
  mesh.each_cell_touching(obstacle, (column, row) => {
    is_spared = not is_slot and layout.roles[row * mesh.grid.columns + column] is :solid
    if not is_spared { sheet.moduli.row(row)[column / 8][column % 8] = air_modulus }
  })
}
