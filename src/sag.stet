// Estimates how far the shelf and the rods drop, by loading the smoothed shape that will be cut.
import ./design { Circle, Design, Loading }
import ./geometry { Point, Region, disc, places_near }
import ./lanes { Pair, total }
import ./layout { Layout, Mesh, screw_stiffness }
import ./outline { Outline }
import ./plane { Plane }
import ./shape { Shape }
import ./sheet { Sheet }
import ./solver { Load, NoConvergence, Solver, max_iterations }
import ./stiffness { Count, Node }
import ./struts { narrow_gaps }

// In millimeters, downward. If it's rough, the grid was too coarse, and the real drop may be more.
pub data Drop { drop: F64, is_rough: Bool }

// The shelf's lowest point is at `x` from the wall, and drops as in a Drop. The rods are in the
// design's order.
pub data Sag { drop: F64, x: F64, is_rough: Bool, rods: List<Drop> }

const newtons_per_kg = 9.80665

// Where there's no material, this much stiffness keeps the equations solvable. It has to be far
// below that of the thinnest arm in bending, which is about the cube of its depth over its length.
const void_modulus = 1e-12

// The grid leaves far larger errors than these do.
const tolerance = 1e-4
const probe_tolerance = 1e-2

// A part that's only a few cells thick comes out too stiff in bending, by up to about three times
// the share of the sag that's due to bending within single cells. This is the most that's allowed.
const most_within_cells = 0.03

// Ordinary brackets take under 150 iterations on a finer grid. A very slender one may take
// thousands, and keeps its rough estimate, so that it doesn't hold up the run.
const finer_iterations = 300

// A strip that's fewer cells deep is so stiff that a span could sag most, and hardly seem to bend.
const least_strip_cells = 1.5

// An obstacle or a gap that's fewer cells across is a slot. The cells on its two sides may share
// nodes, which joins what the cut leaves apart.
const slot_cells = 2.0

// A drop may change by this share when no cell can reach across an obstacle or a gap.
const most_across_gaps = 0.05

// A screw holds the node nearest its center, which bends a slender strut as the real one wouldn't.
// What that adds to a drop is taken off if it's over the first share, and so stands out from the
// grid's other errors. Over the second, it's too much to allow for.
const least_off_center = 0.03
const most_off_center = 0.5

// Under rods, a shelf may hardly move, and no grid gets a share of nothing right. So a sag's errors
// are judged against at least this share of the loads' average drop.
const least_sag_share = 0.05

const finest_cells = 1 << 20

// Returns a sag for each of the design's loadings. A shape in several pieces gets none at all,
// since nothing would hold some of them up.
pub fn estimate_sags(layout: Layout, shape: Shape, max_cells: Count = finest_cells) -> List<Sag> {
  claim if succeeds { result.is_empty() == (shape.pieces().size != 1) }

  // Each sag is worked out from its own loading, and from no other.
  claim if succeeds and not result.is_empty() { result.size == layout.design.loadings().size }
  claim if succeeds {
    every i, sag in result {
      identical(sag, sag_under(layout.design.loadings()[i], layout, shape, max_cells))
    }
  }

  if shape.pieces().size != 1 { return [] }
  layout.design.loadings().map(loading => sag_under(loading, layout, shape, max_cells))
}

// It makes the grid finer until thin parts bend and slots open as they should, but not beyond
// `max_cells`. The shape has to be in one piece.
pub fn sag_under(
  loading: Loading,
  layout: Layout,
  shape: Shape,
  max_cells: Count = finest_cells,
) -> Sag {
  // Nothing is optimized on the finer grids, so the budget mustn't rule one out.
  design = Design { ..layout.design, keep_percent: 100.0 }
  var sag = sag_on(layout, shape, loading, max_iterations), cells = layout.mesh.grid.cells()
  while (sag.is_rough or sag.rods.any(rod => rod.is_rough)) and 4 * cells <= max_cells {
    cells *= 4
    sag = sag_on(Layout(design, cells), shape, loading, finer_iterations) catch _ { break }
  }

  sag
}

fn sag_on(layout: Layout, shape: Shape, loading: Loading, limit: Int) -> Sag {
  design = layout.design
  (loads, scale) = (layout.loads(loading), millimeters_per_unit(design, loading))
  (sheet, moved) = loaded(sheet_of(layout, shape), loads, tolerance, limit)

  work = work_of(loads, moved)
  least_size = least_sag_share * work * scale
  lowest = lowest_node(layout, moved)
  shelf =
    drop_of([Load { node: lowest, x: 0.0, y: 1.0 }], layout, sheet, moved, scale, least_size, limit)
  var sag = Sag {
    drop: shelf.drop,
    x: F64(lowest.column) * layout.mesh.cell_width,

    // Another part may be too stiff to be the lowest, so the work of all the loads is judged too.
    is_rough: shelf.is_rough
      or bending_work(sheet, moved, moved) > most_within_cells * work
      or design.shelf_strip < least_strip_cells * layout.mesh.cell_height,
    rods: design.rod_loads.map(rod => {
      found = drop_of(layout.unit_load_on(rod), layout, sheet, moved, scale, shelf.drop, limit)

      // A rod that's thinner than a cell sinks into the sheet further than the grid can show.
      Drop { ..found, is_rough: found.is_rough or rod.diameter < layout.mesh.cell_size() }
    }),
  }

  sag.doubt_what_leans(layout, shape, loading, sheet, moved, least_size, limit)
  sag
}

// The average drop of the place that a unit load is spread over. Its errors are judged against
// itself, or against `least_size` millimeters if that's more. `scale` turns `moved` into those.
fn drop_of(
  place: [Load],
  layout: Layout,
  sheet: Sheet,
  moved: Plane<Pair>,
  scale: F64,
  least_size: F64,
  limit: Int,
) -> Drop {
  found = scale * work_of(place, moved)

  // How the unit load moves the sheet shows which cells and screws the drop is due to.
  (_, probe) = loaded(sheet, place, probe_tolerance, limit)
  within_cells = scale * bending_work(sheet, moved, probe)
  off_center = scale * off_center_work(layout, moved, probe)

  stands_out = off_center.abs() > least_off_center * max(found.abs(), least_size)
  drop = if stands_out { found - off_center } else { found }
  size = max(drop.abs(), least_size)
  Drop {
    drop,
    is_rough: within_cells.abs() > most_within_cells * size
      or off_center.abs() > most_off_center * size,
  }
}

// The solver works with a unit load, modulus and thickness.
fn millimeters_per_unit(design: Design, loading: Loading) -> F64 {
  loading.total_kg() * newtons_per_kg / (design.material.modulus * design.thickness)
}

// A drop is rough if it's clearly different once no cell can reach across an obstacle or a gap.
// That takes away too much, so the real drop is between the two.
fn Sag.doubt_what_leans(
  edit self,
  layout: Layout,
  shape: Shape,
  loading: Loading,
  take sheet: Sheet,
  moved: Plane<Pair>,
  least_size: F64,
  limit: Int,
) {
  if @is_rough and @rods.all(rod => rod.is_rough) { return }

  design = layout.design
  were_void = void_cells(sheet)
  opened = opened_sheet(layout, shape, sheet) else return

  // On a fine grid there's often nothing to open, and this would only repeat the solve that's done.
  if void_cells(opened) == were_void and limit <= finer_iterations { return }

  loads = layout.loads(loading)
  (_, freed) = loaded(opened, loads, tolerance, finer_iterations) catch NoConvergence(_) {
    @is_rough = true
    for edit rod in @rods { rod.is_rough = true }
    return
  }

  scale = millimeters_per_unit(design, loading)
  growth = drop_at(freed, lowest_node(layout, freed)) - drop_at(moved, lowest_node(layout, moved))
  if scale * growth > most_across_gaps * max(@drop.abs(), least_size) { @is_rough = true }
  for i, edit rod in @rods {
    place = layout.unit_load_on(design.rod_loads[i])
    change = scale * (work_of(place, freed) - work_of(place, moved))
    if change.abs() > most_across_gaps * max(rod.drop.abs(), @drop) { rod.is_rough = true }
  }
}

fn void_cells(sheet: Sheet) -> Int {
  sheet.moduli.rows(0, sheet.grid.rows)
    .sum(eight => eight.count(modulus => modulus == void_modulus))
}

// Returns none if there's no obstacle or gap to open.
fn opened_sheet(layout: Layout, shape: Shape, take sheet: Sheet) -> Sheet? {
  slot_width = slot_cells * layout.mesh.cell_size()
  gaps = narrow_gaps(shape, slot_width)
  if layout.design.keep_clear.is_empty() and gaps.is_empty() { return none }

  var opened = sheet
  for gap in gaps { open_edges(layout.mesh, disc(gap, slot_width), edit opened) }
  for obstacle in layout.design.clear_regions() { open_around(layout, obstacle, edit opened) }
  opened
}

// Empties the cells of a region that are only partly material.
fn open_edges(mesh: Mesh, region: Region, edit sheet: Sheet) {
  mesh.each_cell_touching(region, (column, row) => {
    edit modulus = sheet.moduli.row(row)[column / 8][column % 8]
    if modulus < 1.0 - 1e-9 { modulus = void_modulus }
  })
}

// Empties the cells that touch an obstacle. A solid part may keep its own, unless that's a slot.
fn open_around(layout: Layout, obstacle: Region, edit sheet: Sheet) {
  mesh = layout.mesh
  Region { low, high, radius } = obstacle
  is_slot = min(high.x - low.x, high.y - low.y) + 2.0 * radius < slot_cells * mesh.cell_size()
  mesh.each_cell_touching(obstacle, (column, row) => {
    is_spared = not is_slot and layout.roles[row * mesh.grid.columns + column] is :solid
    if not is_spared { sheet.moduli.row(row)[column / 8][column % 8] = void_modulus }
  })
}

// Returns the sheet and its displacements, and frees the rest of the solver.
fn loaded(take sheet: Sheet, loads: [Load], accuracy: F64, limit: Int) -> (Sheet, Plane<Pair>) {
  var solver = Solver(sheet, [copy loads])
  _ = solver.solve(accuracy, limit)
  (take solver.sheet, solver.displacements.remove(0))
}

fn lowest_node(layout: Layout, displacements: Plane<Pair>) -> Node {
  shelf = List.filled_by(layout.mesh.grid.columns + 1, column => Node { column, row: 0 })
  shelf.max_by(node => drop_at(displacements, node)) else panic("the shelf has nodes")
}

fn work_of(loads: [Load], displacements: Plane<Pair>) -> F64 {
  loads.sum(load => load.y * drop_at(displacements, load.node))
}

fn drop_at(displacements: Plane<Pair>, node: Node) -> F64 { move_at(displacements, node).y }

fn move_at(displacements: Plane<Pair>, node: Node) -> Point {
  eight = displacements.row(node.row)[node.column / 8]
  Point { x: eight.x[node.column % 8], y: eight.y[node.column % 8] }
}

// A screw's force is off its center, and so has a moment. This is the work that those moments under
// each set of displacements do through the other.
fn off_center_work(layout: Layout, first: Plane<Pair>, second: Plane<Pair>) -> F64 {
  mesh = layout.mesh
  layout.design.screws.sum(screw => {
    node = mesh.nearest_node(screw.center())
    held = mesh.cell_at(node.column, node.row).low
    (x, y) = (screw.x - held.x, screw.y - held.y)
    (a, b) = (move_at(first, node), move_at(second, node))
    screw_stiffness * (
      (x * a.y - y * a.x) * turn_at(mesh, second, node)
        + (x * b.y - y * b.x) * turn_at(mesh, first, node)
    )
  })
}

// The angle that a screw turns through. Its pad reaches the nodes above and below its own.
fn turn_at(mesh: Mesh, displacements: Plane<Pair>, node: Node) -> F64 {
  above = move_at(displacements, Node { ..node, row: node.row - 1 })
  below = move_at(displacements, Node { ..node, row: node.row + 1 })
  (above.x - below.x) / (2.0 * mesh.cell_height)
}

// The work that the cells' bending under one set of displacements does through another.
simd fn bending_work(sheet: Sheet, first: Plane<Pair>, second: Plane<Pair>) -> F64 {
  var sums = Pair {}
  for row in 0..sheet.grid.rows {
    for i, moduli in sheet.moduli.row(row) {
      products = twists(first, row, i).times(twists(second, row, i))
      sums = sums.plus_product(products, Pair { x: moduli, y: moduli })
    }
  }

  sheet.element.twist_x * total(sums.x) + sheet.element.twist_y * total(sums.y)
}

// How the displacements differ between the two diagonals of eight cells, which is how a cell bends.
inline fn twists(displacements: Plane<Pair>, row: Int, i: Int) -> Pair {
  (top, bottom) = (displacements.from(row), displacements.from(row + 1))
  rises = bottom[i].minus(top[i])
  rises.shifted_left(bottom[i + 1].minus(top[i + 1])).minus(rises)
}

// A cell is as stiff as the share of it that's material.
fn sheet_of(layout: Layout, shape: Shape) -> Sheet {
  (design, mesh) = (layout.design, layout.mesh)
  without_rods = Shape { ..shape, holes: design.rod_loads.map(load => load.hole()) }
  var shares = coverage(mesh, without_rods.all_outlines())
  for screw in design.screws { add_screw(mesh, screw, edit shares) }
  for rod in design.rod_loads { add_rim(mesh, rod.hole().region(), edit shares) }

  var sheet = layout.blank_sheet()
  columns = mesh.grid.columns
  for row in 0..mesh.grid.rows {
    edit line = sheet.moduli.row(row)
    for column, share in shares.chunk(row, columns) {
      line[column / 8][column % 8] = max(share, void_modulus)
    }
  }

  sheet
}

// A screw is this many times as stiff as the sheet, which is as good as rigid.
const screw_modulus = 50.0

// A screw fills its hole, and turns freely around the node that it holds. Without it the sheet
// would hang on a point, and sag further each time that the grid was made finer.
fn add_screw(mesh: Mesh, screw: Circle, edit moduli: [F64]) {
  node = mesh.nearest_node(screw.center())
  center = mesh.cell_at(node.column, node.row).low
  (left, right) =
    places_near(center.x, center.x, screw.radius(), mesh.cell_width, mesh.grid.columns)
  (top, bottom) = places_near(center.y, center.y, screw.radius(), mesh.cell_height, mesh.grid.rows)
  for row in top..bottom {
    for column in left..right {
      cell = mesh.cell_at(column, row)
      depth = screw.radius() - center.distance_to(cell.low.toward(cell.high, 0.5))
      share = (0.5 + depth / mesh.cell_size()).clamp(0.0, 1.0)
      moduli[row * mesh.grid.columns + column] /= 1.0 - share + share / screw_modulus
    }
  }
}

// `coverage` can miss a sliver of this share of a cell.
const least_rim_share = 0.5 / F64(lines_per_cell)

// A rod presses on each cell that its hole's edge passes through, so none of those may be empty.
fn add_rim(mesh: Mesh, hole: Region, edit moduli: [F64]) {
  mesh.each_cell_touching(hole, (column, row) => {
    edit modulus = moduli[row * mesh.grid.columns + column]
    if not hole.covers(mesh.cell_at(column, row)) { modulus = max(modulus, least_rim_share) }
  })
}

const lines_per_cell = 16

// The share of each cell that the outlines enclose, measured along level lines.
pub fn coverage(mesh: Mesh, outlines: [Outline]) -> List<F64> {
  columns = mesh.grid.columns
  lines_per_mm = F64(lines_per_cell) / mesh.cell_height

  // At first each cell holds its difference from the one on its left.
  var shares = List.filled(mesh.grid.cells(), 0.0)
  for outline in outlines {
    for side in outline.segments() {
      (from, to) = (side.from.y * lines_per_mm - 0.5, side.to.y * lines_per_mm - 0.5)

      // Material begins where an outline goes up, and ends where it comes down.
      change = (from - to).sign() / F64(lines_per_cell)
      for line in min(from, to).ceil().to_int_clamped()..max(from, to).ceil().to_int_clamped() {
        x = side.from.toward(side.to, (F64(line) - from) / (to - from)).x / mesh.cell_width
        column = x.to_int_clamped()
        edit row = shares[line / lines_per_cell * columns..][..columns]
        if column < columns { row[column] += change * (F64(column + 1) - x) }
        if column + 1 < columns { row[column + 1] += change * (x - F64(column)) }
      }
    }
  }

  for row in 0..mesh.grid.rows {
    var sum = 0.0
    for edit share in shares.chunk(row, columns) {
      sum += share
      share = sum
    }
  }

  shares
}
