// Estimates how far the shelf and the rods drop, by loading the smoothed shape that will be cut.
import ./design { Design, Loading, RodLoad }
import ./displacements { bending_work, drop_at, lowest_node, off_center_work, work_of }
import ./lanes { Pair }
import ./layout { Layout }
import ./plane { Plane }
import ./shape { Shape }
import ./shape_sheet { air_cells, opened_sheet, sheet_of }
import ./sheet { Sheet }
import ./solver { Load, NoConvergence, Solver, max_iterations }
import ./stiffness { Count, Node }

// In millimeters, downward. If it's rough, the grid was too coarse, and the real drop may be more.
pub data Drop { drop: F64, is_rough: Bool }

// The shelf's drop is that of its lowest point, which is at `x` from the wall. The rods are in the
// design's order.
pub data Sag { shelf: Drop, x: F64, rods: List<Drop> }

// The shelf's comes first.
pub fn Sag.drops(self) -> List<Drop> { [@shelf] + @rods }

const newtons_per_kg = 9.80665

// The grid leaves far larger errors than these do.
const tolerance = 1e-4
const probe_tolerance = 1e-2

// A part that's only a few cells thick comes out too stiff in bending, by up to about three times
// the share of the sag that's due to bending within single cells. This is the most that's allowed.
const most_within_cells = 0.03

// The grid that the bracket was shaped on, or a finer one. Ordinary brackets take under 150
// iterations on a finer grid. A very slender one may take thousands, and keeps its rough estimate,
// so that it doesn't hold up the run.
table Stage | iterations: Int {
  first     | max_iterations
  finer     | 300
}

// A strip that's fewer cells deep is so stiff that a span could sag most, and hardly seem to bend.
const least_strip_cells = 1.5

// A drop may change by this share when no cell can reach across an obstacle or a gap.
const most_across_gaps = 0.05

// A screw holds the node nearest its center, which bends a slender strut as the real one wouldn't.
// What that adds to a drop is taken off if it's over the first share, and so stands out from the
// grid's other errors. Over the second, it's too much to allow for.
const least_off_center = 0.03
const most_off_center = 0.5

// Under rods, a shelf may hardly move, and no grid gets a share of nothing right. So a sag's errors
// are judged against at least this share of the loads' average drop.
const least_sag_share = 0.05

const finest_cells = 1 << 20

// Returns a sag for each of the design's loadings. A shape in several pieces gets none at all,
// since nothing would hold some of them up.
pub fn estimate_sags(layout: Layout, shape: Shape, max_cells: Count = finest_cells) -> List<Sag> {
  claim if succeeds { result.is_empty() == (shape.pieces().size != 1) }

  // Each sag is worked out from its own loading, and from no other.
  claim if succeeds and not result.is_empty() { result.size == layout.design.loadings().size }
  claim if succeeds {
    every i, sag in result {
      identical(sag, sag_under(layout.design.loadings()[i], layout, shape, max_cells))
    }
  }

  if shape.pieces().size != 1 { return [] }
  layout.design.loadings().map(loading => sag_under(loading, layout, shape, max_cells))
}

// It makes the grid finer until thin parts bend and slots open as they should, but not beyond
// `max_cells`. The shape has to be in one piece.
pub fn sag_under(
  loading: Loading,
  layout: Layout,
  shape: Shape,
  max_cells: Count = finest_cells,
) -> Sag {
  // Nothing is optimized on the finer grids, so the budget mustn't rule one out.
  design = Design { ..layout.design, keep_percent: 100.0 }
  var sag = sag_on(layout, shape, loading, :first), cells = layout.mesh.grid.cells()
  while sag.drops().any(drop => drop.is_rough) and 4 * cells <= max_cells {
    cells *= 4
    sag = sag_on(Layout(design, cells), shape, loading, :finer) catch _ { break }
  }

  sag
}

// The drops on one grid.
fn sag_on(layout: Layout, shape: Shape, loading: Loading, stage: Stage) -> Sag {
  solved = Solved(layout, sheet_of(layout, shape), loading, stage.iterations)
  least_size = least_sag_share * solved.work() * solved.scale
  shelf = solved.shelf_drop(least_size)
  var sag = Sag {
    shelf,
    x: F64(solved.lowest.column) * layout.mesh.cell_width,
    rods: layout.design.rod_loads.map(rod => solved.rod_drop(rod, shelf.drop)),
  }

  if sag.drops().all(drop => drop.is_rough) { return sag }

  // A drop is rough too if it's clearly different once no cell can reach across an obstacle or a
  // gap. That takes away too much, so the real drop is between the two.
  changes = changes_when_opened(solved, shape, stage) catch NoConvergence(_) {
    sag.shelf.is_rough = true
    for edit rod in sag.rods { rod.is_rough = true }
    return sag
  }

  if changes is some(found) {
    sag.shelf.doubt_if_over(found.shelf, most_across_gaps, least_size)
    for i, edit rod in sag.rods {
      rod.doubt_if_over(found.rods[i].abs(), most_across_gaps, shelf.drop)
    }
  }

  sag
}

// It's rough if `error` is over this share of the drop, or of `least_size` if that's more.
fn Drop.doubt_if_over(edit self, error: F64, share: F64, least_size: F64) {
  if error > share * max(@drop.abs(), least_size) { @is_rough = true }
}

// A sheet, and how it moves under one loading.
type Solved {
  layout: read Layout,
  loading: read Loading,
  sheet: Sheet,
  loads: List<Load>,
  moved: Plane<Pair>,
  // The shelf's lowest node.
  lowest: Node,
  // The solver works with a unit load, modulus and thickness. This turns `moved` into millimeters.
  scale: F64,
  // The most that each solve of this sheet may take.
  iterations: Int,
}

fn Solved.new(layout: Layout, take unsolved: Sheet, loading: Loading, iterations: Int) -> Solved {
  (design, loads) = (layout.design, layout.loads(loading))
  (sheet, moved) = loaded(unsolved, loads, tolerance, iterations)
  lowest = lowest_node(layout, moved)
  scale = loading.total_kg() * newtons_per_kg / (design.material.modulus * design.thickness)
  Solved { layout, loading, sheet, loads, moved, lowest, scale, iterations }
}

// Returns the sheet and its displacements, and frees the rest of the solver.
fn loaded(take sheet: Sheet, loads: [Load], accuracy: F64, limit: Int) -> (Sheet, Plane<Pair>) {
  var solver = Solver(sheet, [copy loads])
  _ = solver.solve(accuracy, limit)
  (take solver.sheet, solver.displacements.remove(0))
}

// The loads add up to 1, so this is also their average drop, in the solver's units.
fn Solved.work(self) -> F64 { work_of(@loads, @moved) }

fn Solved.shelf_drop(self, least_size: F64) -> Drop {
  found = @drop_of([Load { node: @lowest, x: 0.0, y: 1.0 }], least_size)

  // Another part may be too stiff to be the lowest, so the work of all the loads is judged too.
  is_rough = found.is_rough
    or bending_work(@sheet, @moved, @moved) > most_within_cells * @work()
    or @layout.design.shelf_strip < least_strip_cells * @layout.mesh.cell_height
  Drop { ..found, is_rough }
}

fn Solved.rod_drop(self, rod: RodLoad, least_size: F64) -> Drop {
  found = @drop_of(@layout.unit_load_on(rod), least_size)

  // A rod that's thinner than a cell sinks into the sheet further than the grid can show.
  Drop { ..found, is_rough: found.is_rough or rod.diameter < @layout.mesh.cell_size() }
}

// The average drop of the place that a unit load is spread over. Its errors are judged against
// itself, or against `least_size` millimeters if that's more.
fn Solved.drop_of(self, place: [Load], least_size: F64) -> Drop {
  // How the unit load moves the sheet shows which cells and screws the drop is due to.
  (_, probe) = loaded(@sheet, place, probe_tolerance, @iterations)
  within_cells = @scale * bending_work(@sheet, @moved, probe)
  off_center = @scale * off_center_work(@layout, @moved, probe)

  var found = Drop { drop: @scale * work_of(place, @moved), is_rough: false }
  if off_center.abs() > least_off_center * max(found.drop.abs(), least_size) {
    found.drop -= off_center
  }

  found.doubt_if_over(within_cells.abs(), most_within_cells, least_size)
  found.doubt_if_over(off_center.abs(), most_off_center, least_size)
  found
}

// How many millimeters further the shelf's lowest point and each rod drop.
data Changes { shelf: F64, rods: List<F64> }

// Solves the sheet again with its obstacles and gaps opened. Returns none if there's no need.
fn changes_when_opened(take solved: Solved, shape: Shape, stage: Stage) -> Changes? {
  Solved { layout, loading, sheet, moved, lowest, .. } = take solved
  were_air = air_cells(sheet)
  opened = try opened_sheet(layout, shape, sheet)

  // If no cell was opened, a finer grid would only repeat its solve. The first grid is still solved
  // again, since it now gets fewer iterations. A sheet that needs more fails, and so is doubted.
  if air_cells(opened) == were_air and stage is :finer { return none }

  freed = Solved(layout, opened, loading, Stage.finer.iterations)
  Changes {
    shelf: freed.scale * (drop_at(freed.moved, freed.lowest) - drop_at(moved, lowest)),
    rods: layout.design.rod_loads.map(rod => {
      place = layout.unit_load_on(rod)
      freed.scale * (work_of(place, freed.moved) - work_of(place, moved))
    }),
  }
}
