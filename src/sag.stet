// Estimates how far the shelf and the rods drop, by loading the smoothed shape that will be cut.
import ./design { Design, Loading }
import ./displacements { bending_work, drop_at, lowest_node, off_center_work, work_of }
import ./lanes { Pair }
import ./layout { Layout }
import ./plane { Plane }
import ./shape { Shape }
import ./shape_sheet { air_cells, opened_sheet, sheet_of }
import ./sheet { Sheet }
import ./solver { Load, NoConvergence, Solver, max_iterations }
import ./stiffness { Count }

// In millimeters, downward. If it's rough, the grid was too coarse, and the real drop may be more.
pub data Drop { drop: F64, is_rough: Bool }

// The shelf's drop is that of its lowest point, which is at `x` from the wall. The rods are in the
// design's order.
pub data Sag { shelf: Drop, x: F64, rods: List<Drop> }

// The shelf's comes first.
pub fn Sag.drops(self) -> List<Drop> { [@shelf] + @rods }

const newtons_per_kg = 9.80665

// The grid leaves far larger errors than these do.
const tolerance = 1e-4
const probe_tolerance = 1e-2

// A part that's only a few cells thick comes out too stiff in bending, by up to about three times
// the share of the sag that's due to bending within single cells. This is the most that's allowed.
const most_within_cells = 0.03

// Ordinary brackets take under 150 iterations on a finer grid. A very slender one may take
// thousands, and keeps its rough estimate, so that it doesn't hold up the run.
const finer_iterations = 300

// A strip that's fewer cells deep is so stiff that a span could sag most, and hardly seem to bend.
const least_strip_cells = 1.5

// A drop may change by this share when no cell can reach across an obstacle or a gap.
const most_across_gaps = 0.05

// A screw holds the node nearest its center, which bends a slender strut as the real one wouldn't.
// What that adds to a drop is taken off if it's over the first share, and so stands out from the
// grid's other errors. Over the second, it's too much to allow for.
const least_off_center = 0.03
const most_off_center = 0.5

// Under rods, a shelf may hardly move, and no grid gets a share of nothing right. So a sag's errors
// are judged against at least this share of the loads' average drop.
const least_sag_share = 0.05

const finest_cells = 1 << 20

// Returns a sag for each of the design's loadings. A shape in several pieces gets none at all,
// since nothing would hold some of them up.
pub fn estimate_sags(layout: Layout, shape: Shape, max_cells: Count = finest_cells) -> List<Sag> {
  claim if succeeds { result.is_empty() == (shape.pieces().size != 1) }

  // Each sag is worked out from its own loading, and from no other.
  claim if succeeds and not result.is_empty() { result.size == layout.design.loadings().size }
  claim if succeeds {
    every i, sag in result {
      identical(sag, sag_under(layout.design.loadings()[i], layout, shape, max_cells))
    }
  }

  if shape.pieces().size != 1 { return [] }
  layout.design.loadings().map(loading => sag_under(loading, layout, shape, max_cells))
}

// It makes the grid finer until thin parts bend and slots open as they should, but not beyond
// `max_cells`. The shape has to be in one piece.
pub fn sag_under(
  loading: Loading,
  layout: Layout,
  shape: Shape,
  max_cells: Count = finest_cells,
) -> Sag {
  // Nothing is optimized on the finer grids, so the budget mustn't rule one out.
  design = Design { ..layout.design, keep_percent: 100.0 }
  var sag = sag_on(layout, shape, loading, max_iterations), cells = layout.mesh.grid.cells()
  while sag.drops().any(drop => drop.is_rough) and 4 * cells <= max_cells {
    cells *= 4
    sag = sag_on(Layout(design, cells), shape, loading, finer_iterations) catch _ { break }
  }

  sag
}

fn sag_on(layout: Layout, shape: Shape, loading: Loading, limit: Int) -> Sag {
  design = layout.design
  (loads, scale) = (layout.loads(loading), millimeters_per_unit(design, loading))
  (sheet, moved) = loaded(sheet_of(layout, shape), loads, tolerance, limit)

  work = work_of(loads, moved)
  least_size = least_sag_share * work * scale
  lowest = lowest_node(layout, moved)
  shelf =
    drop_of([Load { node: lowest, x: 0.0, y: 1.0 }], layout, sheet, moved, scale, least_size, limit)
  var sag = Sag {
    // Another part may be too stiff to be the lowest, so the work of all the loads is judged too.
    shelf: Drop {
      ..shelf,
      is_rough: shelf.is_rough
        or bending_work(sheet, moved, moved) > most_within_cells * work
        or design.shelf_strip < least_strip_cells * layout.mesh.cell_height,
    },
    x: F64(lowest.column) * layout.mesh.cell_width,
    rods: design.rod_loads.map(rod => {
      found = drop_of(layout.unit_load_on(rod), layout, sheet, moved, scale, shelf.drop, limit)

      // A rod that's thinner than a cell sinks into the sheet further than the grid can show.
      Drop { ..found, is_rough: found.is_rough or rod.diameter < layout.mesh.cell_size() }
    }),
  }

  sag.doubt_what_leans(layout, shape, loading, sheet, moved, least_size, limit)
  sag
}

// The average drop of the place that a unit load is spread over. Its errors are judged against
// itself, or against `least_size` millimeters if that's more. `scale` turns `moved` into those.
fn drop_of(
  place: [Load],
  layout: Layout,
  sheet: Sheet,
  moved: Plane<Pair>,
  scale: F64,
  least_size: F64,
  limit: Int,
) -> Drop {
  found = scale * work_of(place, moved)

  // How the unit load moves the sheet shows which cells and screws the drop is due to.
  (_, probe) = loaded(sheet, place, probe_tolerance, limit)
  within_cells = scale * bending_work(sheet, moved, probe)
  off_center = scale * off_center_work(layout, moved, probe)

  stands_out = off_center.abs() > least_off_center * max(found.abs(), least_size)
  drop = if stands_out { found - off_center } else { found }
  size = max(drop.abs(), least_size)
  Drop {
    drop,
    is_rough: within_cells.abs() > most_within_cells * size
      or off_center.abs() > most_off_center * size,
  }
}

// The solver works with a unit load, modulus and thickness.
fn millimeters_per_unit(design: Design, loading: Loading) -> F64 {
  loading.total_kg() * newtons_per_kg / (design.material.modulus * design.thickness)
}

// A drop is rough if it's clearly different once no cell can reach across an obstacle or a gap.
// That takes away too much, so the real drop is between the two.
fn Sag.doubt_what_leans(
  edit self,
  layout: Layout,
  shape: Shape,
  loading: Loading,
  take sheet: Sheet,
  moved: Plane<Pair>,
  least_size: F64,
  limit: Int,
) {
  if @drops().all(drop => drop.is_rough) { return }

  design = layout.design
  were_air = air_cells(sheet)
  opened = opened_sheet(layout, shape, sheet) else return

  // On a fine grid there's often nothing to open, and this would only repeat the solve that's done.
  if air_cells(opened) == were_air and limit <= finer_iterations { return }

  loads = layout.loads(loading)
  (_, freed) = loaded(opened, loads, tolerance, finer_iterations) catch NoConvergence(_) {
    @shelf.is_rough = true
    for edit rod in @rods { rod.is_rough = true }
    return
  }

  scale = millimeters_per_unit(design, loading)
  growth = drop_at(freed, lowest_node(layout, freed)) - drop_at(moved, lowest_node(layout, moved))
  if scale * growth > most_across_gaps * max(@shelf.drop.abs(), least_size) {
    @shelf.is_rough = true
  }

  for i, edit rod in @rods {
    place = layout.unit_load_on(design.rod_loads[i])
    change = scale * (work_of(place, freed) - work_of(place, moved))
    if change.abs() > most_across_gaps * max(rod.drop.abs(), @shelf.drop) { rod.is_rough = true }
  }
}

// Returns the sheet and its displacements, and frees the rest of the solver.
fn loaded(take sheet: Sheet, loads: [Load], accuracy: F64, limit: Int) -> (Sheet, Plane<Pair>) {
  var solver = Solver(sheet, [copy loads])
  _ = solver.solve(accuracy, limit)
  (take solver.sheet, solver.displacements.remove(0))
}
