import math
import random
import ./design { Circle, Design, LoadCase, Rectangle, ShelfLoad }
import ./drawn { any_design, any_elements }
import ./fixtures { busy_design, small_design }
import ./flat
import ./plain/optimize as plain_optimize
import ./plain/solver as plain_solver

// How far the loads sink, if a cell's stiffness is in proportion to the cube of its density.
fn compliance(layout: Layout, densities: [F64]) -> F64 {
  var displacements = List.filled(layout.mesh.grid.unknowns(), 0.0)
  sheet = flat.plain_sheet(layout, densities.map(density => max(density.powi(3), 1e-6)))
  forces = flat.flat_forces(layout, layout.design)
  _ = plain_solver.solve(sheet, forces, edit displacements, 1e-6)
  math.dot(forces, displacements)
}

test "the result is nearly black and white, and far stiffer than the material spread evenly" {
  layout = Layout(each(small_design(), busy_design()), 800)
  densities = optimize(layout, 3.0, 30).densities()
  even = flat.flat_cells(layout.mesh.grid, Optimizer(layout, 3.0).amounts)
  expect compliance(layout, densities) < 0.4 * compliance(layout, even)
  expect densities.count(density => 0.2 < density < 0.8) < densities.size / 10
}

test "the result beats a plain diagonal brace that weighs more" {
  layout = Layout(small_design(), 800)
  brace = List.filled_by(layout.roles.size, index => {
    corner =
      layout.mesh.cell_at(index % layout.mesh.grid.columns, index / layout.mesh.grid.columns).low
    is_brace = (corner.y - (82.0 - corner.x * 0.7)).abs() < 16.0 or corner.y < 7.0
    if is_brace or layout.roles[index] is :solid { 1.0 } else { 0.0 }
  })

  densities = optimize(layout, 3.0, 30).densities()
  expect densities.sum() < brace.sum()
  expect compliance(layout, densities) < compliance(layout, brace)
}

fn loaded_in_turn(loads: [ShelfLoad]) -> Design {
  load_cases = List.filled_by(loads.size, i => LoadCase { name: "{i}", shelf_loads: [loads[i]] })
  Design { ..small_design(), keep_percent: 30.0, shelf_loads: [], load_cases }
}

// Each load's weight times its drop, added up, on the grid that's optimized for `design`.
fn total_work(loads: [ShelfLoad], design: Design) -> F64 {
  densities = optimize(Layout(design, 1200), 3.0, 30).densities()
  var total = 0.0
  for load in loads {
    alone = Layout(Design { ..small_design(), shelf_loads: [load] }, 1200)
    total += load.kg * load.kg * compliance(alone, densities)
  }

  total
}

// The search is local, so two much alike shapes may differ by 3% either way. These loads call for
// clearly different ones.
test "a shape for cases beats one for a single case, for all at once, or for equal weights" {
  loads: List<ShelfLoad> = [
    ShelfLoad { kg: 30.0, from: 55.0, to: 65.0 },
    ShelfLoad { kg: 5.0, from: 110.0, to: 120.0 },
  ]
  rival = each(
    loaded_in_turn(loads[..1]),
    loaded_in_turn(loads[1..]),
    Design { ..loaded_in_turn([]), shelf_loads: loads },
    loaded_in_turn(loads.map(load => ShelfLoad { ..load, kg: 1.0 })),
  )
  expect total_work(loads, loaded_in_turn(loads)) < total_work(loads, rival)
}

test "the budget is used but never passed, however tight or loose, and in any number of rounds" {
  keep_percent = each(13.0, 25.0, 60.0, 100.0)
  layout = Layout(Design { ..small_design(), keep_percent }, 300)
  fills = optimize(layout, 3.0, each(1, 12)).fills
  expect fills.sum() <= layout.budget
  expect F64(fills.sum()) > 0.98 * keep_percent * 3.0 * F64(full)
  expect fills[..20] == List.filled(20, full)
}

// A fill is rounded down from a density, so a rounding error can move it by one.
test "the fills are the plain version's" {
  (design, elements) = each((small_design(), 400), (busy_design(), 1600))
  layout = Layout(design, elements)
  expected = plain_optimize.optimize(layout, 3.0, 8).fills
  for i, fill in optimize(layout, 3.0, 8).fills { expect (fill - expected[i]).abs() <= 1 }
}

// How far a point is from the nearest point of a cell.
fn distance_to_cell(x: F64, y: F64, cell: Rectangle) -> F64 {
  (x - x.clamp(cell.x, cell.x + cell.width)).hypot(y - y.clamp(cell.y, cell.y + cell.height))
}

// It goes by the design's own numbers, where the claims go by its regions.
fn check_cell(design: Design, cell: Rectangle, density: F64) {
  (right, bottom) = (cell.x + cell.width, cell.y + cell.height)
  holes = design.screws + design.rod_loads.map(load => load.hole())
  pad_gaps = holes.map(
    hole => distance_to_cell(hole.x, hole.y, cell) - hole.diameter / 2.0 - design.hole_margin
  )
  gap = (pad_gaps + [cell.y - design.shelf_strip]).min() else panic("there's a strip")
  depths_in_rods = design.rod_loads.map(rod => {
    rod.diameter / 2.0
      - max(rod.x - cell.x, right - rod.x).hypot(max(rod.y - cell.y, bottom - rod.y))
  })

  is_blocked = design.keep_clear.any(obstacle => match obstacle {
    :circle(Circle { x, y, diameter }) => distance_to_cell(x, y, cell) < diameter / 2.0 - 1e-6
    :box(Rectangle { x, y, width, height }) =>
      min(right - x, x + width - cell.x) > 1e-6 and min(bottom - y, y + height - cell.y) > 1e-6
  })

  if gap < -1e-6 and depths_in_rods.all(depth => depth < -1e-6) { expect density == 1.0 }
  if gap > 1e-6 and is_blocked or depths_in_rods.any(depth => depth > 1e-6) {
    expect density == 0.0
  }
}

test "on any design, the grid keeps to the budget, the solid parts and the obstacles" (seed: u64) {
  var rng = random.new(seed)
  design = any_design(edit rng, 6)
  layout = Layout(design, any_elements(edit rng, design, 1000)) catch e {
    // A coarse grid may round the solid parts out to more than the budget, or merge the screws.
    if e.reason.contains("has to be solid") or e.reason.contains("within one cell") { return }
    fail e
  }

  Grid { columns, rows } = layout.mesh.grid
  (width, height) = (design.width / F64(columns), design.height / F64(rows))
  densities = optimize(layout, design.min_strut, 2).densities()
  expect densities.sum() * width * height
    <= design.width * design.height * design.keep_percent / 100.0 + 1e-9
  for i, density in densities {
    check_cell(
      design,
      Rectangle { x: F64(i % columns) * width, y: F64(i / columns) * height, width, height },
      density,
    )
  }
}
