import math
import ./design { Design }
import ./fixtures { busy_design, small_design }
import ./flat
import ./plain/optimize as plain_optimize
import ./plain/solver as plain_solver

// How far the loads sink, if a cell's stiffness is in proportion to the cube of its density.
fn compliance(layout: Layout, densities: [F64]) -> F64 {
  var displacements = List.filled(layout.mesh.grid.unknowns(), 0.0)
  sheet = flat.plain_sheet(layout, densities.map(density => max(density.powi(3), 1e-6)))
  _ = plain_solver.solve(sheet, flat.flat_forces(layout), edit displacements, 1e-6)
  math.dot(flat.flat_forces(layout), displacements)
}

test "the result is nearly black and white, and far stiffer than the material spread evenly" {
  layout = Layout(each(small_design(), busy_design()), 800)
  densities = optimize(layout, 3.0, 30).densities()
  even = flat.flat_cells(layout.mesh.grid, Optimizer(layout, 3.0).amounts)
  expect compliance(layout, densities) < 0.4 * compliance(layout, even)
  expect densities.count(density => 0.2 < density < 0.8) < densities.size / 10
}

test "it beats a plain diagonal brace that weighs more" {
  layout = Layout(small_design(), 800)
  brace = List.filled_by(layout.roles.size, index => {
    corner =
      layout.mesh.cell_at(index % layout.mesh.grid.columns, index / layout.mesh.grid.columns).low
    is_brace = (corner.y - (82.0 - corner.x * 0.7)).abs() < 16.0 or corner.y < 7.0
    if is_brace or layout.roles[index] is :solid { 1.0 } else { 0.0 }
  })

  densities = optimize(layout, 3.0, 30).densities()
  expect densities.sum() < brace.sum()
  expect compliance(layout, densities) < compliance(layout, brace)
}

test "the budget is used but never passed, however tight or loose, and in any number of rounds" {
  keep_percent = each(13.0, 25.0, 60.0, 100.0)
  layout = Layout(Design { ..small_design(), keep_percent }, 300)
  fills = optimize(layout, 3.0, each(1, 12)).fills
  expect fills.sum() <= layout.budget
  expect F64(fills.sum()) > 0.98 * keep_percent * 3.0 * F64(full)
  expect fills[..20] == List.filled(20, full)
}

// A fill is rounded down from a density, so a rounding error can move it by one.
test "the fills are the plain version's" {
  (design, elements) = each((small_design(), 400), (busy_design(), 1600))
  layout = Layout(design, elements)
  expected = plain_optimize.optimize(layout, 3.0, 8).fills
  for i, fill in optimize(layout, 3.0, 8).fills { expect (fill - expected[i]).abs() <= 1 }
}
