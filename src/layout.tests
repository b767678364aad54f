import random
import ./fixtures { busy_design, small_design }
import ./flat { flat_forces, flat_springs }

test "the grid has about as many cells as were asked for" {
  expect Mesh(200.0, 150.0, 10_000).grid == Grid { columns: 115, rows: 87 }
  expect Mesh(1000.0, 1.0, 100).grid == Grid { columns: 100, rows: 1 }
}

type Elements = Int where 300 <= it <= 3000

test "each point's cell has the role that the design gives it" (elements: Elements, seed: u64) {
  layout = Layout(busy_design(), elements)
  var rng = random.new(seed)
  for _ in 0..300 {
    x = 120.0 * rng.float()
    y = 90.0 * rng.float()
    column = (x / layout.mesh.cell_width).to_int_clamped()
    row = (y / layout.mesh.cell_height).to_int_clamped()
    role = layout.roles[row * layout.mesh.grid.columns + column]
    if y < 6.0 { expect role == :solid }
    if x.hypot(y - 18.0) < 7.0 { expect role == :solid }
    if (x - 10.0).hypot(y - 75.0) < 7.0 { expect role == :solid }
    if 8.0 < (x - 95.0).hypot(y - 30.0) < 13.0 { expect role == :solid }
    if (x - 40.0).hypot(y - 30.0) < 9.0 or (x > 50.0 and y > 60.0) { expect role == :empty }
    if 25.0 < x < 40.0 and y > 50.0 { expect role == :free }
  }
}

// The total of the nodes' values, and their center.
fn resultant(mesh: Mesh, values: [F64]) -> (F64, Point) {
  var total = 0.0, x = 0.0, y = 0.0
  for node, value in values {
    total += value
    x += value * F64(node % (mesh.grid.columns + 1)) * mesh.cell_width
    y += value * F64(node / (mesh.grid.columns + 1)) * mesh.cell_height
  }

  (total, Point { x: x / total, y: y / total })
}

test "loads and screws act where the design puts them" (elements: Elements) {
  layout = Layout(busy_design(), elements)
  nodes = layout.mesh.grid.nodes()
  expect flat_forces(layout, layout.design)[..nodes].all(force => force == 0.0)
  (load, center) = resultant(layout.mesh, flat_forces(layout, layout.design)[nodes..])
  expect load.is_near(1.0, 1e-9) and center.x.is_near((10.0 * 60.0 + 5.0 * 95.0) / 15.0, 1e-9)

  (held, middle) = resultant(layout.mesh, flat_springs(layout))
  expect held.is_near(2.0 * screw_stiffness, 1e-9)
  expect flat_springs(layout).count(spring => spring > 0.0) == 2
  expect (middle.x - 5.0).abs() <= layout.mesh.cell_width / 4.0 + 1e-9
  expect (middle.y - 46.5).abs() <= layout.mesh.cell_height / 2.0 + 1e-9
}

test "a load may sit on the shelf's very tip" {
  layout = Layout(
    Design { ..small_design(), shelf_loads: [ShelfLoad { kg: 1.0, from: 120.0, to: 120.0 }] },
    300,
  )
  expect flat_forces(layout, layout.design)[layout.mesh.grid.nodes() + layout.mesh.grid.columns]
    == 1.0
}

test "the budget is the share that's kept" {
  expect Layout(small_design(), 300).budget == 120 * full
}

test "a budget or a grid that's too small is refused" {
  expect Layout(Design { ..small_design(), keep_percent: 5.0 }, 300) fails Refusal {
    reason: "keep_percent is below the 12.7% that has to be solid",
  }

  expect Layout(small_design(), 48) fails Refusal {
    reason: "cells of 15.0 mm are over twice hole_margin or shelf_strip, so raise --elements",
  }
}

test "screws that the grid can't tell apart are refused" {
  screws: List<Circle> = [
    Circle { x: 20.0, y: 27.0, diameter: 0.5 },
    Circle { x: 20.0, y: 33.0, diameter: 0.5 },
  ]
  expect Layout(Design { ..small_design(), screws }, 108) fails Refusal {
    reason: "the screws are within one cell of each other, so raise --elements",
  }
}

test "the roles are those that testing every cell gives" (elements: Elements) {
  design = busy_design()
  mesh = Mesh(design.width, design.height, elements)
  (solid, clear) = (design.solid_regions(), design.clear_regions())
  expect mesh.roles(design) == List.filled_by(mesh.grid.cells(), index => {
    cell = mesh.cell_at(index % mesh.grid.columns, index / mesh.grid.columns)
    if design.rod_loads.any(load => load.hole().region().covers(cell)) {
      Role.empty
    } else if solid.any(region => region.overlaps(cell)) {
      Role.solid
    } else if clear.any(region => region.overlaps(cell)) {
      Role.empty
    } else {
      Role.free
    }
  })
}
