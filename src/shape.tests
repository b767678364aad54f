import math { tau }
import random
import ./design { Rectangle }
import ./drawn { any_densities, any_design, any_elements }
import ./fixtures { busy_design, small_design, winding }
import ./geometry { Point }
import ./plain/shape as plain_shape
import ./plates { opening, rectangle }

type Elements = Int where 150 <= it <= 400

test "whatever the grid holds, the shape keeps to the design" (elements: Elements, seed: u64) {
  var rng = random.new(seed)
  design = busy_design()
  mesh = Mesh(120.0, 90.0, elements)
  bias = 2.0 * rng.float() - 1.0
  densities = List.filled_by(mesh.grid.cells(), _ => (bias + rng.float()).clamp(0.0, 1.0))
  shape = smooth_shape(design, mesh, densities)
  expect shape.area() <= 5400.0
  for outline in shape.outlines {
    expect outline.points.all(point => 0.0 <= point.x <= 120.0 and 0.0 <= point.y <= 90.0)
  }

  for _ in 0..200 {
    (x, y) = (120.0 * rng.float(), 90.0 * rng.float())
    turns = winding(shape.outlines, Point { x, y })
    if y < 6.0 or x.hypot(y - 18.0) < 7.0 { expect turns == 1 }
    if (x - 10.0).hypot(y - 75.0) < 7.0 or (x - 95.0).hypot(y - 30.0) < 13.0 { expect turns == 1 }
    if (x - 40.0).hypot(y - 30.0) < 9.0 or (x > 50.0 and y > 60.0) { expect turns == 0 }
  }
}

// Rule 3 may be missed by this many millimeters, which is well under the files' last digit.
const slack = 0.0002

// Points just inside the rim of a circle, and its center.
fn disc_points(circle: Circle, radius: F64) -> List<Point> {
  rim = List.filled_by(120, i => {
    angle = tau * F64(i) / 120.0
    Point {
      x: circle.x + (radius - slack) * angle.cos(),
      y: circle.y + (radius - slack) * angle.sin(),
    }
  })

  rim + [circle.center()]
}

// Points just inside the sides of a box.
fn box_points(x: F64, y: F64, width: F64, height: F64) -> List<Point> {
  var points = List<Point>()
  for i in 0..=30 {
    along = x + slack + (width - 2.0 * slack) * F64(i) / 30.0
    down = y + slack + (height - 2.0 * slack) * F64(i) / 30.0
    for side in [y + slack, y + height - slack] { points.push(Point { x: along, y: side }) }
    for side in [x + slack, x + width - slack] { points.push(Point { x: side, y: down }) }
  }

  points
}

// It goes by the design's own numbers, and uses none of the program's regions.
fn check_solid(design: Design, shape: Shape) {
  corners = shape.outlines.flat_map(outline => outline.points)
  expect corners.all(point => 0.0 <= point.x <= design.width and 0.0 <= point.y <= design.height)

  var solid = box_points(0.0, 0.0, design.width, design.shelf_strip)
  for hole in design.screws + design.rod_loads.map(load => load.hole()) {
    solid += disc_points(hole, hole.diameter / 2.0 + design.hole_margin)
  }

  expect solid.filter(point => point.x > 0.0 and winding(shape.outlines, point) != 1) == []
}

fn check_clear(design: Design, shape: Shape) {
  corners = shape.outlines.flat_map(outline => outline.points)
  for obstacle in design.keep_clear {
    clear = match obstacle {
      :circle(circle) => disc_points(circle, circle.diameter / 2.0)
      :box(sides) => box_points(sides.x, sides.y, sides.width, sides.height)
    }

    expect clear.filter(point => winding(shape.outlines, point) != 0) == []
    expect corners.filter(point => match obstacle {
      :circle(Circle { x, y, diameter }) => (point.x - x).hypot(point.y - y) < diameter / 2.0
      :box(Rectangle { x, y, width, height }) =>
        x < point.x < x + width and y < point.y < y + height
    }) == []
  }
}

fn any_shape(edit rng: random.Rng, design: Design) -> Shape {
  mesh = Mesh(design.width, design.height, any_elements(edit rng, design, 2500))
  smooth_shape(design, mesh, any_densities(edit rng, mesh.grid))
}

test "on any design and grid, the strip and the pads are whole and the obstacles are clear" (
  seed: u64,
) {
  var rng = random.new(seed)
  design = any_design(edit rng, rng.below(10))
  shape = any_shape(edit rng, design)
  check_solid(design, shape)
  check_clear(design, shape)
}

test "an obstacle may touch a pad and the strip, or be hidden between them" {
  obstacle = each(
    Rectangle { x: 17.0, y: 6.0, width: 30.0, height: 30.0 },
    Rectangle { x: 9.9, y: 6.0, width: 0.2, height: 0.4 },
  )
  screws: List<Circle> = [Circle { x: 10.0, y: 13.4, diameter: 4.0 }, small_design().screws[1]]
  design = Design { ..small_design(), screws, keep_clear: [:box(obstacle)] }
  shape = smooth_shape(design, Mesh(120.0, 90.0, 150), List.filled(154, 0.0))
  check_solid(design, shape)
  check_clear(design, shape)
}

test "a strip whose edge is right on a row of samples has its full depth" {
  shape = smooth_shape(small_design(), Mesh(120.0, 90.0, 300), List.filled(300, 0.0))
  check_solid(small_design(), shape)
}

test "a staircase of cells becomes a straight edge" {
  mesh = Mesh(120.0, 90.0, 1200)
  densities = List.filled_by(1200, i => if i % 40 + i / 40 < 40 { 1.0 } else { 0.0 })
  shape = smooth_shape(Design { ..small_design(), keep_percent: 100.0 }, mesh, densities)
  edge = shape.outlines[0].points.filter(point => 20.0 < point.y < 70.0)
  expect edge.size > 40 and edge.all(point => (point.x + point.y - 121.5).abs() < 0.1)
}

test "a full grid is the whole space less its holes, or else is trimmed to the budget" {
  mesh = Mesh(120.0, 90.0, 300)
  whole =
    smooth_shape(Design { ..small_design(), keep_percent: 100.0 }, mesh, List.filled(300, 1.0))
  expect whole.outlines.size == 1 and whole.area().is_near(10_800.0 - 8.0 * pi, 1e-9)

  fading = List.filled_by(300, i => 1.0 - F64(i / 20) / 20.0)
  expect 4300.0 < smooth_shape(small_design(), mesh, fading).area() <= 4320.0
  expect smooth_shape(Design { ..small_design(), keep_percent: 1.0 }, mesh, fading) fails Refusal {
    ..,
  }
}

test "pieces are counted, and openings aren't" {
  mesh = Mesh(120.0, 90.0, 300)
  design = Design { ..small_design(), keep_percent: 100.0 }
  expect smooth_shape(design, mesh, List.filled(300, 0.0)).pieces().size == 3

  frame = List.filled_by(300, i => if 4 < i % 20 < 15 and 4 < i / 20 < 10 { 0.0 } else { 1.0 })
  shape = smooth_shape(design, mesh, frame)
  expect shape.outlines.size == 2 and shape.pieces().size == 1
}

// Runs of full and empty cells put samples right on the level, where rounding decides.
test "the shape is the plain version's, to the last bit" (elements: Elements, seed: u64) {
  var rng = random.new(seed)
  design = if rng.below(2) == 0 { busy_design() } else { small_design() }
  mesh = Mesh(120.0, 90.0, elements)
  (bias, noise) = (2.0 * rng.float() - 1.0, F64(rng.below(2)))
  densities = List.filled_by(
    mesh.grid.cells(),
    i => (F64(i / 70 % 2) + noise * (bias + rng.float())).clamp(0.0, 1.0),
  )
  expect smooth_shape(design, mesh, densities) == plain_shape.smooth_shape(design, mesh, densities)
}

test "the shape is the plain version's on generated designs" (seed: u64) {
  var rng = random.new(seed)
  design = any_design(edit rng, 4)
  mesh = Mesh(design.width, design.height, any_elements(edit rng, design, 600))
  densities = any_densities(edit rng, mesh.grid)
  expect smooth_shape(design, mesh, densities) == plain_shape.smooth_shape(design, mesh, densities)
}

test "a round obstacle may be centered on the space's edge" {
  design = Design {
    ..small_design(),
    keep_percent: 100.0,
    screws: [Circle { x: 0.0, y: 20.0, diameter: 4.0 }, small_design().screws[1]],
    keep_clear: [:circle(Circle { x: 0.0, y: 33.0, diameter: 12.0 })],
  }

  shape = smooth_shape(design, Mesh(120.0, 90.0, 300), List.filled(300, 1.0))
  check_solid(design, shape)
  check_clear(design, shape)
}

// The slit ends well inside the plate, so it can't cut anything off.
test "no slit breaks a plate into pieces, wherever it touches a pad" {
  mesh = Mesh(120.0, 90.0, each(150, 200, 300))
  screw = Circle { x: each(59.0, 60.0, 61.0), y: 45.0, diameter: 2.0 }
  (gap, length) = (each(0.1, 0.2, 1.0), each(4.0, 16.0))
  slit = each(
    Rectangle { x: screw.x + 6.0, y: 45.0 - length / 2.0, width: gap, height: length },
    Rectangle { x: screw.x - length / 2.0, y: 51.0, width: length, height: gap },
  )
  design = Design {
    ..small_design(),
    keep_percent: 100.0,
    screws: [small_design().screws[0], screw],
    keep_clear: [:box(slit)],
  }

  expect smooth_shape(design, mesh, List.filled(mesh.grid.cells(), 1.0)).pieces().size == 1
}

test "a speck is left out with its opening, but not a larger piece or one that holds a screw" {
  design = Design { ..small_design(), min_strut: 20.0 }
  kept: List<Outline> = [rectangle(3.0, 13.0, 14.0, 14.0), rectangle(80.0, 50.0, 20.0, 20.0)]
  outlines = kept + [rectangle(40.0, 50.0, 19.0, 19.0), opening(42.0, 52.0, 1.0, 1.0)]
  expect without_specks(design, Mesh(120.0, 90.0, 300), outlines) == kept
}
