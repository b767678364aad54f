import random
import ./bracket { Bracket }
import ./design { Circle, Rectangle, ShelfLoad }
import ./fine_model { FineDrops, fine_drops }
import ./fixtures { busy_design, design_with_cases, polygon, small_design, written_plainly }
import ./geometry { Point }
import ./layout { Mesh }
import ./outline { Outline, Segment }
import ./plates { opening, plate_for, rectangle }
import ./shape { smooth_shape }

// These designs are each loaded in one way.
fn estimate_sag(layout: Layout, shape: Shape, max_cells: Count = 1 << 20) -> Sag? {
  estimate_sags(layout, shape, max_cells).first()
}

fn arm_design() -> Design {
  Design {
    ..small_design(),
    width: 200.0,
    height: 60.0,
    shelf_strip: 2.0,
    screws: [
      Circle { x: 30.0, y: 15.0, diameter: 4.0 },
      Circle { x: 10.0, y: 50.0, diameter: 4.0 },
    ],
    shelf_loads: [],
  }
}

// A block that's screwed to the wall, with 2 kg at the tip of an arm 160 mm long.
fn arm_sag(depth: F64) -> Sag? {
  design = Design { ..arm_design(), shelf_loads: [ShelfLoad { kg: 2.0, from: 200.0, to: 200.0 }] }
  arm = polygon([
    (0.0, 0.0),
    (200.0, 0.0),
    (200.0, depth),
    (40.0, depth),
    (40.0, 60.0),
    (0.0, 60.0),
  ])
  estimate_sag(Layout(design, 12_000), Shape { outlines: [arm], holes: design.holes() })
}

test "an arm sags as beam theory says, and a little more for its root" {
  depth = each(7.0, 8.5, 10.0)
  sag = arm_sag(depth) else panic("it's one piece")
  inertia = 12.0 * depth.powi(3) / 12.0
  theory = 2.0 * 9.81 * F64(160).powi(3) / (3.0 * 7000.0 * inertia)
  expect sag.x == 200.0
  expect theory < sag.shelf.drop < 1.15 * theory
}

// The same block, with an arm that may have a lug for a rod at its end.
fn check_thin_arm(
  design: Design,
  depth: F64,
  elements: Int,
  modulus: F64,
  moment_at: fn(F64) -> F64,
) {
  var corners: List<(F64, F64)> = [(0.0, 0.0), (200.0, 0.0)]
  end = if design.rod_loads.is_empty() { 200.0 } else { 184.0 }
  corners += if end == 200.0 { [] } else { [(200.0, 22.0), (end, 22.0)] }
  corners += [(end, depth), (40.0, depth), (40.0, 60.0), (0.0, 60.0)]
  shape = Shape { outlines: [polygon(corners)], holes: design.holes() }
  sag = estimate_sag(Layout(design, elements), shape) else panic("it's one piece")

  // Each slice of the arm bends by its moment. The root gives as 0.7 depths more of it would.
  root = 40.0 - 0.7 * depth
  stiffness = modulus * design.thickness * depth.powi(3) / 12.0
  var theory = 0.0
  for i in 0..1000 {
    x = root + (end - root) * (F64(i) + 0.5) / 1000.0
    theory += 9.81 * moment_at(x) / stiffness * (200.0 - x) * (end - root) / 1000.0
  }

  expect sag.x.is_near(200.0, 1e-9) and not sag.shelf.is_rough
  expect 0.9 < sag.shelf.drop / theory < 1.05
}

// The cells are 4 mm, so these arms are from half a cell to three cells deep.
test "a thin arm under a spread load sags as beam theory says" {
  set_time_limit(120s)
  design = Design { ..arm_design(), shelf_loads: [ShelfLoad { kg: 2.0, from: 0.0, to: 200.0 }] }
  check_thin_arm(
    design,
    each(2.0, 4.0, 5.0, 7.0, 12.0),
    750,
    7000.0,
    x => 0.01 * (200.0 - x).powi(2) / 2.0,
  )
}

test "a steel arm with a rod at its end and a load on part of it sags as beam theory says" {
  set_time_limit(120s)
  design = Design {
    ..arm_design(),
    material: :steel,
    thickness: 3.0,
    shelf_loads: [ShelfLoad { kg: 6.0, from: 60.0, to: 120.0 }],
    rod_loads: [RodLoad { kg: 2.0, x: 192.0, y: 14.0, diameter: 6.0 }],
  }

  check_thin_arm(design, each(4.5, 9.0), 750, 200_000.0, x => {
    start = x.clamp(60.0, 120.0)
    2.0 * (192.0 - x) + 0.1 * (120.0 - start) * ((start + 120.0) / 2.0 - x)
  })
}

// The arm runs the length of a slab, which stops short of it. The tip may have a spur that hangs
// beside the slab's end.
test "an arm gets no help from the empty space around it" {
  set_time_limit(480s)
  var rng = random.new(u64(each(0..6)))
  (depth, gap) = (1.5 + 1.5 * rng.float(), 3.0 + 6.0 * rng.float())
  spur = if rng.below(2) == 0 { depth + 1.0 } else { 40.0 }
  design = Design {
    ..arm_design(),
    height: 40.0,
    shelf_strip: depth,
    screws: [
      Circle { x: 30.0, y: 10.0, diameter: 4.0 },
      Circle { x: 10.0, y: 30.0, diameter: 4.0 },
    ],
    shelf_loads: [ShelfLoad { kg: 2.0, from: 200.0, to: 200.0 }],
  }

  arm = polygon([
    (0.0, 0.0),
    (200.0, 0.0),
    (200.0, spur),
    (196.0, spur),
    (196.0, depth),
    (40.0, depth),
    (40.0, depth + gap),
    (196.0 - gap, depth + gap),
    (196.0 - gap, 40.0),
    (0.0, 40.0),
  ])
  shape = Shape { outlines: [arm], holes: design.holes() }
  sag = estimate_sag(Layout(design, 2000), shape) else panic("it's one piece")
  theory = 2.0 * 9.81 * (160.0 + 0.7 * depth).powi(3) / (3.0 * 7000.0 * depth.powi(3))
  expect 0.9 < sag.shelf.drop / theory < 1.05
  expect not sag.shelf.is_rough
}

test "a sag is marked as rough if the grid can't be made fine enough" {
  design = Design { ..arm_design(), shelf_loads: [ShelfLoad { kg: 2.0, from: 0.0, to: 200.0 }] }
  arm = polygon([(0.0, 0.0), (200.0, 0.0), (200.0, 2.0), (40.0, 2.0), (40.0, 60.0), (0.0, 60.0)])
  sag = estimate_sag(Layout(design, 750), Shape { outlines: [arm], holes: design.holes() }, 3000)
  expect sag?.shelf.is_rough == true
}

// Most of a solid plate's sag is its give around the screws.
test "a shape sags about as much on the default grid as on a far finer one" {
  design = small_design()
  shape = plate_for(design)
  coarse = estimate_sag(Layout(design, 10_000), shape) else panic("it's one piece")
  fine = estimate_sag(Layout(design, 90_000), shape) else panic("it's one piece")
  expect 0.96 < coarse.shelf.drop / fine.shelf.drop < 1.04
}

test "a shape in pieces has no sag" {
  design = small_design()
  top = polygon([(0.0, 0.0), (120.0, 0.0), (0.0, 40.0)])
  bottom = polygon([(0.0, 50.0), (120.0, 90.0), (0.0, 90.0)])
  expect estimate_sag(Layout(design, 300), Shape { outlines: [top, bottom], holes: [] }) is none
}

fn check_drops(found: Sag?, expected: FineDrops) {
  sag = found else panic("it's one piece")
  expect not sag.shelf.is_rough
  expect 0.9 < sag.shelf.drop / expected.shelf < 1.1
  expect sag.rods.size == expected.rods.size
  for i, rod in sag.rods {
    expect not rod.is_rough
    expect rod.drop.is_near(expected.rods[i], 0.1 * max(expected.rods[i].abs(), expected.shelf))
  }
}

fn check_against_fine_model(design: Design, elements: Int) {
  bracket = Bracket(design, elements, 20)
  check_drops(bracket.sags.first(), fine_drops(design, bracket.shape, 0.5))
}

test "a finished bracket sags as a far finer model says, under a spread load or a rod" {
  set_time_limit(120s)
  design = each(small_design(), busy_design(), Design { ..busy_design(), shelf_loads: [] })
  check_against_fine_model(design, 1200)
}

// The rods are shaped for as 0.5 kg each, which would more than double the drops.
test "a bracket with many light rods sags as a far finer model says, with no weight for shaping" {
  set_time_limit(120s)
  rods =
    List.filled_by(5, i => RodLoad { kg: 0.01, x: 50.0 + 15.0 * F64(i), y: 25.0, diameter: 6.0 })
  shelf_loads: List<ShelfLoad> = [ShelfLoad { kg: 5.0, from: 0.0, to: 50.0 }]
  check_against_fine_model(Design { ..small_design(), shelf_loads, rod_loads: rods }, 1200)
}

test "each case sags as a far finer model says, and just as its loads would if written plainly" {
  set_time_limit(120s)
  bracket = Bracket(design_with_cases(), 1200, 20)
  expect bracket.sags.size == 3
  for i, alone in written_plainly(bracket.design) {
    expect bracket.sags[i] == estimate_sag(Layout(alone, 1200), bracket.shape)
    check_drops(bracket.sags[i], fine_drops(alone, bracket.shape, 0.5))
  }
}

// The cells are 3 mm, and so is the strip.
test "a strip one cell deep that bridges or overhangs an obstacle sags as a far finer model says" {
  set_time_limit(120s)
  obstacle = each(
    Rectangle { x: 40.0, y: 3.0, width: 45.0, height: 12.0 },
    Rectangle { x: 95.0, y: 3.0, width: 25.0, height: 87.0 },
  )
  check_against_fine_model(
    Design { ..small_design(), shelf_strip: 3.0, keep_clear: [:box(obstacle)] },
    1200,
  )
}

// On this grid the span seems to sag less than the tip, and takes little of the loads' work.
test "a thin span is found to be the lowest point, though a coarse grid hides it" {
  set_time_limit(120s)
  design = Design {
    ..small_design(),
    width: 320.0,
    height: 280.0,
    shelf_strip: 2.0,
    screws: [
      Circle { x: 10.0, y: 20.0, diameter: 4.0 },
      Circle { x: 10.0, y: 265.0, diameter: 4.0 },
    ],
    shelf_loads: [ShelfLoad { kg: 10.0, from: 0.0, to: 320.0 }],
    keep_clear: [:box(Rectangle { x: 150.0, y: 2.0, width: 20.0, height: 30.0 })],
  }

  outlines: List<Outline> = [rectangle(0.0, 0.0, 320.0, 280.0), opening(150.0, 2.0, 20.0, 30.0)]
  shape = Shape { outlines, holes: design.holes() }
  sag = estimate_sag(Layout(design, 10_000), shape, 170_000) else panic("it's one piece")
  expect sag.x.is_near(160.0, 2.0)
}

// The cells are 3 mm, so one row of them holds both the strip's edge and the whole slot.
test "a strip that spans a narrow slot isn't held up by what's below the slot" {
  set_time_limit(120s)
  slot = Rectangle { x: 40.0, y: 5.0, width: 60.0, height: 1.0 }
  check_against_fine_model(
    Design { ..small_design(), keep_percent: 100.0, shelf_strip: 5.0, keep_clear: [:box(slot)] },
    1200,
  )
}

// Where a slot runs. The last is where two thick obstacles overlap at their corners.
type SlotPlace =
  | under_strip
  | between_strip_and_pad
  | beside_screw
  | over_screw
  | under_rod
  | through_corners

fn slotted_design(place: SlotPlace, edit rng: random.Rng) -> Design {
  (strip, gap, margin) = (3.0 + 2.0 * rng.float(), 0.6 + rng.float(), 3.0 + rng.float())
  pad = 2.0 + margin
  rod = RodLoad { kg: 5.0, x: 48.0, y: strip + gap + pad, diameter: 4.0 }
  slot = match place {
    :under_strip => Rectangle { x: 20.0, y: strip, width: 20.0, height: gap }
    :between_strip_and_pad => Rectangle { x: 35.0, y: strip, width: 25.0, height: gap }
    :beside_screw => Rectangle { x: 6.0 + pad, y: 22.0, width: gap, height: 18.0 }
    :over_screw => Rectangle { x: 0.0, y: 33.0 - pad - gap, width: 45.0, height: gap }
    :under_rod => Rectangle { x: 15.0, y: rod.y + pad, width: 45.0, height: gap }
    :through_corners => Rectangle { x: 20.0, y: strip, width: 10.0 + gap, height: 12.0 + gap }
  }

  below = Rectangle { x: 30.0, y: strip + 12.0, width: 10.0, height: 30.0 }
  Design {
    ..small_design(),
    width: 60.0,
    height: 40.0,
    keep_percent: 100.0,
    shelf_strip: strip,
    hole_margin: margin,
    screws: [Circle { x: 6.0, y: 12.0, diameter: 4.0 }, Circle { x: 6.0, y: 33.0, diameter: 4.0 }],
    shelf_loads: [
      ShelfLoad { kg: 20.0, from: 0.0, to: if place is :under_strip { 40.0 } else { 60.0 } },
    ],
    rod_loads: [rod],
    keep_clear: if place is :through_corners { [:box(slot), :box(below)] } else { [:box(slot)] },
  }
}

// The cells start at 1.5 to 2 mm, and the slots are narrower.
fn check_slotted(place: SlotPlace, seed: Int, is_obstacle: Bool) {
  var rng = random.new(u64(seed))
  design = slotted_design(place, edit rng)
  shape = plate_for(design)
  known = if is_obstacle { design } else { Design { ..design, keep_clear: [] } }
  check_drops(
    estimate_sag(Layout(known, 600 + rng.below(400)), shape),
    fine_drops(design, shape, 0.25),
  )
}

test "wherever a slot runs, a plate sags as a far finer model says" {
  set_time_limit(120s)
  check_slotted(each(SlotPlace.all), each(0..4), is_obstacle: true)
}

test "a plate whose slot isn't an obstacle sags as a far finer model says" {
  set_time_limit(120s)
  check_slotted(each(SlotPlace.all), each(0..2), is_obstacle: false)
}

// Two slender struts run from the screws to a rod. Only the upper screw's pad holds the strip.
fn wishbone(edit rng: random.Rng) -> (Design, Shape) {
  (top, bottom) = (Point { x: 8.0, y: 9.0 }, Point { x: 8.0, y: 62.0 })
  apex = Point { x: 45.0 + 20.0 * rng.float(), y: 35.0 + 20.0 * rng.float() }
  design = Design {
    ..small_design(),
    width: 90.0,
    height: 70.0,
    keep_percent: 100.0,
    shelf_strip: 5.0,
    hole_margin: 4.0,
    screws: [top, bottom].map(at => Circle { x: at.x, y: at.y, diameter: 3.0 }),
    shelf_loads: [ShelfLoad { kg: 1.0, from: 0.0, to: 90.0 }],
    rod_loads: [RodLoad { kg: 40.0, x: apex.x, y: apex.y, diameter: 4.0 }],
  }

  mesh = Mesh(design.width, design.height, 6300)
  struts = [Segment { from: top, to: apex }, Segment { from: bottom, to: apex }]
  densities = List.filled_by(mesh.grid.cells(), i => {
    middle = mesh.cell(i).low.toward(mesh.cell(i).high, 0.5)
    if struts.any(strut => strut.nearest_to(middle).distance_to(middle) < 3.0) { 1.0 } else { 0.0 }
  })

  (design, smooth_shape(design, mesh, densities))
}

// The finer model has a node at each screw's center.
test "wherever the screws fall on the grid, slender struts sag as a far finer model says" {
  set_time_limit(120s)
  var rng = random.new(u64(each(0..3)))
  (design, shape) = wishbone(edit rng)
  expected = fine_drops(design, shape, 0.5)
  for _ in 0..5 {
    check_drops(estimate_sag(Layout(design, 2000 + rng.below(4000)), shape), expected)
  }
}

// An arm 2 mm deep runs under the plate, and its lug is `gap` short of it. Each has a rod.
fn low_arm(gap: F64, arm_kg: F64) -> (Design, Shape) {
  design = Design {
    ..small_design(),
    width: 60.0,
    height: 40.0,
    keep_percent: 100.0,
    hole_margin: 2.0,
    screws: [Circle { x: 6.0, y: 12.0, diameter: 4.0 }, Circle { x: 6.0, y: 33.0, diameter: 4.0 }],
    shelf_loads: [ShelfLoad { kg: 100.0, from: 0.0, to: 60.0 }],
    rod_loads: [
      RodLoad { kg: arm_kg, x: 56.0, y: 36.0, diameter: 3.0 },
      RodLoad { kg: 1.0, x: 30.0, y: 15.0, diameter: 8.0 },
    ],
  }

  ceiling = 32.0 - gap
  plate = polygon([
    (0.0, 0.0),
    (60.0, 0.0),
    (60.0, ceiling),
    (15.0, ceiling),
    (15.0, 38.0),
    (52.0, 38.0),
    (52.0, 32.0),
    (60.0, 32.0),
    (60.0, 40.0),
    (0.0, 40.0),
  ])
  (design, Shape { outlines: [plate], holes: design.holes() })
}

// The arm makes no difference to the shelf, and the lighter rod takes little of the loads' work.
test "a light rod on a thin arm drops as a far finer model says, even close under the plate" {
  set_time_limit(120s)
  (design, shape) = low_arm(each(1.0, 6.0), arm_kg: each(0.1, 0.5))
  expected = fine_drops(design, shape, 0.25)
  expect expected.rods[0] > expected.shelf
  check_drops(estimate_sag(Layout(design, 2400), shape), expected)
}

test "a rod's drop is marked as rough by itself, if the grid can't be made fine enough" {
  (design, shape) = low_arm(each(1.0, 6.0), arm_kg: 0.1)
  sag = estimate_sag(Layout(design, 2400), shape, 2400) else panic("it's one piece")
  expect not sag.shelf.is_rough and sag.rods.map(rod => rod.is_rough) == [true, false]
}

// The edge of a hole cuts slivers of every size from the cells.
test "a rod of any size, anywhere in a plate, drops as a far finer model says" {
  set_time_limit(120s)
  var rng = random.new(u64(each(0..6)))
  rod = RodLoad {
    kg: 20.0,
    x: 30.0 + 15.0 * rng.float(),
    y: 20.0 + 4.0 * rng.float(),
    diameter: 2.0 + 22.0 * rng.float(),
  }

  design = Design { ..low_arm(6.0, 1.0).0, shelf_loads: [], rod_loads: [rod] }
  shape = plate_for(design)
  expected = fine_drops(design, shape, 0.25)
  for _ in 0..5 {
    check_drops(estimate_sag(Layout(design, 1500 + rng.below(1500)), shape), expected)
  }
}

// The screws are side by side, so the shelf's load lifts what's behind them.
test "a rod that rises has a drop below 0" {
  design = Design {
    ..low_arm(6.0, 1.0).0,
    screws: [
      Circle { x: 22.0, y: 20.0, diameter: 4.0 },
      Circle { x: 38.0, y: 20.0, diameter: 4.0 },
    ],
    shelf_loads: [ShelfLoad { kg: 100.0, from: 55.0, to: 60.0 }],
    rod_loads: [RodLoad { kg: 1.0, x: 6.0, y: 20.0, diameter: 6.0 }],
  }

  shape = plate_for(design)
  expected = fine_drops(design, shape, 0.25)
  expect expected.rods[0] < -0.2 * expected.shelf
  check_drops(estimate_sag(Layout(design, 2400), shape), expected)
}
