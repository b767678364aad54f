import ./design { Design, ShelfLoad }
import ./fixtures { polygon, small_design }
import ./textbook { are_near }

test "coverage is each cell's share inside the outlines" {
  triangle = polygon([(0.0, 0.0), (6.0, 0.0), (0.0, 6.0)])
  opening = polygon([(0.5, 0.5), (0.5, 1.5), (1.5, 1.5), (1.5, 0.5)])
  expect are_near(
    coverage(Mesh(6.0, 6.0, 9), [triangle, opening]),
    [0.75, 1.0, 0.5, 1.0, 0.5, 0.0, 0.5, 0.0, 0.0],
    1e-12,
  )
}

// A block that's screwed to the wall, with 2 kg at the tip of an arm 160 mm long.
fn arm_sag(depth: F64) -> Sag? {
  design = Design {
    ..small_design(),
    width: 200.0,
    height: 60.0,
    screws: [
      Circle { x: 30.0, y: 15.0, diameter: 4.0 },
      Circle { x: 10.0, y: 50.0, diameter: 4.0 },
    ],
    shelf_loads: [ShelfLoad { kg: 2.0, from: 200.0, to: 200.0 }],
  }

  arm = polygon([
    (0.0, 0.0),
    (200.0, 0.0),
    (200.0, depth),
    (40.0, depth),
    (40.0, 60.0),
    (0.0, 60.0),
  ])
  estimate_sag(Layout(design, 12_000), Shape { outlines: [arm], holes: design.holes() })
}

test "an arm sags as beam theory says, and a little more for its root" {
  depth = each(7.0, 8.5, 10.0)
  sag = arm_sag(depth) else panic("it's one piece")
  inertia = 12.0 * depth.powi(3) / 12.0
  theory = 2.0 * 9.81 * F64(160).powi(3) / (3.0 * 7000.0 * inertia)
  expect sag.x == 200.0
  expect theory < sag.drop < 1.15 * theory
}

// Most of a solid plate's sag is its give around the screws.
test "a shape sags about as much on the default grid as on a far finer one" {
  design = small_design()
  plate = polygon([(0.0, 0.0), (120.0, 0.0), (120.0, 90.0), (0.0, 90.0)])
  shape = Shape { outlines: [plate], holes: design.holes() }
  coarse = estimate_sag(Layout(design, 10_000), shape) else panic("it's one piece")
  fine = estimate_sag(Layout(design, 90_000), shape) else panic("it's one piece")
  expect 0.96 < coarse.drop / fine.drop < 1.04
}

test "a shape in pieces has no sag" {
  design = small_design()
  top = polygon([(0.0, 0.0), (120.0, 0.0), (0.0, 40.0)])
  bottom = polygon([(0.0, 50.0), (120.0, 90.0), (0.0, 90.0)])
  expect estimate_sag(Layout(design, 300), Shape { outlines: [top, bottom], holes: [] }) is none
}
