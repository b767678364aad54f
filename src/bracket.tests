import ./design { Circle, ShelfLoad }
import ./fixtures { small_design }

test "a narrow bracket uses both of its screws, since one alone would let it turn" {
  design = Design {
    ..small_design(),
    width: 60.0,
    height: 200.0,
    keep_percent: 25.0,
    min_strut: 2.0,
    hole_margin: 8.0,
    screws: [
      Circle { x: 10.0, y: 66.0, diameter: 4.0 },
      Circle { x: 10.0, y: 150.0, diameter: 4.0 },
    ],
    shelf_loads: [ShelfLoad { kg: 10.0, from: 0.0, to: 60.0 }],
  }

  expect Bracket(design, 2000, 30).warnings() == []
}
