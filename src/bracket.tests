import random
import ./against_plain { check_against_plain }
import ./design { Circle, Rectangle, ShelfLoad }
import ./fixtures { design_with_cases, small_design, two_rod_design, written_plainly }

test "a narrow bracket uses both of its screws, since one alone would let it turn" {
  design = Design {
    ..small_design(),
    width: 60.0,
    height: 200.0,
    keep_percent: 25.0,
    min_strut: 2.0,
    hole_margin: 8.0,
    screws: [
      Circle { x: 10.0, y: 66.0, diameter: 4.0 },
      Circle { x: 10.0, y: 150.0, diameter: 4.0 },
    ],
    shelf_loads: [ShelfLoad { kg: 10.0, from: 0.0, to: 60.0 }],
  }

  expect Bracket(design, 2000, 30).warnings() == []
}

const samples = embed "../samples/"

test "the samples come out as the plain version makes them" {
  check_against_plain(design.parse(samples[each(0..samples.size)].1), 1100, 5)
}

test "generated designs come out as the plain version makes them" {
  var rng = random.new(u64(each(0..8)))
  (width, height) = (80.0 + 100.0 * rng.float(), 80.0 + 60.0 * rng.float())
  screws: List<Circle> = [
    Circle { x: F64(12 * rng.below(2)), y: 18.0, diameter: 4.0 },
    Circle { x: 10.0 + 20.0 * rng.float(), y: height - 12.0, diameter: 5.0 },
  ]
  generated = Design {
    ..small_design(),
    width,
    height,
    screws,
    keep_percent: 25.0 + 50.0 * rng.float(),
    min_strut: 1.0 + 9.0 * rng.float(),
    shelf_loads: [ShelfLoad { kg: 10.0, from: width * rng.float(), to: width }],
    keep_clear: [:circle(Circle { x: width / 2.0, y: 40.0, diameter: 1.0 + 30.0 * rng.float() })],
  }

  check_against_plain(generated, 300 + rng.below(1400), 1 + rng.below(6))
}

test "a single case gives the cut of its loads written plainly" {
  all = design_with_cases()
  design = Design { ..all, load_cases: [all.load_cases[each(0..3)]] }
  expect optimized_shape(Layout(design, 1200), 20)
    == optimized_shape(Layout(written_plainly(design)[0], 1200), 20)
}

test "the order of the cases doesn't change the cut" {
  design = design_with_cases()
  var reordered = copy design
  reordered.load_cases.swap(0, each(1, 2))
  expect optimized_shape(Layout(reordered, 1200), 20) == optimized_shape(Layout(design, 1200), 20)
}

test "the summary says if the sag is rough" {
  sag = Sag { shelf: Drop { drop: 1.5, is_rough: true }, x: 120.0, rods: [] }
  expect Bracket { ..Bracket(small_design(), 300, 1), sags: [sag] }.summary()[2]
    == "Sag       about 1.500 mm under 10 kg, 120 mm from the wall, but it may be more"
}

test "each rod gets a line after the sag's, unless the shape is in pieces" {
  bracket = Bracket(two_rod_design([]), 300, 1)
  rods: List<Drop> = [
    Drop { drop: -0.0004, is_rough: false },
    Drop { drop: -0.0926, is_rough: true },
  ]
  sag = Sag { shelf: Drop { drop: 1.5, is_rough: false }, x: 120.0, rods }
  expect Bracket { ..bracket, sags: [sag] }.summary()[2..] == [
    "Sag       about 1.500 mm under 10 kg, 120 mm from the wall",
    "Rod       drops about 0.000 mm, at x = 95, y = 50",
    "Rod       drops about -0.093 mm, at x = 55, y = 35, but it may be more",
  ]
  expect Bracket { ..bracket, sags: [] }.summary().size == 3
}

test "each case is named before its own lines, unless the shape is in pieces" {
  bracket = Bracket(design_with_cases(), 300, 1)
  sags = [1.0, 2.0, 3.0].map(drop => Sag {
    shelf: Drop { drop, is_rough: drop == 2.0 },
    x: 20.0 * drop,
    rods: [Drop { drop: drop / 10.0, is_rough: drop == 3.0 }],
  })

  expect Bracket { ..bracket, sags }.summary()[2..] == [
    "Case      vase",
    "Sag       about 1.000 mm under 25 kg, 20 mm from the wall",
    "Rod       drops about 0.100 mm, at x = 95, y = 30",
    "Case      coats",
    "Sag       about 2.000 mm under 14 kg, 40 mm from the wall, but it may be more",
    "Rod       drops about 0.200 mm, at x = 95, y = 30",
    "Case      empty",
    "Sag       about 3.000 mm under 5 kg, 60 mm from the wall",
    "Rod       drops about 0.300 mm, at x = 95, y = 30, but it may be more",
  ]
  expect Bracket { ..bracket, sags: [] }.summary()[2..]
    == ["Sag       unknown, since the shape is in pieces"]
}

test "a solid plate with a slit beside a screw's pad is one piece, and has a sag" {
  design = Design {
    ..small_design(),
    width: 60.0,
    keep_percent: 100.0,
    hole_margin: 3.0,
    screws: [
      Circle { x: 10.0, y: 11.0, diameter: 4.0 },
      Circle { x: 55.0, y: 75.0, diameter: 4.0 },
    ],
    shelf_loads: [ShelfLoad { kg: 10.0, from: 0.0, to: 60.0 }],
    keep_clear: [:box(Rectangle { x: 15.0, y: 6.0, width: 0.2, height: 15.0 })],
  }

  bracket = Bracket(design, 300, 3)
  expect bracket.shape.pieces().size == 1
  expect bracket.sags.size == 1
}
