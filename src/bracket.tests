import random
import ./design { Circle, LoadCase, Rectangle, RodLoad, ShelfLoad }
import ./fixtures { design_with_cases, small_design, written_plainly }
import ./plain/optimize as plain_optimize
import ./plain/shape as plain_shape

test "a narrow bracket uses both of its screws, since one alone would let it turn" {
  design = Design {
    ..small_design(),
    width: 60.0,
    height: 200.0,
    keep_percent: 25.0,
    min_strut: 2.0,
    hole_margin: 8.0,
    screws: [
      Circle { x: 10.0, y: 66.0, diameter: 4.0 },
      Circle { x: 10.0, y: 150.0, diameter: 4.0 },
    ],
    shelf_loads: [ShelfLoad { kg: 10.0, from: 0.0, to: 60.0 }],
  }

  expect Bracket(design, 2000, 30).warnings() == []
}

// Runs the whole plain version, and compares the outlines to well under the files' last digit.
fn check_against_plain(design: Design, elements: Count, rounds: Int) {
  layout = Layout(design, elements)
  densities = plain_optimize.optimize(layout, design.min_strut, rounds).densities()
  expected = plain_shape.smooth_shape(design, layout.mesh, densities)
  found = optimized_shape(Layout(design, elements), rounds)
  expect found.outlines.map(outline => outline.points.size)
    == expected.outlines.map(outline => outline.points.size)
  for i, outline in found.outlines {
    for j, point in outline.points {
      expect point.distance_to(expected.outlines[i].points[j]) < 1e-4
    }
  }
}

const samples = embed "../samples/"

test "the samples come out as the plain version makes them" {
  check_against_plain(design.parse(samples[each(0..samples.size)].1), 1100, 5)
}

test "so do generated designs" {
  var rng = random.new(u64(each(0..8)))
  (width, height) = (80.0 + 100.0 * rng.float(), 80.0 + 60.0 * rng.float())
  screws: List<Circle> = [
    Circle { x: F64(12 * rng.below(2)), y: 18.0, diameter: 4.0 },
    Circle { x: 10.0 + 20.0 * rng.float(), y: height - 12.0, diameter: 5.0 },
  ]
  generated = Design {
    ..small_design(),
    width,
    height,
    screws,
    keep_percent: 25.0 + 50.0 * rng.float(),
    min_strut: 1.0 + 9.0 * rng.float(),
    shelf_loads: [ShelfLoad { kg: 10.0, from: width * rng.float(), to: width }],
    keep_clear: [:circle(Circle { x: width / 2.0, y: 40.0, diameter: 1.0 + 30.0 * rng.float() })],
  }

  check_against_plain(generated, 300 + rng.below(1400), 1 + rng.below(6))
}

// The rods weigh 10 kg in all.
fn two_rod_design(shelf_loads: [ShelfLoad]) -> Design {
  Design {
    ..small_design(),
    shelf_loads,
    rod_loads: [
      RodLoad { kg: 7.0, x: 95.0, y: 50.0, diameter: 10.0 },
      RodLoad { kg: 3.0, x: 55.0, y: 35.0, diameter: 6.0 },
    ],
  }
}

test "so does a bracket for rods, as though the maker had added any shortfall to the shelf" {
  load = ShelfLoad { kg: each(0.05, 0.3, 0.45, 0.6), from: 10.0, to: 40.0 }
  check_against_plain(two_rod_design(List.filled(each(0..3), load)), 900, 6)
}

test "so does a bracket for several cases, each with its own shortfall" {
  check_against_plain(design_with_cases(), each(600, 1700), 6)
}

// It's from 20 g to 100 kg, so any load may be far the lightest.
fn any_kg(edit rng: random.Rng) -> F64 { 0.02 * F64(5000).pow(rng.float()) }

fn any_shelf_load(edit rng: random.Rng) -> ShelfLoad {
  ShelfLoad { kg: any_kg(edit rng), from: 100.0 * rng.float(), to: 110.0 }
}

fn any_loaded_design(edit rng: random.Rng) -> Design {
  var design = two_rod_design([])
  for edit rod in design.rod_loads { rod.kg = any_kg(edit rng) }
  for _ in 0..rng.below(3) { design.shelf_loads.push(any_shelf_load(edit rng)) }
  for i in 0..rng.below(3) {
    design.load_cases.push(LoadCase {
      name: "case {i}",
      shelf_loads: List.filled(rng.below(2), any_shelf_load(edit rng)),
      rod_kg: [any_kg(edit rng), 0.0],
    })
  }

  design
}

test "so does one with light rods, as though the maker had added to their weights in each case" {
  var rng = random.new(u64(each(0..12)))
  check_against_plain(any_loaded_design(edit rng), 600, 4)
}

test "a single case gives the cut of its loads written plainly" {
  all = design_with_cases()
  design = Design { ..all, load_cases: [all.load_cases[each(0..3)]] }
  expect optimized_shape(Layout(design, 1200), 20)
    == optimized_shape(Layout(written_plainly(design)[0], 1200), 20)
}

test "the order of the cases doesn't change the cut" {
  design = design_with_cases()
  var reordered = copy design
  reordered.load_cases.swap(0, each(1, 2))
  expect optimized_shape(Layout(reordered, 1200), 20) == optimized_shape(Layout(design, 1200), 20)
}

test "a shortfall counts even if it's too light or too heavy to be a load" {
  kg = each(0.001, 1_000_000.0)
  rods =
    List.filled_by(11, i => RodLoad { kg: 1.0, x: 30.0 + 8.0 * F64(i), y: 50.0, diameter: 2.0 })
  design = Design {
    ..small_design(),
    shelf_loads: [],
    rod_loads: rods[..if kg < 1.0 { 1 } else { 11 }],
  }

  scaled = Design { ..design, rod_loads: design.rod_loads.map(rod => RodLoad { ..rod, kg }) }
  by_hand = plain_optimize.with_added_weight(design)
  expected = Layout(by_hand, 500).loads(by_hand.loadings()[0])
  found = Layout(scaled, 500).shaping_loads(scaled.loadings()[0])
  expect found.size == expected.size
  for i, load in found {
    expect load.node == expected[i].node and load.y.is_near(expected[i].y, 1e-12)
  }
}

type Grams = Int where 1 <= it <= 100_000

test "shelf loads of just a tenth are left exactly as they are" (first: Grams, second: Grams) {
  layout = Layout(
    Design {
      ..small_design(),
      shelf_loads: [first, second].map(grams => ShelfLoad {
        kg: F64(grams) / 1000.0,
        from: 10.0,
        to: 40.0,
      }),
      rod_loads: [RodLoad { kg: F64(first + second) / 100.0, x: 95.0, y: 50.0, diameter: 10.0 }],
    },
    300,
  )
  loading = layout.design.loadings()[0]
  expect layout.shaping_loads(loading) == layout.loads(loading)
}

test "so is a rod of just a tenth of the shelf loads" (first: Grams, second: Grams) {
  design = Design {
    ..small_design(),
    shelf_loads: [first, second].map(grams => ShelfLoad {
      kg: F64(grams) / 100.0,
      from: 10.0,
      to: 40.0,
    }),
    rod_loads: [RodLoad { kg: F64(first + second) / 1000.0, x: 95.0, y: 50.0, diameter: 10.0 }],
  }

  loading = design.loadings()[0]
  expect loading.shaping_rod_kg() == loading.rod_kg and loading.shaping_kg() == loading.total_kg()
}

test "the rods' weights and the shortfall are each worked out from the loads that were given" {
  loading = Loading { shelf_loads: [], rod_kg: [20.0, 0.5, 9.5] }
  expect (loading.shaping_rod_kg(), loading.shortfall_kg()) == ([20.0, 2.0, 9.5], 3.0)
  expect loading.shaping_kg() == 34.5
}

test "on the default grid, the strip of a bracket for a rod alone is joined to the rest" {
  set_time_limit(120s)
  var rng = random.new(u64(each(0..8)))
  rod = RodLoad {
    kg: 7.5,
    x: 60.0 + 45.0 * rng.float(),
    y: 35.0 + 30.0 * rng.float(),
    diameter: 8.0,
  }

  design = Design {
    ..small_design(),
    keep_percent: 34.0,
    screws: [Circle { x: 0.0, y: 26.0, diameter: 4.0 }, Circle { x: 0.0, y: 78.0, diameter: 4.0 }],
    shelf_loads: [],
    rod_loads: [rod],
  }

  expect optimized_shape(Layout(design, 10_000), 60).pieces().size == 1
}

test "the summary says if the sag is rough" {
  sag = Sag { shelf: Drop { drop: 1.5, is_rough: true }, x: 120.0, rods: [] }
  expect Bracket { ..Bracket(small_design(), 300, 1), sags: [sag] }.summary()[2]
    == "Sag       about 1.500 mm under 10 kg, 120 mm from the wall, but it may be more"
}

test "each rod gets a line after the sag's, unless the shape is in pieces" {
  bracket = Bracket(two_rod_design([]), 300, 1)
  rods: List<Drop> = [
    Drop { drop: -0.0004, is_rough: false },
    Drop { drop: -0.0926, is_rough: true },
  ]
  sag = Sag { shelf: Drop { drop: 1.5, is_rough: false }, x: 120.0, rods }
  expect Bracket { ..bracket, sags: [sag] }.summary()[2..] == [
    "Sag       about 1.500 mm under 10 kg, 120 mm from the wall",
    "Rod       drops about 0.000 mm, at x = 95, y = 50",
    "Rod       drops about -0.093 mm, at x = 55, y = 35, but it may be more",
  ]
  expect Bracket { ..bracket, sags: [] }.summary().size == 3
}

test "each case is named before its own lines, unless the shape is in pieces" {
  bracket = Bracket(design_with_cases(), 300, 1)
  sags = [1.0, 2.0, 3.0].map(drop => Sag {
    shelf: Drop { drop, is_rough: drop == 2.0 },
    x: 20.0 * drop,
    rods: [Drop { drop: drop / 10.0, is_rough: drop == 3.0 }],
  })

  expect Bracket { ..bracket, sags }.summary()[2..] == [
    "Case      vase",
    "Sag       about 1.000 mm under 25 kg, 20 mm from the wall",
    "Rod       drops about 0.100 mm, at x = 95, y = 30",
    "Case      coats",
    "Sag       about 2.000 mm under 14 kg, 40 mm from the wall, but it may be more",
    "Rod       drops about 0.200 mm, at x = 95, y = 30",
    "Case      empty",
    "Sag       about 3.000 mm under 5 kg, 60 mm from the wall",
    "Rod       drops about 0.300 mm, at x = 95, y = 30, but it may be more",
  ]
  expect Bracket { ..bracket, sags: [] }.summary()[2..]
    == ["Sag       unknown, since the shape is in pieces"]
}

test "a solid plate with a slit beside a screw's pad is one piece, and has a sag" {
  design = Design {
    ..small_design(),
    width: 60.0,
    keep_percent: 100.0,
    hole_margin: 3.0,
    screws: [
      Circle { x: 10.0, y: 11.0, diameter: 4.0 },
      Circle { x: 55.0, y: 75.0, diameter: 4.0 },
    ],
    shelf_loads: [ShelfLoad { kg: 10.0, from: 0.0, to: 60.0 }],
    keep_clear: [:box(Rectangle { x: 15.0, y: 6.0, width: 0.2, height: 15.0 })],
  }

  bracket = Bracket(design, 300, 3)
  expect bracket.shape.pieces().size == 1
  expect bracket.sags.size == 1
}
