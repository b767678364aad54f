import random
import ./against_plain { check_against_plain }
import ./bracket { optimized_shape }
import ./design { Circle, Design, LoadCase, RodLoad, ShelfLoad }
import ./fixtures { design_with_cases, small_design, two_rod_design }
import ./plain/optimize as plain_optimize

test "a bracket for rods is shaped as though the maker had added any shortfall to the shelf" {
  load = ShelfLoad { kg: each(0.05, 0.3, 0.45, 0.6), from: 10.0, to: 40.0 }
  check_against_plain(two_rod_design(List.filled(each(0..3), load)), 900, 6)
}

test "a bracket for several cases is shaped with each one's own shortfall" {
  check_against_plain(design_with_cases(), each(600, 1700), 6)
}

// It's from 20 g to 100 kg, so any load may be far the lightest.
fn any_kg(edit rng: random.Rng) -> F64 { 0.02 * F64(5000).pow(rng.float()) }

fn any_shelf_load(edit rng: random.Rng) -> ShelfLoad {
  ShelfLoad { kg: any_kg(edit rng), from: 100.0 * rng.float(), to: 110.0 }
}

fn any_loaded_design(edit rng: random.Rng) -> Design {
  var design = two_rod_design([])
  for edit rod in design.rod_loads { rod.kg = any_kg(edit rng) }
  for _ in 0..rng.below(3) { design.shelf_loads.push(any_shelf_load(edit rng)) }
  for i in 0..rng.below(3) {
    design.load_cases.push(LoadCase {
      name: "case {i}",
      shelf_loads: List.filled(rng.below(2), any_shelf_load(edit rng)),
      rod_kg: [any_kg(edit rng), 0.0],
    })
  }

  design
}

test "light rods are shaped for as though the maker had added to their weights in each case" {
  var rng = random.new(u64(each(0..12)))
  check_against_plain(any_loaded_design(edit rng), 600, 4)
}

test "a shortfall counts even if it's too light or too heavy to be a load" {
  kg = each(0.001, 1_000_000.0)
  rods =
    List.filled_by(11, i => RodLoad { kg: 1.0, x: 30.0 + 8.0 * F64(i), y: 50.0, diameter: 2.0 })
  design = Design {
    ..small_design(),
    shelf_loads: [],
    rod_loads: rods[..if kg < 1.0 { 1 } else { 11 }],
  }

  scaled = Design { ..design, rod_loads: design.rod_loads.map(rod => RodLoad { ..rod, kg }) }
  by_hand = plain_optimize.with_added_weight(design)
  expected = Layout(by_hand, 500).loads(by_hand.loadings()[0])
  found = Layout(scaled, 500).loads(for_shaping(scaled.loadings()[0]))
  expect found.size == expected.size
  for i, load in found {
    expect load.node == expected[i].node and load.y.is_near(expected[i].y, 1e-12)
  }
}

type Grams = Int where 1 <= it <= 100_000

test "shelf loads of just a tenth are left exactly as they are" (first: Grams, second: Grams) {
  layout = Layout(
    Design {
      ..small_design(),
      shelf_loads: [first, second].map(grams => ShelfLoad {
        kg: F64(grams) / 1000.0,
        from: 10.0,
        to: 40.0,
      }),
      rod_loads: [RodLoad { kg: F64(first + second) / 100.0, x: 95.0, y: 50.0, diameter: 10.0 }],
    },
    300,
  )
  loading = layout.design.loadings()[0]
  expect layout.loads(for_shaping(loading)) == layout.loads(loading)
}

test "a rod of just a tenth of the shelf loads is left exactly as it is" (
  first: Grams,
  second: Grams,
) {
  design = Design {
    ..small_design(),
    shelf_loads: [first, second].map(grams => ShelfLoad {
      kg: F64(grams) / 100.0,
      from: 10.0,
      to: 40.0,
    }),
    rod_loads: [RodLoad { kg: F64(first + second) / 1000.0, x: 95.0, y: 50.0, diameter: 10.0 }],
  }

  loading = design.loadings()[0]
  expect for_shaping(loading) == loading
}

test "the rods' weights and the shortfall are each worked out from the loads that were given" {
  heavier = for_shaping(Loading { shelf_loads: [], rod_kg: [20.0, 0.5, 9.5] })
  expect (heavier.rod_kg, heavier.shortfall_kg) == ([20.0, 2.0, 9.5], 3.0)
  expect heavier.total_kg() == 34.5
}

test "on the default grid, the strip of a bracket for a rod alone is joined to the rest" {
  set_time_limit(120s)
  var rng = random.new(u64(each(0..8)))
  rod = RodLoad {
    kg: 7.5,
    x: 60.0 + 45.0 * rng.float(),
    y: 35.0 + 30.0 * rng.float(),
    diameter: 8.0,
  }

  design = Design {
    ..small_design(),
    keep_percent: 34.0,
    screws: [Circle { x: 0.0, y: 26.0, diameter: 4.0 }, Circle { x: 0.0, y: 78.0, diameter: 4.0 }],
    shelf_loads: [],
    rod_loads: [rod],
  }

  expect optimized_shape(Layout(design, 10_000), 60).pieces().size == 1
}
