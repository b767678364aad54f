import ./bracket { Verdict }
import ./design { Circle, LoadCase, RodLoad, ShelfLoad }
import ./fixtures { small_design }
import ./sag { Drop }

test "the candidates are the whole percents below keep_percent, and then itself" {
  expect candidates(0.5) == [0.5]
  expect candidates(3.0) == [1.0, 2.0, 3.0]
  expect candidates(3.5) == [1.0, 2.0, 3.0, 3.5]
  expect candidates(100.0).size == 100
}

test "a figure is judged as it's printed, and a doubted one is never within the limit" {
  (drop, is_rough, expected) =
    each((0.0164, false, true), (0.0166, false, false), (-5.0, false, true), (0.001, true, false))
  sound = Drop { drop: 0.0, is_rough: false }
  expect is_within(Sag { shelf: Drop { drop, is_rough }, x: 0.0, rods: [sound] }, 0.016) == expected
  rods: List<Drop> = [sound, Drop { drop, is_rough }]
  expect is_within(Sag { shelf: Drop { drop: 0.0, is_rough: false }, x: 0.0, rods }, 0.016)
    == expected
}

// It goes by what the maker would read.
fn reads_as_serving(bracket: Bracket, max_sag: F64) -> Bool {
  bracket.warnings().all(warning => warning is :leftover(_)) and bracket.summary().all(line => {
    (_, some(rest)) = line.cut_text(" about ") else return true
    rest.cut(' ').0.to_float() is some(drop)
      and drop <= max_sag
      and not rest.contains("may be more")
  })
}

// Checks the choice against that of a maker who tries each keep_percent, and returns it.
fn checked_choice(design: Design, max_sag: F64, elements: Count, rounds: Int) -> (F64, Verdict?) {
  found = choose_bracket(Design { ..design, max_sag }, elements, rounds)
  for keep_percent in candidates(design.keep_percent) {
    tried = Bracket(Design { ..design, keep_percent }, elements, rounds) catch _ { continue }
    if reads_as_serving(tried, max_sag) {
      expect found == Bracket { ..tried, verdict: :lightest }
      return (keep_percent, :lightest)
    }
  }

  expect found == Bracket { ..Bracket(design, elements, rounds), verdict: :none_serves }
  (design.keep_percent, :none_serves)
}

// At 24% a strut is too thin. From 25% to 27%, it sags 0.172, 0.246 and 0.140 mm.
test "the least candidate that serves is chosen, even if a larger one doesn't serve" {
  set_time_limit(120s)
  (keep_percent, max_sag, chosen) = each((27.0, 100.0, 25.0), (26.0, 0.2, 25.0), (28.0, 0.14, 27.0))
  expect checked_choice(Design { ..small_design(), keep_percent }, max_sag, 700, 8)
    == (chosen, :lightest)
}

// The first case is within either limit from 28% on.
test "every case has to be within max_sag, or else none serves" {
  set_time_limit(120s)
  design = Design {
    ..small_design(),
    keep_percent: 31.0,
    rod_loads: [RodLoad { kg: 1.0, x: 70.0, y: 25.0, diameter: 10.0 }],
    load_cases: [LoadCase { name: "empty" }, LoadCase { name: "coats", rod_kg: [60.0] }],
  }

  expect checked_choice(design, 1.0, 500, 10) == (30.0, :lightest)
  expect checked_choice(design, 0.5, 500, 10) == (31.0, :none_serves)
}

// The 51% bracket is the first to sag little enough, and has a pinhole that would put it over
// budget.
test "a candidate that the kerf can't cut doesn't serve" {
  set_time_limit(120s)
  design = Design {
    width: 60.0,
    height: 50.0,
    material: :aluminum,
    thickness: 3.0,
    keep_percent: 60.0,
    screws: [9.0, 44.0].map(y => Circle { x: 6.0, y, diameter: 4.0 }),
    shelf_loads: [ShelfLoad { kg: 200.0, from: 0.0, to: 60.0 }],
    min_strut: 1.5,
    shelf_strip: 3.0,
    hole_margin: 3.0,
  }

  (kerf, chosen) = each((0.2, 51.0), (2.0, 52.0))
  expect checked_choice(Design { ..design, kerf }, 0.103, 700, 8) == (chosen, :lightest)
}

test "the case to try first is one that isn't within the limit, and else the one that drops most" {
  sags =
    [0.3, 0.9, 0.1].map(drop => Sag { shelf: Drop { drop, is_rough: false }, x: 0.0, rods: [] })
  expect worst_fault(sags, 1.0) is none and worst_fault(sags, 0.2) == 1
  expect worst_fault(sags + [Sag { ..sags[2], shelf: Drop { drop: 0.1, is_rough: true } }], 1.0)
    == 3
  expect worst_fault(sags + [Sag { ..sags[2], rods: [Drop { drop: 2.0, is_rough: false }] }], 0.2)
    == 3
}

// The heaviest case is by the wall, and hardly sags. The lightest is within the limit from 32% on.
test "a candidate doesn't serve just because the case that's tried first is within the limit" {
  set_time_limit(120s)
  cases = [(30.0, 0.0), (4.0, 100.0), (12.0, 50.0)].map(((kg, from)) => LoadCase {
    name: "{kg} kg",
    shelf_loads: [ShelfLoad { kg, from, to: from + 20.0 }],
  })

  design = Design { ..small_design(), shelf_loads: [], load_cases: cases }
  expect checked_choice(design, 0.21, 500, 6) == (32.0, :lightest)
}
