import ./fixtures { small_source }

test "a design is read, with defaults for what it leaves out" {
  design = parse(small_source)
  expect (design.width, design.height, design.material) == (120.0, 90.0, :plywood)
  expect (design.min_strut, design.shelf_strip, design.hole_margin) == (3.0, 6.0, 5.0)
  expect design.loadings().map(loading => loading.total_kg()) == [10.0]
  expect design.holes().size == 2
}

test "a screw at the wall has a pad and no hole" {
  design = parse(small_source.replace(`"x": 10, "y": 20`, `"x": 0, "y": 20`))
  expect design.holes() == [Circle { x: 10.0, y: 75.0, diameter: 4.0 }]
  expect design.solid_regions().has(disc(Point { x: 0.0, y: 20.0 }, 7.0))
}

fn refusal(old_text: Str, new_text: Str) -> Text {
  _ = parse(small_source.replace(old_text, new_text)) catch e { return e.reason }
  "accepted"
}

fn refusal_with(field: Str) -> Text { refusal(`"width"`, field + `, "width"`) }

test "a mistake in a field is named" {
  expect refusal(`"width": 120`, `"width": -1`) == `"width": must be from 0.1 to 100000 mm`
  expect refusal(`"kg": 10`, `"kg": 0`).contains("shelf_loads[0].kg")
  expect refusal(`"keep_percent": 40`, `"keep_percent": 101`).contains("keep_percent")
  expect refusal_with(each(`"max_sag": 0.0009`, `"max_sag": 100001`))
    == `"max_sag": must be from 0.001 to 100000 mm`
  expect refusal("plywood", "cheese").contains("material")
  expect refusal_with(`"min_struts": 2`).contains("min_struts")
}

test "a design that contradicts itself is refused" {
  expect refusal(`{"x": 10, "y": 20, "diameter": 4}, `, "").contains("two screws")
  expect refusal(`{"kg": 10, "from": 0, "to": 120}`, "") == "there are no shelf_loads or rod_loads"
  expect refusal(`"to": 120`, each(`"to": 121`, `"to": -1`))
    == "shelf_loads[0] needs 0 <= from <= to <= width"
  expect refusal_with(`"shelf_strip": 91`) == "shelf_strip is more than the height"
}

test "a kerf is from 0 to 2 mm, and is 0 if it's left out" {
  expect parse(small_source).kerf == 0.0
  expect refusal_with(each(`"kerf": 0`, `"kerf": 1e-9`, `"kerf": 2`)) == "accepted"
  expect refusal_with(each(`"kerf": -0.1`, `"kerf": 2.01`)) == `"kerf": must be from 0 to 2 mm`
  expect refusal_with(each(`"kerf": "wide"`, `"kerf": null`, `"kerf": 1e999`)).contains("kerf")
}

fn refusal_with_screw(screw: Str) -> Text {
  refusal(`{"x": 10, "y": 75, "diameter": 4}],`, screw + `], "kerf": 2,`)
}

test "a kerf has to be narrower than every hole" {
  expect refusal_with_screw(`{"x": 10, "y": 75, "diameter": 2.002}`) == "accepted"
  expect refusal_with_screw(`{"x": 0, "y": 75, "diameter": 1}`) == "accepted"
  expect refusal_with_screw(`{"x": 10, "y": 75, "diameter": ` + each("2.0009", "2", "1") + "}")
    == "kerf is too wide to cut the hole for screws[1]"
  expect refusal_with(`"kerf": 1, "rod_loads": [{"kg": 1, "x": 60, "y": 40, "diameter": 1}]`)
    == "kerf is too wide to cut the hole for rod_loads[0]"
}

test "screws and rods need room" {
  expect refusal(`"x": 10, "y": 75`, `"x": 7, "y": 83`) == "accepted"
  for place in [`"x": 6.9, "y": 75`, `"x": 10, "y": 83.1`, `"x": 0, "y": 84`, `"x": -9, "y": 75`] {
    expect refusal(`"x": 10, "y": 75`, place) == "screws[1] needs 5 mm of the space on every side"
  }

  expect refusal(`"y": 20`, `"y": 7.5`) == "screws[0] cuts into the strip under the shelf"
  expect refusal(`"y": 75`, `"y": 28`) == "screws[1] is within 5 mm of screws[0]"
  expect refusal_with(`"rod_loads": [{"kg": 1, "x": 25, "y": 20, "diameter": 20}]`)
    == "rod_loads[0] is within 5 mm of screws[0]"
}

test "an obstacle can't cut into what has to be solid" {
  expect refusal_with(`"keep_clear": [{"shape": "circle", "x": 60, "y": 10, "diameter": 10}]`)
    == "keep_clear[0] cuts into the strip under the shelf"
  expect refusal_with(`"keep_clear": [{"shape": "box", "x": 16, "y": 70, "width": 9, "height": 9}]`)
    == "screws[1] is within 5 mm of keep_clear[0]"
}

// Its own loads are 10 kg on the shelf, and 1 and 2 kg on its rods.
fn source_with_cases(cases: Str) -> Text {
  rods = `[{"kg": 1, "x": 60, "y": 40, "diameter": 8}, {"kg": 2, "x": 90, "y": 40, "diameter": 8}]`
  small_source.replace(
    `"width"`,
    `"rod_loads": ` + rods + `, "load_cases": [` + cases + `], "width"`,
  )
}

test "each case adds its loads to the design's own" {
  design = parse(source_with_cases(`
    {"name": "books", "shelf_loads": [{"kg": 25, "from": 5, "to": 50}]},
    {"name": "coats", "rod_kg": [0, 20]},
    {"name": "empty"}
    `))
  (own, books) =
    (ShelfLoad { kg: 10.0, from: 0.0, to: 120.0 }, ShelfLoad { kg: 25.0, from: 5.0, to: 50.0 })
  expect design.loadings() == [
    Loading { name: "books", shelf_loads: [own, books], rod_kg: [1.0, 2.0] },
    Loading { name: "coats", shelf_loads: [own], rod_kg: [1.0, 22.0] },
    Loading { name: "empty", shelf_loads: [own], rod_kg: [1.0, 2.0] },
  ]
}

test "an empty list of cases is the same as none" {
  expect parse(small_source.replace(`"width"`, `"load_cases": [], "width"`)) == parse(small_source)
}

fn case_refusal(second: Str) -> Text {
  _ = parse(source_with_cases(`{"name": "first"}, ` + second)) catch e { return e.reason }
  "accepted"
}

fn named(name: Str) -> Text { `{"name": "` + name + `"}` }

test "a case needs a name of its own, which can be printed on one line" {
  expect case_refusal(named(each("First", "é".repeat(40), "a ~ \u{a0}"))) == "accepted"
  expect case_refusal(named(each("", "  ", "\u{a0}\u{3000}"))) == "load_cases[1] has a blank name"
  expect case_refusal(named("a".repeat(41))) == "load_cases[1] has a name of over 40 characters"
  for control in [`\u0000`, `\n`, `\u001f`, `\u007f`, `\u009f`] {
    expect case_refusal(named("a{control}")) == "load_cases[1] has a control character in its name"
  }

  expect case_refusal(named("first")) == "load_cases[1] has the name of an earlier case"
}

test "a case's loads keep to the rules for any load" {
  expect case_refusal(`{"name": "a", "rod_kg": [0.001, 1000000]}`) == "accepted"
  for weights in ["[]", "[1]", "[1, 0, 0]"] {
    expect case_refusal(`{"name": "a", "rod_kg": ` + weights + "}")
      == "load_cases[1].rod_kg needs one weight for each of the rod_loads, which is 2 in all"
  }

  for kg in ["-1", "0.0009", "1000001"] {
    expect case_refusal(`{"name": "a", "rod_kg": [1, ` + kg + "]}")
      == `"load_cases[1].rod_kg[1]": must be 0, or from 0.001 to 1000000 kg`
  }

  expect case_refusal(`{"name": "a", "shelf_loads": [{"kg": 1, "from": 0, "to": 121}]}`)
    == "load_cases[1].shelf_loads[0] needs 0 <= from <= to <= width"
  for case in [
    `{"name": "a", "shelf_loads": [{"kg": 0, "from": 0, "to": 9}]}`,
    `{"name": "a", "rod_loads": []}`,
    `{}`,
  ] {
    expect case_refusal(case).contains("load_cases[1]")
  }
}

test "there can be eight cases" {
  others = List.filled_by(8, i => named("{i}"))
  expect case_refusal(others[..7].join(", ")) == "accepted"
  expect case_refusal(others.join(", "))
    == "load_cases[8] is one too many, since there can be 8 cases"
}

test "a design needs no loads of its own, so long as each case has some" {
  own = `"shelf_loads": [{"kg": 10, "from": 0, "to": 120}]`
  books = `"load_cases": [{"name": "books", ` + own + "}"
  expect refusal(own, books + "]") == "accepted"
  expect refusal(own, books + `, {"name": "empty", "rod_kg": []}]`)
    == "load_cases[1] leaves no weight on the bracket"
  expect refusal(own, `"load_cases": []`) == "there are no shelf_loads or rod_loads"
}
