import ./fixtures { small_source }

test "a design is read, with defaults for what it leaves out" {
  design = parse(small_source)
  expect (design.width, design.height, design.material) == (120.0, 90.0, :plywood)
  expect (design.min_strut, design.shelf_strip, design.hole_margin) == (3.0, 6.0, 5.0)
  expect design.loadings().map(loading => loading.total_kg()) == [10.0]
  expect design.holes().size == 2
}

test "a screw at the wall has a pad and no hole" {
  design = parse(small_source.replace(`"x": 10, "y": 20`, `"x": 0, "y": 20`))
  expect design.holes() == [Circle { x: 10.0, y: 75.0, diameter: 4.0 }]
  expect design.solid_regions().has(disc(Point { x: 0.0, y: 20.0 }, 7.0))
}

fn refusal(old_text: Str, new_text: Str) -> Text {
  _ = parse(small_source.replace(old_text, new_text)) catch e { return e.reason }
  "accepted"
}

fn refusal_with(field: Str) -> Text { refusal(`"width"`, field + `, "width"`) }

test "a mistake in a field is named" {
  expect refusal(`"width": 120`, `"width": -1`) == `"width": must be from 0.1 to 100000 mm`
  expect refusal(`"kg": 10`, `"kg": 0`).contains("shelf_loads[0].kg")
  expect refusal(`"keep_percent": 40`, `"keep_percent": 101`).contains("keep_percent")
  expect refusal("plywood", "cheese").contains("material")
  expect refusal_with(`"min_struts": 2`).contains("min_struts")
}

test "a design that contradicts itself is refused" {
  expect refusal(`{"x": 10, "y": 20, "diameter": 4}, `, "").contains("two screws")
  expect refusal(`{"kg": 10, "from": 0, "to": 120}`, "") == "there are no shelf_loads or rod_loads"
  expect refusal(`"to": 120`, each(`"to": 121`, `"to": -1`))
    == "shelf_loads[0] needs 0 <= from <= to <= width"
  expect refusal_with(`"shelf_strip": 91`) == "shelf_strip is more than the height"
}

test "screws and rods need room" {
  expect refusal(`"x": 10, "y": 75`, `"x": 7, "y": 83`) == "accepted"
  for place in [`"x": 6.9, "y": 75`, `"x": 10, "y": 83.1`, `"x": 0, "y": 84`, `"x": -9, "y": 75`] {
    expect refusal(`"x": 10, "y": 75`, place) == "screws[1] needs 5 mm of the space on every side"
  }

  expect refusal(`"y": 20`, `"y": 7.5`) == "screws[0] cuts into the strip under the shelf"
  expect refusal(`"y": 75`, `"y": 28`) == "screws[1] is within 5 mm of screws[0]"
  expect refusal_with(`"rod_loads": [{"kg": 1, "x": 25, "y": 20, "diameter": 20}]`)
    == "rod_loads[0] is within 5 mm of screws[0]"
}

test "an obstacle can't cut into what has to be solid" {
  expect refusal_with(`"keep_clear": [{"shape": "circle", "x": 60, "y": 10, "diameter": 10}]`)
    == "keep_clear[0] cuts into the strip under the shelf"
  expect refusal_with(`"keep_clear": [{"shape": "box", "x": 16, "y": 70, "width": 9, "height": 9}]`)
    == "screws[1] is within 5 mm of keep_clear[0]"
}
