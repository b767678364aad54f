// Small designs for the tests to start from.
import ./design { Circle, Design, LoadCase, Rectangle, RodLoad, ShelfLoad, parse }
import ./geometry { Point }
import ./outline { Outline }

pub const small_source = `
  {
    "width": 120, "height": 90, "material": "plywood", "thickness": 12, "keep_percent": 40,
    "screws": [{"x": 10, "y": 20, "diameter": 4}, {"x": 10, "y": 75, "diameter": 4}],
    "shelf_loads": [{"kg": 10, "from": 0, "to": 120}]
  }
  `

pub fn small_design() -> Design { parse(small_source) }

// It has one of everything: both kinds of screw, of load and of obstacle.
pub fn busy_design() -> Design {
  Design {
    ..small_design(),
    keep_percent: 50.0,
    screws: [Circle { x: 0.0, y: 18.0, diameter: 4.0 }, Circle { x: 10.0, y: 75.0, diameter: 4.0 }],
    rod_loads: [RodLoad { kg: 5.0, x: 95.0, y: 30.0, diameter: 16.0 }],
    keep_clear: [
      :circle(Circle { x: 40.0, y: 30.0, diameter: 18.0 }),
      :box(Rectangle { x: 50.0, y: 60.0, width: 80.0, height: 40.0 }),
    ],
  }
}

// The rods weigh 10 kg in all.
pub fn two_rod_design(shelf_loads: [ShelfLoad]) -> Design {
  Design {
    ..small_design(),
    shelf_loads,
    rod_loads: [
      RodLoad { kg: 7.0, x: 95.0, y: 50.0, diameter: 10.0 },
      RodLoad { kg: 3.0, x: 55.0, y: 35.0, diameter: 6.0 },
    ],
  }
}

// It has no shelf loads of its own, so two of its cases have a shortfall.
pub fn design_with_cases() -> Design {
  Design {
    ..busy_design(),
    shelf_loads: [],
    load_cases: [
      LoadCase { name: "vase", shelf_loads: [ShelfLoad { kg: 20.0, from: 55.0, to: 65.0 }] },
      LoadCase { name: "coats", rod_kg: [9.0] },
      LoadCase { name: "empty" },
    ],
  }
}

// A design for each case, with that case's loads written as its own.
pub fn written_plainly(design: Design) -> List<Design> {
  if design.load_cases.is_empty() { return [design] }
  design.load_cases.map(case => {
    var plain = Design { ..design, load_cases: [] }
    plain.shelf_loads.extend(case.shelf_loads)
    if case.rod_kg is some(weights) {
      for i, kg in weights { plain.rod_loads[i].kg += kg }
    }

    plain
  })
}

// How many times the outlines wind around a point, which is 1 in the material and 0 outside it.
pub fn winding(outlines: [Outline], point: Point) -> Int {
  var turns = 0
  for outline in outlines {
    var from = outline.points[outline.points.size - 1]
    for to in outline.points {
      if (from.y <= point.y) != (to.y <= point.y) {
        x = from.x + (point.y - from.y) / (to.y - from.y) * (to.x - from.x)
        if x > point.x {
          turns += if to.y > from.y { 1 } else { -1 }
        }
      }

      from = to
    }
  }

  turns
}

pub fn polygon(corners: [(F64, F64)]) -> Outline {
  Outline { points: corners.map(((x, y)) => Point { x, y }) }
}
