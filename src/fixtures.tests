// A small design for the tests to start from.

pub const small_source = `
  {
    "width": 120, "height": 90, "material": "plywood", "thickness": 12, "keep_percent": 40,
    "screws": [{"x": 10, "y": 20, "diameter": 4}, {"x": 10, "y": 75, "diameter": 4}],
    "shelf_loads": [{"kg": 10, "from": 0, "to": 120}]
  }
  `
