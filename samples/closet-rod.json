{
  "width": 300,
  "height": 220,
  "material": "plywood",
  "thickness": 18,
  "keep_percent": 30,
  "min_strut": 5,
  "shelf_strip": 10,
  "hole_margin": 9,
  "screws": [
    {"x": 0, "y": 24, "diameter": 5},
    {"x": 0, "y": 204, "diameter": 5}
  ],
  "shelf_loads": [{"kg": 15, "from": 0, "to": 300}],
  "rod_loads": [{"kg": 20, "x": 255, "y": 75, "diameter": 26}]
}
