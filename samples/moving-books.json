{
  "width": 220,
  "height": 170,
  "material": "plywood",
  "thickness": 12,
  "keep_percent": 26,
  "max_sag": 0.5,
  "screws": [
    {"x": 12, "y": 18, "diameter": 4.5},
    {"x": 12, "y": 156, "diameter": 4.5}
  ],
  "load_cases": [
    {"name": "in the middle", "shelf_loads": [{"kg": 25, "from": 80, "to": 100}]},
    {"name": "spread out", "shelf_loads": [{"kg": 25, "from": 0, "to": 220}]},
    {"name": "at the tip", "shelf_loads": [{"kg": 25, "from": 200, "to": 220}]}
  ]
}
