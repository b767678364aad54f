{
  "width": 220,
  "height": 170,
  "material": "plywood",
  "thickness": 12,
  "keep_percent": 26,
  "screws": [
    {"x": 12, "y": 18, "diameter": 4.5},
    {"x": 12, "y": 156, "diameter": 4.5}
  ],
  "shelf_loads": [{"kg": 25, "from": 0, "to": 220}]
}
