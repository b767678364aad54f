{
  "width": 260,
  "height": 150,
  "material": "aluminum",
  "thickness": 4,
  "keep_percent": 27,
  "screws": [
    {"x": 10, "y": 15, "diameter": 5},
    {"x": 10, "y": 138, "diameter": 5}
  ],
  "shelf_loads": [
    {"kg": 12, "from": 0, "to": 260},
    {"kg": 8, "from": 200, "to": 250}
  ],
  "keep_clear": [
    {"shape": "circle", "x": 45, "y": 72, "diameter": 56},
    {"shape": "box", "x": 150, "y": 90, "width": 110, "height": 60}
  ]
}
