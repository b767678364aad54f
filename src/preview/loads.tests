import ../design { RodLoad, ShelfLoad }
import ../fixtures { small_design }

test "loads whose labels would meet are drawn in rows, with the weights that were given" {
  design = Design {
    ..small_design(),
    shelf_loads: [25.0, 24.0005].map(kg => ShelfLoad { kg, from: 50.0, to: 70.0 }),
    rod_loads: [RodLoad { kg: 0.2, x: 95.0, y: 30.0, diameter: 8.0 }],
  }

  labels = load_marks(design, 1.0).labels
  expect labels.map(label => (label.text(), label.x, label.y))
    == [("25 kg", 60.0, -4.2), ("24.0005 kg", 60.0, -7.7), ("0.2 kg", 95.0, 92.5)]
}
