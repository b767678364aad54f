import ./fixtures { polygon, small_design }

test "the sketch shows the shape in half blocks" {
  design = Design { ..small_design(), width: 72.0, height: 4.0 }
  steps = polygon([(0.0, 0.0), (5.0, 0.0), (5.0, 1.0), (3.0, 1.0), (3.0, 3.0), (0.0, 3.0)])
  expect sketch(design, Shape { outlines: [steps], holes: [] }) == ["███▀▀", "▀▀▀"]
}
