import ./design { Circle }
import ./fixtures { polygon, small_design }
import ./geometry { Region, box }
import ./trim { without_obstacles }

fn plate_without(obstacles: [Region]) -> Shape {
  plate = polygon([(0.0, 0.0), (120.0, 0.0), (120.0, 90.0), (0.0, 90.0)])
  Shape { outlines: without_obstacles([plate], obstacles), holes: [] }
}

fn cuts_with(kerf: F64, shape: Shape) -> Cuts { Cuts(Design { ..small_design(), kerf }, shape) }

fn areas(cuts: Cuts) -> List<F64> { cuts.lines.map(line => line.area().round()) }

test "a hole keeps its center, and loses a kerf of its diameter" {
  shape = Shape { ..plate_without([]), holes: [Circle { x: 10.0, y: 20.0, diameter: 2.0625 }] }
  expect cuts_with(2.0, shape).circles
    == [RoundCut { center: Point { x: 10.0, y: 20.0 }, radius: 0.03125 }]
}

test "the order of cutting stays, even if the larger opening becomes the smaller" {
  shape = plate_without([box(10.0, 10.0, 10.0, 10.0), box(30.0, 10.0, 4.0, 30.0)])
  expect areas(cuts_with(0.0, shape)) == [-120.0, -100.0, 10800.0]
  expect areas(cuts_with(2.0, shape)) == [-56.0, -64.0, 11223.0]
}

test "a room whose door is too narrow for the cutter is cut before the outer edge" {
  shape = plate_without([box(10.0, 70.0, 10.0, 10.0), box(15.0, 80.0, 0.5, 10.0)])
  expect shape.outlines.size == 1
  expect areas(cuts_with(2.0, shape)) == [-64.0, 11223.0]
}
