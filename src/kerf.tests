import random
import ./design { Circle, Rectangle }
import ./drawn { any_densities, any_design, any_elements }
import ./fixtures { polygon, small_design }
import ./geometry { Region, box }
import ./layout { Mesh }
import ./shape { smooth_shape }
import ./trim { without_obstacles }

fn plate_without(obstacles: [Region]) -> Shape {
  plate = polygon([(0.0, 0.0), (120.0, 0.0), (120.0, 90.0), (0.0, 90.0)])
  Shape { outlines: without_obstacles([plate], obstacles), holes: [] }
}

fn cuts_with(kerf: F64, shape: Shape) -> Cuts {
  Cuts(Design { ..small_design(), keep_percent: 100.0, kerf }, shape)
}

fn areas(cuts: Cuts) -> List<F64> { cuts.lines.map(line => line.area().round()) }

test "a hole keeps its center, and loses a kerf of its diameter" {
  shape = Shape { ..plate_without([]), holes: [Circle { x: 10.0, y: 20.0, diameter: 2.0625 }] }
  expect cuts_with(2.0, shape).circles
    == [RoundCut { center: Point { x: 10.0, y: 20.0 }, radius: 0.03125 }]
}

test "the order of cutting stays, even if the larger opening becomes the smaller" {
  shape = plate_without([box(10.0, 10.0, 10.0, 10.0), box(30.0, 10.0, 4.0, 30.0)])
  expect areas(cuts_with(0.0, shape)) == [-120.0, -100.0, 10800.0]
  expect areas(cuts_with(2.0, shape)) == [-56.0, -64.0, 11223.0]
}

test "a room whose door is too narrow for the cutter is cut before the outer edge" {
  shape = plate_without([box(10.0, 70.0, 10.0, 10.0), box(15.0, 80.0, 0.5, 10.0)])
  expect shape.outlines.size == 1
  expect areas(cuts_with(2.0, shape)) == [-64.0, 11223.0]
}

fn refusal(design: Design, shape: Shape) -> Text {
  _ = Cuts(design, shape) catch e { return e.reason }
  "accepted"
}

// The kerf is 2 mm, and the plate also has the opening `room`.
fn obstacle_refusal(obstacle: Obstacle, room: Region = box(1.0, 1.0, 5.0, 5.0)) -> Text {
  design = Design { ..small_design(), keep_percent: 100.0, kerf: 2.0, keep_clear: [obstacle] }
  refusal(design, plate_without(design.clear_regions() + [room]))
}

fn slot(width: F64, height: F64) -> Obstacle { :box(Rectangle { x: 50.0, y: 40.0, width, height }) }

test "a kerf is refused if it would leave an obstacle uncut" {
  too_wide = "kerf is too wide to cut out keep_clear[0]"
  expect obstacle_refusal(slot(each(0.1, 1.9, 2.0), each(0.1, 20.0, 60.0))) == too_wide
  expect obstacle_refusal(:circle(Circle { x: 50.0, y: 40.0, diameter: 1.9 })) == too_wide
  expect obstacle_refusal(slot(1.0, 20.0), room: box(45.0, 35.0, 10.0, 24.0)) == too_wide
}

test "an obstacle is no bar if it's wider than the cutter, or has room around it" {
  expect obstacle_refusal(slot(2.02, 20.0)) == "accepted"
  expect obstacle_refusal(:circle(Circle { x: 50.0, y: 40.0, diameter: 2.02 })) == "accepted"
  expect obstacle_refusal(slot(1.0, 20.0), room: box(49.4, 39.4, 2.2, 21.2)) == "accepted"
  expect obstacle_refusal(:circle(Circle { x: 121.0, y: 40.0, diameter: 1.0 })) == "accepted"
}

test "a kerf is refused if the gaps that it can't enter would put the bracket over budget" {
  (slit, pinhole) = (box(50.0, 40.0, 1.5, 36.0), box(50.0, 40.0, 0.5, 1.0))
  design = Design { ..small_design(), keep_percent: 99.5, kerf: 2.0 }
  expect refusal(design, plate_without([slit]))
    == "kerf is too wide for this bracket's gaps, and would leave more than keep_percent"
  expect refusal(Design { ..design, kerf: 1.4 }, plate_without([slit])) == "accepted"
  expect refusal(design, plate_without([pinhole, box(10.0, 10.0, 6.0, 8.92)])) == "accepted"
}

test "a ragged and crowded shape passes the check on its cuts" (seed: u64) {
  var rng = random.new(seed)
  kerf = [2.0, 1.0, 2.0 * rng.float(), 0.001][rng.below(4)]
  design = Design { ..any_design(edit rng, 6), keep_percent: 100.0, kerf }
  mesh = Mesh(design.width, design.height, any_elements(edit rng, design, 600))
  shape = smooth_shape(design, mesh, any_densities(edit rng, mesh.grid))
  cuts = Cuts(design, shape) catch Refusal(refused) {
    expect refused.reason.contains("keep_clear")
    expect design.keep_clear.any(obstacle => least_width(obstacle) < kerf + 0.01)
    return
  }

  expect cuts.lines.sum(line => line.area()) > shape.area()
}
