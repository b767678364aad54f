import math { tau }
import random
import ./bracket { Bracket }
import ./design { Rectangle }
import ./drawn { any_densities, any_design, any_elements }
import ./fixtures { small_design, winding }
import ./geometry { box }
import ./layout { Mesh }
import ./plates { plate_without, rectangle }
import ./shape { smooth_shape }
import ./stiffness { Grid }
import ./struts { ThinSpot }

fn cuts_with(kerf: F64, shape: Shape) -> Cuts {
  Cuts(Design { ..small_design(), keep_percent: 100.0, kerf }, shape)
}

fn areas(cuts: Cuts) -> List<F64> { cuts.lines.map(line => line.area().round()) }

test "a hole keeps its center, and loses a kerf of its diameter" {
  shape = Shape {
    ..plate_without(120.0, 90.0, []),
    holes: [Circle { x: 10.0, y: 20.0, diameter: 2.0625 }],
  }

  expect cuts_with(2.0, shape).circles
    == [RoundCut { center: Point { x: 10.0, y: 20.0 }, radius: 0.03125 }]
}

test "the order of cutting stays, even if the larger opening becomes the smaller" {
  shape = plate_without(120.0, 90.0, [box(10.0, 10.0, 10.0, 10.0), box(30.0, 10.0, 4.0, 30.0)])
  expect areas(cuts_with(0.0, shape)) == [-120.0, -100.0, 10800.0]
  expect areas(cuts_with(2.0, shape)) == [-56.0, -64.0, 11223.0]
}

test "a room whose door is too narrow for the cutter is cut before the outer edge" {
  shape = plate_without(120.0, 90.0, [box(10.0, 70.0, 10.0, 10.0), box(15.0, 80.0, 0.5, 10.0)])
  expect shape.outlines.size == 1
  expect areas(cuts_with(2.0, shape)) == [-64.0, 11223.0]
}

fn refusal(design: Design, shape: Shape) -> Text {
  _ = Cuts(design, shape) catch e { return e.reason }
  "accepted"
}

// The kerf is 2 mm, and the plate also has the opening `room`.
fn obstacle_refusal(obstacle: Obstacle, room: Region = box(1.0, 1.0, 5.0, 5.0)) -> Text {
  design = Design { ..small_design(), keep_percent: 100.0, kerf: 2.0, keep_clear: [obstacle] }
  refusal(design, plate_without(120.0, 90.0, design.clear_regions() + [room]))
}

fn slot(width: F64, height: F64) -> Obstacle { :box(Rectangle { x: 50.0, y: 40.0, width, height }) }

test "a kerf is refused if it would leave an obstacle uncut" {
  too_wide = "kerf is too wide to cut out keep_clear[0]"
  expect obstacle_refusal(slot(each(0.1, 1.9, 2.0), each(0.1, 20.0, 60.0))) == too_wide
  expect obstacle_refusal(:circle(Circle { x: 50.0, y: 40.0, diameter: 1.9 })) == too_wide
  expect obstacle_refusal(slot(1.0, 20.0), room: box(45.0, 35.0, 10.0, 24.0)) == too_wide
}

test "an obstacle is no bar if it's wider than the cutter, or has room around it" {
  expect obstacle_refusal(slot(2.02, 20.0)) == "accepted"
  expect obstacle_refusal(:circle(Circle { x: 50.0, y: 40.0, diameter: 2.02 })) == "accepted"
  expect obstacle_refusal(slot(1.0, 20.0), room: box(49.4, 39.4, 2.2, 21.2)) == "accepted"
  expect obstacle_refusal(:circle(Circle { x: 121.0, y: 40.0, diameter: 1.0 })) == "accepted"
}

test "a kerf is refused if the gaps that it can't enter would put the bracket over budget" {
  (slit, pinhole) = (box(50.0, 40.0, 1.5, 36.0), box(50.0, 40.0, 0.5, 1.0))
  design = Design { ..small_design(), keep_percent: 99.5, kerf: 2.0 }
  expect refusal(design, plate_without(120.0, 90.0, [slit]))
    == "kerf is too wide for this bracket's gaps, and would leave more than keep_percent"
  expect refusal(Design { ..design, kerf: 1.4 }, plate_without(120.0, 90.0, [slit])) == "accepted"
  expect refusal(design, plate_without(120.0, 90.0, [pinhole, box(10.0, 10.0, 6.0, 8.92)]))
    == "accepted"
}

test "a ragged and crowded shape passes the check on its cuts" (seed: u64) {
  var rng = random.new(seed)
  kerf = [2.0, 1.0, 2.0 * rng.float(), 0.001][rng.below(4)]
  design = Design { ..any_design(edit rng, 6), keep_percent: 100.0, kerf }
  mesh = Mesh(design.width, design.height, any_elements(edit rng, design, 600))
  shape = smooth_shape(design, mesh, any_densities(edit rng, mesh.grid))
  cuts = Cuts(design, shape) catch Refusal(refused) {
    expect refused.reason.contains("keep_clear")
    expect design.keep_clear.any(obstacle => least_width(obstacle) < kerf + 0.01)
    return
  }

  expect cuts.lines.sum(line => line.area()) > shape.area()
  check_warned(design, shape, cuts)
}

// Whether a point is within the lines, and out of the cutter's reach from every one of them.
fn is_left(point: Point, lines: [Outline], kerf: F64) -> Bool {
  winding(lines, point) == 1
    and lines.all(line => line.segments().all(cut => cut.distance_to(point) > kerf / 2.0))
}

// Points all around an obstacle, `depth` inside its edge.
fn points_within(obstacle: Obstacle, depth: F64) -> List<Point> {
  match obstacle {
    :circle(circle) => List.filled_by(48, i => {
      circle.rim_at(tau * F64(i) / 48.0).toward(circle.center(), depth / circle.radius())
    })
    :box(Rectangle { x, y, width, height }) => {
      rectangle(x + depth, y + depth, width - 2.0 * depth, height - 2.0 * depth)
        .segments()
        .flat_map(side => List.filled_by(12, i => side.from.toward(side.to, F64(i) / 12.0)))
    }
  }
}

// It goes by the lines that the cutter follows, and the warnings that the maker reads.
fn check_warned(design: Design, shape: Shape, cuts: Cuts) {
  grid = Grid { columns: 1, rows: 1 }
  warnings = Bracket { design, grid, shape, thin_spots: [], sags: [], cuts }.warnings()
  for i, obstacle in design.keep_clear {
    if points_within(obstacle, 0.011).any(point => is_left(point, cuts.lines, design.kerf)) {
      expect warnings.count(warning => warning.message(design).contains("keep_clear[{i}]")) == 1
    }
  }

  // No warning is a false alarm.
  for Leftover { obstacle, at } in cuts.leftovers {
    expect design.clear_regions()[obstacle].distance_to(at) < -0.01
    expect is_left(at, cuts.lines, design.kerf - 0.002)
  }
}

test "what the cutter leaves stays out of the obstacles, or the maker is warned or refused" (
  seed: u64,
) {
  var rng = random.new(seed)
  kerf = [2.0, 2.0 * rng.float(), 0.06 + 0.04 * rng.float()][rng.below(3)]
  design = Design { ..any_design(edit rng, 4), keep_percent: 100.0, kerf }
  shape = plate_without(design.width, design.height, design.clear_regions())
  check_warned(design, shape, Cuts(design, shape) catch Refusal(_) { return })
}

fn leftovers_in(keep_clear: [Obstacle], kerf: F64) -> List<Leftover> {
  design = Design { ..small_design(), keep_percent: 100.0, kerf, keep_clear }
  Cuts(design, plate_without(120.0, 90.0, design.clear_regions())).leftovers
}

// A fillet reaches 0.146 kerfs into a square corner.
test "material may reach 0.01 mm into an obstacle" {
  (kerf, count) = each((0.0, 0), (0.065, 0), (0.072, 1), (2.0, 1))
  expect leftovers_in([slot(20.0, 10.0)], kerf).size == count
}

test "a round obstacle that's wider than the cutter is cut clean" {
  circle = Circle { x: 50.0, y: 40.0, diameter: each(2.0101, 2.05, 30.0) }
  expect leftovers_in([:circle(circle)], 2.0) == []
}

test "an obstacle that no line comes near is still found to be full" {
  design = Design { ..small_design(), kerf: 2.0, keep_clear: [slot(20.0, 10.0)] }
  expect leftovers(design, grown(plate_without(120.0, 90.0, []).outlines, 1.0))
    == [Leftover { obstacle: 0, at: Point { x: 60.0, y: 45.0 } }]
}

test "each obstacle gets one warning, in order, after the struts' and before the search's" {
  design = Design {
    ..small_design(),
    keep_percent: 100.0,
    kerf: 2.0,
    keep_clear: [
      :box(Rectangle { x: 100.0, y: 70.0, width: 30.0, height: 30.0 }),
      :circle(Circle { x: 50.0, y: 40.0, diameter: 10.0 }),
      :box(Rectangle { x: -5.0, y: -5.0, width: 15.0, height: 25.0 }),
    ],
  }

  shape = plate_without(120.0, 90.0, design.clear_regions())
  bracket = Bracket {
    design,
    grid: Grid { columns: 1, rows: 1 },
    shape,
    thin_spots: [ThinSpot { center: Point { x: 30.0, y: 40.0 }, width: 1.5 }],
    sags: [],
    cuts: Cuts(design, shape),
    verdict: :none_serves,
  }

  expect bracket.warnings().map(warning => warning.message(design)) == [
    "a strut at x = 30, y = 40 is 1.50 mm wide, and min_strut is 3",
    "the cutter leaves material in keep_clear[0], at x = 100, y = 70",
    "the cutter leaves material in keep_clear[2], at x = 10, y = 20",
    "no bracket up to keep_percent is both sound and within max_sag",
  ]
}
