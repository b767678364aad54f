import math { tau }
import random
import ./bracket { Bracket }
import ./design { Circle, Design, Rectangle, Refusal, ShelfLoad }
import ./drawn { any_design }
import ./fixtures { polygon, small_design, winding }
import ./gauge { thin_strut_bound }
import ./layout { Mesh }
import ./plain/struts as plain_struts
import ./plates { opening, rectangle }
import ./shape { smooth_shape }

fn widths(outlines: [Outline], holes: [Circle] = []) -> List<F64> {
  thin_spots(Shape { outlines: copy outlines, holes: copy holes }, 3.0)
    .map(spot => spot.width.round_to(6))
}

fn turned(outline: Outline, angle: F64) -> Outline {
  (cos, sin) = (angle.cos(), angle.sin())
  Outline {
    points: outline.points.map(p => Point { x: p.x * cos - p.y * sin, y: p.x * sin + p.y * cos }),
  }
}

// Two blocks with a bar between them.
fn dumbbell(bar: F64, length: F64) -> Outline {
  far = 20.0 + length
  polygon([
    (0.0, 0.0),
    (20.0, 0.0),
    (20.0, 8.0),
    (far, 8.0),
    (far, 0.0),
    (far + 20.0, 0.0),
    (far + 20.0, 20.0),
    (far, 20.0),
    (far, 8.0 + bar),
    (20.0, 8.0 + bar),
    (20.0, 20.0),
    (0.0, 20.0),
  ])
}

test "a bar is reported once if it's thin, at any angle, and gaps and corners never are" (
  seed: u64,
) {
  var rng = random.new(seed)
  bar = F64(1 + rng.below(60)) / 10.0
  outline = turned(dumbbell(bar, 0.2 + 40.0 * rng.float().powi(3)), tau * rng.float())
  expect widths([outline]) == if bar < 3.0 { [bar] } else { [] }
}

test "a short bar is reported, though the blocks' sides are in line with the way across it" {
  expect widths([turned(dumbbell(0.2, 0.5), tau * F64(each(0..360)) / 360.0)]) == [0.2]
}

test "a lone thin bar is reported" { expect widths([rectangle(0.0, 0.0, 100.0, 2.0)]) == [2.0] }

test "walls between openings and around holes are measured, the thinnest first" {
  plate = rectangle(0.0, 0.0, 100.0, 60.0)
  expect widths([plate, opening(2.5, 10.0, 40.0, 40.0), opening(43.5, 10.0, 30.0, 40.0)])
    == [1.0, 2.5]
  expect widths([plate], [Circle { x: 50.0, y: 7.0, diameter: 10.0 }]) == [2.0]
  expect widths([plate], [Circle { x: 50.0, y: 8.0, diameter: 10.0 }]) == []
}

test "a narrow slot, a pinhole and two pieces that nearly touch aren't struts" {
  plate = rectangle(0.0, 0.0, 100.0, 60.0)
  expect widths([plate, opening(10.0, 10.0, 50.0, 0.5), opening(30.0, 30.0, 0.5, 0.5)]) == []
  expect widths([plate, rectangle(100.5, 0.0, 20.0, 20.0)]) == []
}

test "screws in a plate's edge make no strut" {
  plate = Shape { outlines: [rectangle(0.0, 0.0, 100.0, 60.0)], holes: [] }
  screws = [10.0, 57.0, 11.0].map(y => Point { x: 0.0, y })
  expect thin_spots(plate, 3.0, screws) == []
}

test "the spot is in the middle of the neck" {
  hourglass =
    polygon([(0.0, 0.0), (40.0, 0.0), (21.0, 20.0), (40.0, 40.0), (0.0, 40.0), (19.0, 20.0)])
  expect thin_spots(Shape { outlines: [hourglass], holes: [] }, 3.0)
    == [ThinSpot { center: Point { x: 20.0, y: 20.0 }, width: 2.0 }]
}

// A closed line that wanders in and out, in steps that are short or long.
fn blob(center_x: F64, edit rng: random.Rng) -> Outline {
  count = 5 + rng.below(120)
  (lobes, depth, noise) = (F64(rng.below(7)), 8.5 * rng.float(), rng.float().powi(2))
  Outline {
    points: List.filled_by(count, i => {
      angle = tau * F64(i) / F64(count)
      radius = 9.0 + depth * (lobes * angle).sin() + noise * rng.float()
      Point { x: center_x + radius * angle.cos(), y: radius * angle.sin() }
    }),
  }
}

test "the spots are those that measuring every pair of edges gives" (seed: u64) {
  var rng = random.new(seed)
  shape = Shape {
    outlines: [blob(0.0, edit rng), blob(25.0, edit rng)],
    holes: [Circle { x: 0.0, y: 0.0, diameter: 0.5 + 12.0 * rng.float() }],
  }

  min_strut = 0.5 + 4.0 * rng.float()
  expect thin_spots(shape, min_strut) == plain_struts.thin_spots(shape, min_strut)
}

test "the gauge finds a neck, a wall or a long stub, to within two pixels" {
  outlines: List<Outline> = each(
    [dumbbell(3.0, 1.0)],
    [rectangle(0.0, 0.0, 60.0, 40.0), opening(3.0, 15.0, 10.0, 10.0)],
    [polygon([(0.0, 0.0), (80.0, 0.0), (80.0, 3.0), (20.0, 3.0), (20.0, 20.0), (0.0, 20.0)])],
  )
  bound = thin_strut_bound(small_design(), Shape { outlines, holes: [] }) else panic("it's thin")
  expect 3.0 <= bound <= 3.0 + 2.0 * gauge.pixel
}

// Whether some line through the spot has material in the middle and none just beyond its width.
fn is_real(shape: Shape, spot: ThinSpot) -> Bool {
  (outlines, reach) = (shape.all_outlines(), spot.width / 2.0 + 0.02)
  winding(outlines, spot.center) == 1 and any step in 0..720 {
    (x, y) = (reach * (tau * F64(step) / 1440.0).cos(), reach * (tau * F64(step) / 1440.0).sin())
    winding(outlines, Point { x: spot.center.x + x, y: spot.center.y + y }) == 0
      and winding(outlines, Point { x: spot.center.x - x, y: spot.center.y - y }) == 0
  }
}

// With `min_strut` just over what the gauge finds, there has to be a warning, and a true one.
fn check_against_gauge(bracket: Bracket) {
  if bracket.shape.pieces().size > 1 { return }
  bound = thin_strut_bound(bracket.design, bracket.shape) else return
  spot = thin_spots(bracket.shape, bound / 0.98).first() else panic("no warning for {bound} mm")
  expect spot.width <= bound + 0.01
  expect is_real(bracket.shape, spot)

  // The bracket's own list is for the design's `min_strut`.
  if bound < 0.98 * bracket.design.min_strut { expect not bracket.thin_spots.is_empty() }
}

// The strip and the margins are so wide that the thinnest strut is one that the optimizer made.
test "a strut that the optimizer made is found if wearing the edges away breaks it" (seed: u64) {
  set_time_limit(120s)
  var rng = random.new(seed)
  design = Design {
    ..small_design(),
    keep_percent: 28.0 + 14.0 * rng.float(),
    min_strut: 1.0 + 3.0 * rng.float(),
    shelf_strip: 8.0,
    hole_margin: 8.0,
  }

  check_against_gauge(Bracket(design, 1000 + rng.below(1500), 25))
}

test "a strut between crowded pads and obstacles is found if wearing the edges away breaks it" (
  seed: u64,
) {
  set_time_limit(480s)
  var rng = random.new(seed)
  design = any_design(edit rng, 6)
  check_against_gauge(Bracket(design, 1500, 8) catch Refusal(_) { return })
}

// This bracket has a narrow slot at the wall, and a line through its mouth once counted as a strut.
test "a line that passes through a gap isn't a strut" {
  var rng = random.new(5284616467239446821)
  check_against_gauge(Bracket(any_design(edit rng, 6), 1500, 8))
}

// The screw's pad is joined to the rest only by 3 mm between the two obstacles' corners.
test "the neck that a screw in the wall hangs by is reported, though its pad is small" {
  design = Design {
    ..small_design(),
    keep_percent: 100.0,
    min_strut: 8.0,
    shelf_strip: 12.0,
    hole_margin: 2.0,
    screws: [Circle { x: 0.0, y: 18.0, diameter: 3.0 }, Circle { x: 0.0, y: 86.5, diameter: 3.0 }],
    keep_clear: [
      :box(Rectangle { x: 0.0, y: 70.0, width: 2.0, height: 13.0 }),
      :box(Rectangle { x: 3.5, y: 85.5, width: 40.0, height: 10.0 }),
    ],
  }

  spot = Bracket(design, 10_000, 1).thin_spots.first() else panic("no warning")
  expect spot.width < 3.0 and spot.center.distance_to(Point { x: 3.0, y: 84.0 }) < 2.0
}

// Two obstacles shut the lower screw's pad into the corner, except for a neck of this width.
fn necked_design(neck: F64, edit rng: random.Rng) -> Design {
  hole_margin = 1.5 + 4.0 * rng.float()
  (pad, angle) = (1.5 + hole_margin, 0.1 + 1.3 * rng.float())
  (left, top) = (pad + neck * angle.cos() / 2.0, 50.0 - 2.0 * pad - neck * angle.sin() / 2.0)
  Design {
    ..small_design(),
    width: 60.0,
    height: 50.0,
    keep_percent: 100.0,
    min_strut: 1.1 * neck + 12.0 * rng.float(),
    shelf_strip: 10.0,
    hole_margin,
    screws: [
      Circle { x: 0.0, y: 10.0, diameter: 3.0 },
      Circle { x: 0.0, y: 50.0 - pad, diameter: 3.0 },
    ],
    shelf_loads: [ShelfLoad { kg: 10.0, from: 0.0, to: 60.0 }],
    keep_clear: [
      :box(Rectangle {
        x: -9.0,
        y: top - 4.0,
        width: 9.0 + left - neck * angle.cos(),
        height: 4.0,
      }),
      :box(Rectangle { x: left, y: top + neck * angle.sin(), width: 4.0, height: 50.0 }),
    ],
  }
}

test "whatever its pad's size, a screw never hangs by a thin neck without a warning" (seed: u64) {
  var rng = random.new(seed)
  neck = 1.5 + 2.0 * rng.float()
  design = necked_design(neck, edit rng)
  mesh = Mesh(design.width, design.height, 3000)
  shape = smooth_shape(design, mesh, List.filled(mesh.grid.cells(), 1.0))
  spots = thin_spots(shape, design.min_strut, design.screw_centers())
  expect shape.pieces().size > 1 or spots.any(spot => spot.width <= neck)
}
