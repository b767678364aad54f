import math { pi }
import ./fixtures { winding }
import ./geometry { Region, box, disc }
import ./plates { plate_without, rectangle }

fn grown_areas(obstacles: [Region]) -> List<F64> {
  grown(plate_without(20.0, 12.0, obstacles).outlines, 1.0).map(outline => outline.area().round())
}

test "a piece grows and gets round corners, and an opening shrinks and keeps sharp ones" {
  plate = plate_without(20.0, 12.0, [box(4.0, 4.0, 6.0, 5.0)])
  [outer, opening] = grown(plate.outlines, 1.0) else panic("two lines")
  expect (outer.area() - (240.0 + 64.0 + pi)).abs() < 0.01
  expect opening.points.map(point => (point.x.round_to(3), point.y.round_to(3))).sorted()
    == [(5.0, 5.0), (5.0, 8.0), (9.0, 5.0), (9.0, 8.0)]
}

test "the edge stays out of a gap that the disc doesn't fit" {
  // An opening closes, a notch is bridged, and two pieces merge.
  expect grown_areas([box(4.0, 4.0, 10.0, each(0.1, 1.9, 1.9999))]) == [307.0]
  expect grown_areas([disc(Point { x: 9.0, y: 6.0 }, each(0.05, 0.6, 0.999))]) == [307.0]
  expect grown_areas([box(9.0, 4.0, 0.5, 8.0)]) == [307.0]
  expect grown_areas([box(9.0, 0.0, 0.5, 12.0)]) == [307.0]
}

test "a room beyond such a gap gets a line of its own" {
  (room, other_room) = (box(2.0, 2.0, 6.0, 6.0), box(12.0, 2.0, 5.0, 5.0))
  expect grown_areas([room, box(4.0, 8.0, 0.5, 4.0)]).sorted() == [-16.0, 307.0]
  expect grown_areas([room, other_room, box(8.0, 4.0, 4.0, 0.5)]).sorted() == [-16.0, -9.0, 307.0]
}

// It's negative in the material. This is written plainly, and shares nothing with the offset.
fn clearance(outlines: [Outline], point: Point) -> F64 {
  var nearest = F64.infinity()
  for outline in outlines {
    var from = outline.points[outline.points.size - 1]
    for to in outline.points {
      (x, y) = (to.x - from.x, to.y - from.y)
      along = (((point.x - from.x) * x + (point.y - from.y) * y) / (x * x + y * y)).clamp(0.0, 1.0)
      nearest = min(nearest, (from.x + along * x - point.x).hypot(from.y + along * y - point.y))
      from = to
    }
  }

  if winding(outlines, point) > 0 { -nearest } else { nearest }
}

// The files' rounding needs 0.001 of the 0.01 mm that a line may be off.
const slack = 0.009

// A distance below 0 shrinks them.
fn check_moved(outlines: [Outline], distance: F64, edit rng: random.Rng) {
  found = if distance < 0.0 { shrunk(outlines, -distance) } else { grown(outlines, distance) }
  for side in found.flat_map(outline => outline.segments()) {
    for share in [0.0, rng.float()] {
      expect (clearance(outlines, side.from.toward(side.to, share)) - distance).abs() < slack
    }
  }

  for _ in 0..200 {
    point = Point { x: 24.0 * rng.float() - 2.0, y: 16.0 * rng.float() - 2.0 }
    beyond = clearance(outlines, point) - distance
    if beyond.abs() > slack {
      expect winding(found, point) == if beyond < 0.0 { 1 } else { 0 }
    }
  }
}

fn any_distance(edit rng: random.Rng) -> F64 {
  [1.0, 0.5, 0.25, rng.float(), rng.float(), 0.001, 1e-300][rng.below(7)]
}

// Whole numbers make gaps of just the disc's width, sides that are in line, and hairlines.
fn any_obstacle(edit rng: random.Rng) -> Region {
  (x, y) = (F64(rng.below(21)), F64(rng.below(13)))
  if rng.below(3) == 0 { return disc(Point { x, y }, F64(1 + rng.below(6)) / 2.0) }
  spare = [0.0, 0.0002, 0.001][rng.below(3)]
  box(x, y, F64(1 + rng.below(6)) - spare, F64(1 + rng.below(6)) - spare)
}

test "a plate gains or loses all that's within the distance of its edge, and no more" (seed: u64) {
  var rng = random.new(seed)
  obstacles = List.filled_by(rng.below(12), _ => any_obstacle(edit rng))
  outlines = plate_without(20.0, 12.0, obstacles).outlines
  distance = any_distance(edit rng)
  for way in [1.0, -1.0] { check_moved(outlines, way * distance, edit rng) }
}

test "a star gains or loses just what's within the distance, however sharp its points" (seed: u64) {
  var rng = random.new(seed)
  (count, size) = (4 + rng.below(40), [0.01, 1.0, 6.0][rng.below(3)])
  points = List.filled_by(count, i => {
    (angle, radius) = (tau * (F64(i) + rng.float()) / F64(count), size * (0.01 + rng.float()))
    Point { x: 10.0 + radius * angle.cos(), y: 6.0 + radius * angle.sin() }
  })

  is_opening = rng.below(2) == 0 and size < 6.0
  outlines: List<Outline> = if is_opening {
    [rectangle(0.0, 0.0, 20.0, 12.0), Outline { points: points.reversed() }]
  } else {
    [Outline { points }]
  }

  distance = any_distance(edit rng)
  for way in [1.0, -1.0] { check_moved(outlines, way * distance, edit rng) }
}

test "sides that are moved right onto each other need no special case" {
  var rng = random.new(1)
  (gap, drop) = (each(0.0, 1.0, 2.0), each(0.0, 1.0, 4.0, 5.0))
  squares = [rectangle(2.0, 2.0, 4.0, 4.0), rectangle(6.0 + gap, 2.0 + drop, 4.0, 4.0)]
  check_moved(squares, 1.0, edit rng)
}
