import math { pi }
import random
import ./fixtures { winding }
import ./geometry { box, disc }
import ./plates { rectangle }

const plate = rectangle(0.0, 0.0, 40.0, 30.0)

fn areas_without(obstacles: [Region]) -> List<F64> {
  without_obstacles([plate], obstacles).map(outline => outline.area().round_to(1)).sorted_by(a => a)
}

test "an obstacle makes a notch, an opening or two pieces, or else takes all or nothing" {
  expect areas_without([box(0.0, 10.0, 5.0, 4.0)]) == [1180.0]
  expect areas_without([disc(Point { x: 40.0, y: 30.0 }, 2.0)]) == [(1200.0 - pi).round_to(1)]
  expect areas_without([box(10.0, 10.0, 5.0, 4.0)]) == [-20.0, 1200.0]
  expect areas_without([box(10.0, 0.0, 5.0, 30.0)]) == [300.0, 750.0]
  expect areas_without([box(0.0, 0.0, 40.0, 30.0)]) == []
  expect without_obstacles([plate], [box(41.0, 0.0, 5.0, 5.0)]) == [plate]
}

test "obstacles may share a side, or be the very same" {
  notch = box(0.0, 10.0, 5.0, 4.0)
  expect areas_without([notch, box(5.0, 10.0, 5.0, 4.0)]) == [1160.0]
  expect areas_without([notch, notch]) == [1180.0]
}

// Whole numbers make the obstacles touch each other and the plate's sides.
fn any_region(edit rng: random.Rng) -> Region {
  (x, y) = (F64(5 * rng.below(9)), F64(5 * rng.below(7)))
  if rng.below(2) == 0 { return disc(Point { x, y }, F64(1 + rng.below(10))) }
  box(x, y, F64(5 + 5 * rng.below(4)), F64(5 + 5 * rng.below(4)))
}

test "what's left is all that's in no obstacle, and nothing else" (seed: u64) {
  var rng = random.new(seed)
  obstacles = List.filled_by(1 + rng.below(6), _ => any_region(edit rng))
  left = without_obstacles([plate], obstacles)
  for _ in 0..300 {
    point = Point { x: 50.0 * rng.float() - 5.0, y: 40.0 * rng.float() - 5.0 }
    distances = obstacles.map(obstacle => obstacle.distance_to(point))
    if distances.any(distance => distance <= 0.0) { expect winding(left, point) == 0 }
    if distances.all(distance => distance > overcut) {
      expect winding(left, point) == winding([plate], point)
    }
  }
}

test "a cut never leaves the plate, wherever on its edge a disc is centered" {
  (x, y) = each((0.0, 15.0), (40.0, 15.0), (20.0, 0.0), (20.0, 30.0), (0.0, 0.0), (40.0, 30.0))
  for step in 1..=40 {
    left = without_obstacles([plate], [disc(Point { x, y }, F64(step) / 4.0)])
    points = left.flat_map(outline => outline.points)
    expect points.filter(point => not (0.0 <= point.x <= 40.0 and 0.0 <= point.y <= 30.0)) == []
  }
}
