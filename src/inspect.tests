import ./fixtures { busy_design, polygon }
import ./plates { opening, rectangle }

// It suits the busy design, with nothing to spare at the box.
const edge = [(0.0, 0.0), (120.0, 0.0), (120.0, 60.0), (50.0, 60.0), (50.0, 90.0), (0.0, 90.0)]

fn around_pipe() -> Outline { opening(31.0, 21.0, 18.0, 18.0) }

fn passes_with(extra: Outline) -> Bool {
  keeps_to(busy_design(), [polygon(edge), around_pipe(), extra])
}

fn passes_with_corner(index: Int, x: F64, y: F64) -> Bool {
  var corners = edge
  corners[index] = (x, y)
  keeps_to(busy_design(), [polygon(corners), around_pipe()])
}

test "an opening may touch the strip or a pad, and go no further" {
  (over, passes) = each((0.0, true), (0.001, false))
  expect passes_with(opening(60.0, 6.0 - over, 10.0, 6.0 + over)) == passes
  expect passes_with(opening(7.0 - over, 10.0, 5.0 + over, 16.0)) == passes
  expect passes_with(opening(17.0 - over, 60.0, 13.0 + over, 25.0)) == passes
  expect passes_with(opening(80.0, 43.0 - over, 30.0, 7.0 + over)) == passes
}

test "material may touch an obstacle or the space's edge, and go no further" {
  (over, passes) = each((0.0, true), (0.001, false))
  expect passes_with_corner(1, 120.0 + over, 0.0) == passes
  expect passes_with_corner(1, 120.0, -over) == passes
  expect passes_with_corner(5, -over, 90.0) == passes
  expect passes_with_corner(5, 0.0, 90.0 + over) == passes
  expect passes_with_corner(3, 50.0 + over, 60.0 + over) == passes
  narrowed = opening(31.0 + over, 21.0, 18.0 - over, 18.0)
  expect keeps_to(busy_design(), [polygon(edge), narrowed]) == passes
}

test "a line may pass an obstacle's corner, but not cut it off" {
  (x, passes) = each((39.0, true), (41.0, false))
  corners = edge[..3] + [(60.0, 60.0), (60.0, 50.0), (x, 70.0)] + edge[4..]
  expect keeps_to(busy_design(), [polygon(corners), around_pipe()]) == passes
}

test "a part that's missing or covered altogether is noticed" {
  expect not keeps_to(busy_design(), [])
  expect not keeps_to(busy_design(), [polygon(edge)])
  expect not passes_with(opening(1.0, 65.0, 19.0, 20.0))
  expect not passes_with(opening(80.0, 15.0, 30.0, 30.0))
  expect not passes_with(opening(0.0, 10.0, 10.0, 16.0))
}

// It's around a 10 mm square, and cuts straight across each corner.
fn octagon(away: F64, past_corner: F64) -> Outline {
  (low, high, start, end) = (-away, 10.0 + away, -past_corner, 10.0 + past_corner)
  polygon([
    (start, low),
    (end, low),
    (high, start),
    (high, end),
    (end, high),
    (start, high),
    (low, end),
    (low, start),
  ])
}

test "a line has to be neither too near nor too far, all along it" {
  square = rectangle(0.0, 0.0, 10.0, 10.0)
  expect stands_off([octagon(each(0.095, 0.1, 0.1005), 0.04)], [square], 0.1)
  expect not stands_off([octagon(each(0.089, 0.111), 0.04)], [square], 0.1)

  // The first cuts into the corners between its points, and the second doesn't round them.
  expect not stands_off([octagon(0.1, each(0.0, 0.09))], [square], 0.1)
}

test "a line can't cross the bracket, or span a bay" {
  bars = [0.0, 0.2, 10.0].map(x => polygon([(x, 0.0), (x + 0.001, 0.0), (x, 10.0)]))
  expect not stands_off([polygon([(-0.1, 4.0), (0.3, 4.0), (-0.1, 6.0)])], bars, 0.1)
  expect not stands_off([polygon([(0.3, 4.0), (9.9, 4.0), (0.3, 6.0)])], bars, 0.1)
}
