import math { pi }
import random
import ./fixtures { winding }
import ./plain/contour as plain_contour

data Sampled { grid: Grid, width: F64, height: F64, values: List<F64> }

// It also checks that the plain version finds the very same outlines.
fn Sampled.outlines(self) -> List<Outline> {
  words = words_per_row(@grid)

  // The spare bits are left set, which mustn't matter.
  var inside = List.filled((@grid.rows + 1) * words, u64.max_value())
  for node, value in @values {
    (column, row) = (node % (@grid.columns + 1), node / (@grid.columns + 1))
    if value <= 0.0 {
      inside[row * words + column / 64] &= ~(u64(1) << (column % 64))
    }
  }

  found = Field(@grid, @width, @height, inside)
    .outlines((column, row, _) => @values[@grid.node(column, row)])
  expect found
    == plain_contour.Field {
      grid: @grid,
      width: @width,
      height: @height,
      values: @values,
    }.outlines()

  found
}

fn field_of(columns: Int, rows: Int, value_at: fn(F64, F64) -> F64) -> Sampled {
  grid = Grid { columns, rows }
  values = List.filled_by(
    grid.nodes(),
    node => value_at(F64(node % (columns + 1)), F64(node / (columns + 1))),
  )
  Sampled { grid, width: F64(columns), height: F64(rows), values }
}

test "a full field is the space's four corners, and an empty one is nothing" {
  corners = [(0.0, 0.0), (5.0, 0.0), (5.0, 3.0), (0.0, 3.0)].map(((x, y)) => Point { x, y })
  expect field_of(5, 3, (_, _) => 1.0).outlines() == [Outline { points: corners }]
  expect field_of(5, 3, (_, _) => 0.0).outlines() == []
}

test "a ring has a round piece and a round opening" {
  outlines = field_of(40, 40, (x, y) => 5.0 - ((x - 20.0).hypot(y - 20.0) - 12.5).abs()).outlines()
  expect outlines.size == 2
  expect (outlines[0].area() / (pi * 17.5 * 17.5) - 1.0).abs() < 0.005
  expect (outlines[1].area() / (pi * 7.5 * 7.5) + 1.0).abs() < 0.005
}

// Counts the groups of inside nodes by flooding each one.
fn count_groups(field: Sampled) -> Int {
  width = field.grid.columns + 1
  var is_left = field.values.map(value => value > 0.0), groups = 0
  while is_left.find(true) is some(first) {
    groups += 1
    var waiting: List<Int> = [first]
    while waiting.pop() is some(node) {
      if is_left.get(node) != true { continue }
      is_left[node] = false
      waiting.extend([node - width, node + width])
      if node % width > 0 { waiting.push(node - 1) }
      if node % width < width - 1 { waiting.push(node + 1) }
    }
  }

  groups
}

type Count = Int where 1 <= it <= 9

test "on any field, the outlines enclose just what's inside, with one around each piece" (
  columns: Count,
  rows: Count,
  seed: u64,
) {
  var rng = random.new(seed)
  field = field_of(columns, rows, (_, _) => F64(rng.below(6) - 2))
  outlines = field.outlines()
  expect outlines.count(outline => outline.area() > 0.0) == count_groups(field)
  for node, value in field.values {
    // Nodes on the border are on an outline, so look just inside them.
    point = Point {
      x: F64(node % (columns + 1)).clamp(0.001, field.width - 0.001),
      y: F64(node / (columns + 1)).clamp(0.001, field.height - 0.001),
    }

    expect winding(outlines, point) == Int(value > 0.0)
  }
}

test "outlines cross from one word of a row to the next" (seed: u64) {
  var rng = random.new(seed)
  field = field_of(each(63, 64, 130), 3, (_, _) => F64(rng.below(6) - 2))
  expect field.outlines().count(outline => outline.area() > 0.0) == count_groups(field)
}
