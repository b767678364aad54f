// Traces the edges of the places where a sampled field is positive (marching squares).
import ./geometry { Point }
import ./outline { Outline }
import ./stiffness { Grid }

// Which nodes of a grid are inside: a bit for each, with each row starting a new word. Nothing
// beyond the grid is inside, so a row's spare bits are 0.
pub data Field { grid: Grid, width: F64, height: F64, inside: List<u64> }
  where inside.size == (grid.rows + 1) * words_per_row(grid)

pub inline fn words_per_row(grid: Grid) -> Size { grid.columns / 64 + 1 }

inline fn Field.word_of(self, column: Int, row: Int) -> Int {
  row * words_per_row(@grid) + column / 64
}

pub fn position(grid: Grid, width: F64, height: F64, column: Int, row: Int) -> Point {
  Point { x: F64(column) / F64(grid.columns) * width, y: F64(row) / F64(grid.rows) * height }
}

fn Field.has(self, column: Int, row: Int) -> Bool {
  0 <= column <= @grid.columns and 0 <= row <= @grid.rows
}

fn Field.is_inside(self, column: Int, row: Int) -> Bool {
  @has(column, row) and (@inside[@word_of(column, row)] >> (column % 64)) & 1 == 1
}

pub table Side | x: Int | y: Int {
  up           | 0      | -1
  right        | 1      | 0
  down         | 0      | 1
  left         | -1     | 0
}

table clockwise(side: Side) -> Side {
  :up    => :right
  :right => :down
  :down  => :left
  :left  => :up
}

// A place where an outline passes between a node that's inside and its neighbor on one side.
pub data Crossing { column: Int, row: Int, side: Side }

fn Field.is_edge(self, at: Crossing) -> Bool {
  @is_inside(at.column, at.row) and not @is_inside(at.column + at.side.x, at.row + at.side.y)
}

// The next crossing, with the inside on the right. Nodes that only meet diagonally aren't joined.
fn Field.next(self, at: Crossing) -> Crossing {
  claim if @is_edge(at) { @is_edge(result) }

  heading = clockwise(at.side)
  column = at.column + heading.x
  row = at.row + heading.y
  if not @is_inside(column, row) {
    Crossing { ..at, side: heading }
  } else if not @is_inside(column + at.side.x, row + at.side.y) {
    Crossing { column, row, side: at.side }
  } else {
    Crossing {
      column: column + at.side.x,
      row: row + at.side.y,
      side: clockwise(clockwise(heading)),
    }
  }
}

// Two paths never merge, so a walk along an edge can only end where it began.
pub proof fn paths_never_merge(field: Field, a: Crossing, b: Crossing) {
  claim if field.is_edge(a) and field.is_edge(b) and field.next(a) == field.next(b) { a == b }
}

fn Field.walk(self, start: Crossing) -> List<Crossing> {
  // The walk follows the edge without a jump, and one more step would close it.
  claim result.size > 0 and result[0] == start
  claim every i in 1..result.size { result[i] == @next(result[i - 1]) }
  claim @next(result[result.size - 1]) == start

  var path: List<Crossing> = [start]
  loop {
    at = @next(path[path.size - 1])
    if at == start { return path }
    path.push(at)
  }
}

// An outline stays this far from a node, as a share of the spacing, so that two never touch.
pub const least_share = 0.01

inline fn Field.point(self, at: Crossing, value_at: fn(Int, Int, Point) -> F64) -> Point {
  inner = position(@grid, @width, @height, at.column, at.row)
  column = at.column + at.side.x
  row = at.row + at.side.y
  if not @has(column, row) { return inner }

  outer = position(@grid, @width, @height, column, row)
  value = value_at(at.column, at.row, inner)
  share = value / (value - value_at(column, row, outer))
  inner.toward(outer, share.clamp(least_share, 1.0 - least_share))
}

// `value_at` is given a node's column, row and position, and has to be positive at just those that
// are inside. It's only asked about the nodes beside an outline.
pub fn Field.outlines(self, value_at: fn(Int, Int, Point) -> F64) -> List<Outline> {
  // Every outline passes above some node, so it's enough to start at those places.
  words = words_per_row(@grid)
  var outlines = List<Outline>(), starts = copy @inside
  for i in words..starts.size { starts[i] &= ~@inside[i - words] }

  for i in 0..starts.size {
    while starts[i] != 0 {
      path = @walk(Crossing {
        column: i % words * 64 + starts[i].trailing_zeros(),
        row: i / words,
        side: :up,
      })

      for at in path {
        if at.side is :up {
          starts[@word_of(at.column, at.row)] &= ~(u64(1) << (at.column % 64))
        }
      }

      outlines.push(Outline { points: path.map(at => @point(at, value_at)) }.simplified())
    }
  }

  outlines
}
