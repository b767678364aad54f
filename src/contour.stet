// Traces the edges of the places where a sampled field is positive (marching squares).
import ./geometry { Point }
import ./outline { Outline }
import ./stiffness { Grid }

// Which nodes of a grid are inside: a bit for each, with each row starting a new word.
pub type Field { grid: Grid, width: F64, height: F64, inside: List<u64> }
  claim @inside.size == (@grid.rows + 1) * words_per_row(@grid)

// A row's spare bits may hold anything, since nothing beyond the grid is inside.
pub fn Field.new(grid: Grid, width: F64, height: F64, take inside: List<u64>) -> Field {
  require inside.size == (grid.rows + 1) * words_per_row(grid)

  Field { grid, width, height, inside }
}

pub inline fn words_per_row(grid: Grid) -> Size { grid.columns / 64 + 1 }

pub fn position(grid: Grid, width: F64, height: F64, column: Int, row: Int) -> Point {
  Point { x: F64(column) / F64(grid.columns) * width, y: F64(row) / F64(grid.rows) * height }
}

fn Field.has(self, column: Int, row: Int) -> Bool {
  0 <= column <= @grid.columns and 0 <= row <= @grid.rows
}

inline fn is_set(word: u64, bit: Int) -> Bool { (word >> bit) & 1 == 1 }

inline fn Field.word(self, row: Int, index: Int) -> u64 {
  @inside[row * words_per_row(@grid) + index]
}

pub fn Field.is_inside(self, column: Int, row: Int) -> Bool {
  claim never panics

  @has(column, row) and is_set(@word(row, column / 64), column % 64)
}

pub table Side | x: Int | y: Int {
  up           | 0      | -1
  right        | 1      | 0
  down         | 0      | 1
  left         | -1     | 0
}

table clockwise(side: Side) -> Side {
  :up    => :right
  :right => :down
  :down  => :left
  :left  => :up
}

// A place where an outline passes between a node that's inside and its neighbor on one side.
pub data Crossing { column: Int, row: Int, side: Side }

fn Field.is_edge(self, at: Crossing) -> Bool {
  @is_inside(at.column, at.row) and not @is_inside(at.column + at.side.x, at.row + at.side.y)
}

// The next crossing, with the inside on the right. Nodes that only meet diagonally aren't joined.
fn Field.next(self, at: Crossing) -> Crossing {
  claim if @is_edge(at) { @is_edge(result) }

  heading = clockwise(at.side)
  column = at.column + heading.x
  row = at.row + heading.y
  if not @is_inside(column, row) {
    Crossing { ..at, side: heading }
  } else if not @is_inside(column + at.side.x, row + at.side.y) {
    Crossing { column, row, side: at.side }
  } else {
    Crossing {
      column: column + at.side.x,
      row: row + at.side.y,
      side: clockwise(clockwise(heading)),
    }
  }
}

// Two paths never merge, so a walk along an edge can only end where it began.
pub proof fn paths_never_merge(field: Field, a: Crossing, b: Crossing) {
  claim if field.is_edge(a) and field.is_edge(b) and field.next(a) == field.next(b) { a == b }
}

// The path follows the edge without a jump, and one more step would close it.
spec fn Field.is_loop(self, path: [Crossing]) -> Bool {
  path.size > 0
    and (every at in path { @is_edge(at) })
    and (every i in 1..path.size { path[i] == @next(path[i - 1]) })
    and @next(path[path.size - 1]) == path[0]
}

// Each crossing of an edge has a number of its own, so a walk can't go on finding new ones.
spec fn Field.number_of(self, at: Crossing) -> Int {
  4 * (at.row * (@grid.columns + 1) + at.column) + Int(at.side)
}

proof fn few_crossings(field: Field, path: [Crossing]) {
  require every at in path { field.is_edge(at) }
  require every i in 0..path.size {
    every j in 0..i { path[i] != path[j] }
  }

  claim path.size <= 4 * field.grid.nodes()

  pigeonhole_in_range(path, at => field.number_of(at), 0, 4 * field.grid.nodes())
}

fn Field.walk(self, start: Crossing) -> List<Crossing> {
  proved require @is_edge(start)
  claim terminates
  claim @is_loop(result) and result[0] == start

  var path: List<Crossing> = [start]
  loop {
    invariant every at in path { @is_edge(at) }
    invariant every i in 1..path.size { path[i] == @next(path[i - 1]) }
    invariant every i in 0..path.size {
      every j in 0..i { path[i] != path[j] }
    }

    decreases 4 * @grid.nodes() - path.size

    at = @next(path[path.size - 1])
    if at == start { return path }
    prove every i in 1..path.size { path[i] != at } by {
      paths_never_merge(self, path[i - 1], path[path.size - 1])
    }

    path.push(at)
    proof few_crossings(self, path)
  }
}

// The places where an edge passes above a node, row by row. Every outline has one.
fn Field.top_edges(self) -> List<Crossing> {
  claim every at in result { at.side is :up and @is_edge(at) }
  claim every at: Crossing {
    if at.side is :up and @is_edge(at) { result.has(at) }
  }

  var edges = List<Crossing>()
  for row in 0..@grid.rows + 1 {
    for index in 0..words_per_row(@grid) {
      if not @may_have_tops(row, index) { continue }
      for column in 64 * index..64 * index + 64 {
        invariant every at: Crossing {
          if at.side is :up
              and @is_edge(at)
              and (at.row < row or at.row == row and at.column < column) {
            edges.has(at)
          }
        }

        at = Crossing { column, row, side: :up }
        if @is_edge(at) { edges.push(at) }
      }
    }
  }

  edges
}

// It rules out 64 nodes at a time.
inline fn Field.may_have_tops(self, row: Int, index: Int) -> Bool {
  require 0 <= row <= @grid.rows, 0 <= index < words_per_row(@grid)
  claim every at: Crossing {
    if at.side is :up and @is_edge(at) and at.row == row and at.column / 64 == index { result }
  }

  above = if row == 0 { 0 } else { @word(row - 1, index) }
  @word(row, index) & ~above != 0
}

fn Field.loops(self) -> List<List<Crossing>> {
  claim terminates
  claim every path in result { @is_loop(path) }
  claim every at: Crossing {
    if at.side is :up and @is_edge(at) { result.any(path => path.has(at)) }
  }

  var loops = List<List<Crossing>>(), traced = Set<Crossing>()
  starts = @top_edges()
  for i, start in starts {
    invariant every path in loops { @is_loop(path) }
    invariant every at in traced { loops.any(path => path.has(at)) }
    invariant every at in starts[..i] { traced.has(at) }

    if traced.has(start) { continue }
    path = @walk(start)
    traced.extend(path.filter(at => at.side is :up))
    loops.push(path)
  }

  loops
}

// An outline stays this far from a node, as a share of the spacing, so that two never touch.
pub const least_share = 0.01

inline fn Field.point(self, at: Crossing, value_at: fn(Int, Int, Point) -> F64) -> Point {
  inner = position(@grid, @width, @height, at.column, at.row)
  column = at.column + at.side.x
  row = at.row + at.side.y
  if not @has(column, row) { return inner }

  outer = position(@grid, @width, @height, column, row)
  inner.toward(
    outer,
    zero_between(value_at(at.column, at.row, inner), value_at(column, row, outer)),
  )
}

// The share of the way from an inner node to an outer one at which the value passes 0.
inline fn zero_between(inner: F64, outer: F64) -> F64 {
  // This fails if the bits and the values disagree about either node.
  require inner > 0.0, outer <= 0.0

  (inner / (inner - outer)).clamp(least_share, 1.0 - least_share)
}

// `value_at` is given a node's column, row and position, and has to be positive at just those that
// are inside. It's asked about the nodes beside an outline, and that's checked for each.
pub fn Field.outlines(self, value_at: fn(Int, Int, Point) -> F64) -> List<Outline> {
  @loops().map(path => Outline { points: path.map(at => @point(at, value_at)) }.simplified())
}
