// Traces the edges of the places where a sampled field is positive (marching squares).
import ../geometry { Point }
import ../outline { Outline }
import ../stiffness { Grid }

// A value at each node of a grid. Nothing beyond the grid is inside.
pub data Field { grid: Grid, width: F64, height: F64, values: List<F64> }
  where values.size == grid.nodes()

pub fn position(grid: Grid, width: F64, height: F64, column: Int, row: Int) -> Point {
  Point { x: F64(column) / F64(grid.columns) * width, y: F64(row) / F64(grid.rows) * height }
}

fn Field.has(self, column: Int, row: Int) -> Bool {
  0 <= column <= @grid.columns and 0 <= row <= @grid.rows
}

fn Field.is_inside(self, column: Int, row: Int) -> Bool {
  @has(column, row) and @values[@grid.node(column, row)] > 0.0
}

pub table Side | x: Int | y: Int {
  up           | 0      | -1
  right        | 1      | 0
  down         | 0      | 1
  left         | -1     | 0
}

table clockwise(side: Side) -> Side {
  :up    => :right
  :right => :down
  :down  => :left
  :left  => :up
}

// A place where an outline passes between a node that's inside and its neighbor on one side.
pub data Crossing { column: Int, row: Int, side: Side }

fn Field.is_edge(self, at: Crossing) -> Bool {
  @is_inside(at.column, at.row) and not @is_inside(at.column + at.side.x, at.row + at.side.y)
}

// The next crossing, with the inside on the right. Nodes that only meet diagonally aren't joined.
fn Field.next(self, at: Crossing) -> Crossing {
  heading = clockwise(at.side)
  column = at.column + heading.x
  row = at.row + heading.y
  if not @is_inside(column, row) {
    Crossing { ..at, side: heading }
  } else if not @is_inside(column + at.side.x, row + at.side.y) {
    Crossing { column, row, side: at.side }
  } else {
    Crossing {
      column: column + at.side.x,
      row: row + at.side.y,
      side: clockwise(clockwise(heading)),
    }
  }
}

fn Field.walk(self, start: Crossing) -> List<Crossing> {
  var path: List<Crossing> = [start]
  loop {
    at = @next(path[path.size - 1])
    if at == start { return path }
    path.push(at)
  }
}

// An outline stays this far from a node, as a share of the spacing, so that two never touch.
pub const least_share = 0.01

fn Field.point(self, at: Crossing) -> Point {
  inner = position(@grid, @width, @height, at.column, at.row)
  column = at.column + at.side.x
  row = at.row + at.side.y
  if not @has(column, row) { return inner }

  value = @values[@grid.node(at.column, at.row)]
  share = value / (value - @values[@grid.node(column, row)])
  inner.toward(
    position(@grid, @width, @height, column, row),
    share.clamp(least_share, 1.0 - least_share),
  )
}

pub fn Field.outlines(self) -> List<Outline> {
  // Every outline passes above some node, so it's enough to start at those places.
  var outlines = List<Outline>(), is_traced = List.filled(@values.size, false)
  for row in 0..=@grid.rows {
    for column in 0..=@grid.columns {
      start = Crossing { column, row, side: :up }
      if not @is_edge(start) or is_traced[@grid.node(column, row)] { continue }
      path = @walk(start)
      for at in path {
        if at.side is :up { is_traced[@grid.node(at.column, at.row)] = true }
      }

      outlines.push(Outline { points: path.map(at => @point(at)) }.simplified())
    }
  }

  outlines
}
