// Values over the rows of a grid.
import ./stiffness { Grid }

// Rows of `width` items, each of which stands for eight columns. There are spare rows above and
// below, so that a loop needs no special case at an edge, and may read a little past a row's end.
pub type Plane<T: Plain> { pub readonly width: Size, top: Int, items: List<T> }

const margin = 4

// Has rows `from` up to `to`.
pub fn Plane.new<T: Plain>(width: Size, from: Int, to: Int, blank: T) -> Plane<T> {
  Plane { width, top: from, items: List.filled((to - from) * width + 3, blank) }
}

pub fn Plane.over<T: Plain>(grid: Grid, blank: T) -> Plane<T> {
  Plane.new(grid.width(), -margin, grid.rows + 1 + margin, blank)
}

// All the items from the start of a row on.
pub inline fn Plane.from<T: Plain>(self, row: Int) -> edit [T] { @items[(row - @top) * @width..] }

pub inline fn Plane.rows<T: Plain>(self, from: Int, to: Int) -> edit [T] {
  @items[(from - @top) * @width..(to - @top) * @width]
}

pub inline fn Plane.row<T: Plain>(self, row: Int) -> edit [T] { @rows(row, row + 1) }

// Things that only a few nodes have, such as springs.
pub type ByRow<T: Plain> { rows: List<List<T>> }

pub fn ByRow.new<T: Plain>(grid: Grid, items: [T], row_of: fn(T) -> Int) -> ByRow<T> {
  var rows = List.filled(grid.rows + 1 + 2 * margin, List<T>())
  for item in items { rows[row_of(item) + margin].push(item) }
  ByRow { rows }
}

pub inline fn ByRow.row<T: Plain>(self, row: Int) -> [T] { @rows[row + margin] }

pub fn ByRow.all<T: Plain>(self) -> List<T> { @rows.flatten() }

// How a grid's rows are shared among cores. It depends on the grid alone, so that sums come out the
// same on every machine. Each band has an even number of rows, and the last may run past the grid.
pub data Bands { count: Size, height: Size, end: Size }

// A smaller grid is done before other cores could join in.
const least_shared_nodes = 1500

// A larger one gets four bands for each this many nodes.
const nodes_per_four_bands = 400_000

pub fn Bands.new(grid: Grid) -> Bands {
  pairs = (grid.rows + 1) / 2 + 1
  wanted = if grid.nodes() < least_shared_nodes {
    1
  } else {
    4 * grid.nodes().ceil_div(nodes_per_four_bands)
  }

  height = 2 * max(pairs.ceil_div(wanted), 2)
  Bands { count: (2 * pairs).ceil_div(height), height, end: 2 * pairs }
}

// A band has rows `from` up to `to`.
pub data Band { from: Size, to: Size }

pub inline fn Bands.get(self, index: Int) -> Band {
  Band { from: index * @height, to: min((index + 1) * @height, @end) }
}

pub inline fn Band.has(self, row: Int) -> Bool { @from <= row < @to }
