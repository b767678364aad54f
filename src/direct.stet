// Solves a small sheet exactly, by a Cholesky factorization of its banded stiffness matrix.
//
// The sheet is cut across the middle of its longer side. Each half is eliminated on a core of its
// own, a line of nodes at a time, from its far end toward the cut.
import ./cholesky { BandMatrix }
import ./lanes { Lanes, Pair, add, zeros }
import ./plane { Band, Plane }
import ./sheet { Sheet }
import ./stiffness { Grid }

pub type Factors { halves: [Half; 2] }

type Half {
  matrix: BandMatrix,
  values: List<Lanes>,
  order: Order,
  // This half's share of the work that the last solve's forces do.
  work: F64 = 0.0,
  // This keeps the other half off the cache lines that this one writes.
  padding: [u8; 128] = [0; 128],
}

// Where a half's nodes come in its matrix. Each has two unknowns in a row.
type Order {
  // The first unknown of the node at a column and a row is `origin + column * across + row * down`.
  origin: Int,
  across: Int,
  down: Int,
  // The nodes that take their springs and forces here. Only the near half's do on the cut.
  columns: Band,
  rows: Band,
  // The elements, by their top left nodes.
  cell_columns: Band,
  cell_rows: Band,
  // The unknowns that are in use. Unused ones come first, so that the cut starts a column of tiles.
  used: Band,
  cut: Size,
}

fn Half.new(grid: Grid, is_far: Bool) -> Half {
  (length, breadth) = (max(grid.columns, grid.rows), min(grid.columns, grid.rows))
  (middle, line) = (length / 2, 2 * (breadth + 1))
  inner = line * if is_far { length - middle } else { middle }
  cut = inner.ceil_div(8)
  used = Band { from: 8 * cut - inner, to: 8 * cut + line }
  (origin, along) = if is_far { (used.from + length * line, -line) } else { (used.from, line) }
  nodes = if is_far {
    Band { from: middle + 1, to: length + 1 }
  } else {
    Band { from: 0, to: middle + 1 }
  }

  cells = if is_far { Band { from: middle, to: length } } else { Band { from: 0, to: middle } }
  (all_nodes, all_cells) = (Band { from: 0, to: breadth + 1 }, Band { from: 0, to: breadth })
  order = if grid.columns <= grid.rows {
    Order {
      origin,
      across: 2,
      down: along,
      columns: all_nodes,
      rows: nodes,
      cell_columns: all_cells,
      cell_rows: cells,
      used,
      cut,
    }
  } else {
    Order {
      origin,
      across: along,
      down: 2,
      columns: nodes,
      rows: all_nodes,
      cell_columns: cells,
      cell_rows: all_cells,
      used,
      cut,
    }
  }

  // A tile's last column is a node's y, which reaches the y of the next node in the next line.
  columns = used.to.ceil_div(8)
  Half { matrix: BandMatrix(columns, line + 2), values: List.filled(columns, zeros), order }
}

inline fn Order.place(self, column: Int, row: Int) -> Size {
  @origin + column * @across + row * @down
}

// It has to be refreshed before it's used.
pub fn Factors.new(grid: Grid) -> Factors {
  Factors { halves: [Half(grid, false), Half(grid, true)] }
}

type Job = factor(read Sheet) | forward(read Plane<Pair>) | backward

// All the jobs share this one loop, since that keeps each half on the same core, and in its cache.
fn Factors.run(edit self, job: Job) {
  @halves.parallel_each((_, edit half) => match job {
    :factor(sheet) => {
      half.assemble(sheet)
      half.matrix.eliminate(0, half.order.cut)
    }
    :forward(forces) => half.start(forces)
    :backward => half.matrix.backward(edit half.values, 0, half.order.cut)
  })
}

// Every modulus has to be positive, and two nodes or more have to be held.
pub fn Factors.refresh(edit self, sheet: Sheet) {
  @run(:factor(sheet))
  @halves.edit_two(0, 1, (edit near, edit far) => {
    near.matrix.add_corner(far.matrix, near.matrix.columns - near.order.cut)
    near.matrix.eliminate(near.order.cut, near.matrix.columns)
  })
}

fn Half.assemble(edit self, sheet: Sheet) {
  order = @order
  @matrix.clear()
  for unused in 0..order.used.from { @matrix.add_entry(unused, unused, 1.0) }
  for unused in order.used.to..8 * @matrix.columns { @matrix.add_entry(unused, unused, 1.0) }
  for row in order.rows.from..order.rows.to {
    for spring in sheet.springs.row(row) {
      if not order.columns.has(spring.node.column) { continue }
      at = order.place(spring.node.column, row)
      for unknown in at..at + 2 { @matrix.add_entry(unknown, unknown, spring.stiffness) }
    }
  }

  // An element has two neighboring nodes in one line, and two in the next.
  line = max(order.across.abs(), order.down.abs())
  first = min(order.across, 0) + min(order.down, 0)
  entries = order.element_matrix(sheet, first, line)
  for row in order.cell_rows.from..order.cell_rows.to {
    moduli = sheet.moduli.row(row)
    for column in order.cell_columns.from..order.cell_columns.to {
      start = order.place(column, row) + first
      @matrix.add_element(start, start + line, entries, moduli[column / 8][column % 8])
    }
  }
}

// An element's matrix, with its unknowns in the matrix's order.
fn Order.element_matrix(self, sheet: Sheet, first: Int, line: Int) -> [[F64; 8]; 8] {
  var places = [0; 8]
  for i in 0..8 {
    offset = i % 2 * @across + i / 2 % 2 * @down - first
    places[i] = offset / line * 4 + offset % line + i / 4
  }

  var entries = [[0.0; 8]; 8]
  for a, row in sheet.element.matrix() {
    for b, entry in row { entries[places[a]][places[b]] = entry }
  }

  entries
}

// Returns the work that the forces do. `copy_answer` then gives the displacements.
pub fn Factors.solve(edit self, forces: Plane<Pair>) -> F64 {
  @run(:forward(forces))
  @halves.edit_two(0, 1, (edit near, edit far) => near.solve_cut(edit far))
  @run(:backward)
  @halves[0].work + @halves[1].work
}

fn Half.start(edit self, forces: Plane<Pair>) {
  order = @order
  edit values = @values[..]
  for row in order.rows.from..order.rows.to {
    for i in order.columns.from / 8..order.columns.to.ceil_div(8) { forces.row(row).prefetch(i) }
  }

  values.fill(zeros)
  for row in order.rows.from..order.rows.to {
    pairs = forces.row(row)
    for column in order.columns.from..order.columns.to {
      at = order.place(column, row)
      values[at / 8][at % 8] = pairs[column / 8].x[column % 8]
      values[at / 8][at % 8 + 1] = pairs[column / 8].y[column % 8]
    }
  }

  @work = @matrix.forward(edit @values, 0, order.cut)
}

fn Half.solve_cut(edit self, edit far: Half) {
  cut = @order.cut
  edit shares = far.values[far.order.cut..]
  for i, share in shares { @values[cut + i] = add(@values[cut + i], share) }
  @work += @matrix.forward(edit @values, cut, @matrix.columns)
  @matrix.backward(edit @values, cut, @matrix.columns)
  shares.copy_from(@values[cut..])
}

pub fn Factors.copy_answer(self, rows: Band, edit displacements: Plane<Pair>) {
  for half in @halves {
    for i in 0..half.values.size { half.values.prefetch(i) }
  }

  for half in @halves {
    (order, values) = (half.order, half.values[..])
    for row in max(rows.from, order.rows.from)..min(rows.to, order.rows.to) {
      edit pairs = displacements.row(row)
      for column in order.columns.from..order.columns.to {
        at = order.place(column, row)
        pairs[column / 8].x[column % 8] = values[at / 8][at % 8]
        pairs[column / 8].y[column % 8] = values[at / 8][at % 8 + 1]
      }
    }
  }
}
