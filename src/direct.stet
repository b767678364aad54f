// Solves a small sheet exactly, by a Cholesky factorization of its banded stiffness matrix.
//
// The sheet is cut across the middle of its longer side. Each half is eliminated on a core of its
// own, a line of nodes at a time, from its far end toward the cut.
import ./cholesky { BandMatrix }
import ./lanes { Lanes, Pair, add, zeros }
import ./plane { Plane }
import ./sheet { Sheet }
import ./stiffness { Grid, Node }

pub type Factors { halves: [Half; 2] }

type Half {
  matrix: BandMatrix,
  values: List<Lanes>,
  // The matrix's columns from this one on are for the nodes on the cut.
  cut: Size,
  // The sheet's nodes in the matrix's order, which ends with the cut. Each has two unknowns.
  nodes: List<Node>,
  nodes_per_line: Size,
  // The first node's first unknown. Unused ones come before it, so that the cut starts a column.
  first: Size,
  // How many of the nodes take their springs and forces here. Only one half does on the cut.
  owned: Size,
  // This half's share of the work that the last solve's forces do.
  work: F64 = 0.0,
}

fn Half.new(grid: Grid, is_far: Bool) -> Half {
  length = max(grid.columns, grid.rows)
  nodes_per_line = min(grid.columns, grid.rows) + 1
  lines = if is_far { length - length / 2 } else { length / 2 }
  nodes = List.filled_by((lines + 1) * nodes_per_line, i => {
    along = if is_far { length - i / nodes_per_line } else { i / nodes_per_line }
    across = i % nodes_per_line
    if grid.columns <= grid.rows {
      Node { column: across, row: along }
    } else {
      Node { column: along, row: across }
    }
  })

  inner = lines * nodes_per_line
  cut = (2 * inner).ceil_div(8)
  columns = cut + (2 * nodes_per_line).ceil_div(8)
  Half {
    matrix: BandMatrix(columns, 2 * nodes_per_line + 3),
    values: List.filled(columns, zeros),
    cut,
    nodes_per_line,
    first: 8 * cut - 2 * inner,
    owned: if is_far { inner } else { nodes.size },
    nodes,
  }
}

// It has to be refreshed before it's used.
pub fn Factors.new(grid: Grid) -> Factors {
  Factors { halves: [Half(grid, false), Half(grid, true)] }
}

// Every modulus has to be positive, and two nodes or more have to be held.
pub fn Factors.refresh(edit self, sheet: Sheet) {
  @halves.parallel_each((_, edit half) => {
    half.assemble(sheet)
    half.matrix.eliminate(0, half.cut)
  })

  @halves.edit_two(0, 1, (edit near, edit far) => {
    near.matrix.add_corner(far.matrix, near.matrix.columns - near.cut)
    near.matrix.eliminate(near.cut, near.matrix.columns)
  })
}

fn Half.assemble(edit self, sheet: Sheet) {
  @matrix.clear()
  for unused in 0..@first { @matrix.add_entry(unused, unused, 1.0) }
  for unused in @first + 2 * @nodes.size..8 * @matrix.columns {
    @matrix.add_entry(unused, unused, 1.0)
  }

  for i, node in @nodes[..@owned] {
    spring = sheet.springs.row(node.row).first_where(spring => spring.node == node) else continue
    for unknown in @first + 2 * i..@first + 2 * i + 2 {
      @matrix.add_entry(unknown, unknown, spring.stiffness)
    }
  }

  step = @nodes_per_line
  if @nodes.size == step { return }
  entries = @element_matrix(sheet)
  for line in 0..@nodes.size / step - 1 {
    for i in line * step..(line + 1) * step - 1 {
      corner = @cell_after(i)
      modulus = sheet.moduli.from(corner.row)[corner.column / 8][corner.column % 8]
      start = @first + 2 * i
      for a in 0..8 {
        for b in 0..8 {
          if b <= a {
            @matrix.add_entry(
              start + a / 4 * 2 * step + a % 4,
              start + b / 4 * 2 * step + b % 4,
              modulus * entries[a][b],
            )
          }
        }
      }
    }
  }
}

// The top left node of the element between node i, the next, and their neighbors in the next line.
inline fn Half.cell_after(self, i: Size) -> Node {
  (start, end) = (@nodes[i], @nodes[i + @nodes_per_line + 1])
  Node { column: min(start.column, end.column), row: min(start.row, end.row) }
}

// An element's matrix, with its unknowns in this half's order.
fn Half.element_matrix(self, sheet: Sheet) -> [[F64; 8]; 8] {
  corner = @cell_after(0)
  var places = [0; 8]
  for i in 0..8 {
    node = @nodes[i / 4 * @nodes_per_line + i / 2 % 2]
    places[i] = i % 2 * 4 + 2 * (node.row - corner.row) + node.column - corner.column
  }

  matrix = sheet.element.matrix()
  var entries = [[0.0; 8]; 8]
  for a in 0..8 {
    for b in 0..8 { entries[a][b] = matrix[places[a]][places[b]] }
  }

  entries
}

// Returns the work that the forces do.
pub fn Factors.solve(edit self, forces: Plane<Pair>, edit displacements: Plane<Pair>) -> F64 {
  @halves.parallel_each((_, edit half) => half.start(forces))
  @halves.edit_two(0, 1, (edit near, edit far) => near.solve_cut(edit far))
  @halves.parallel_each((_, edit half) => half.matrix.backward(edit half.values, 0, half.cut))

  var work = 0.0
  for half in @halves {
    work += half.work
    for i, node in half.nodes[..half.owned] {
      at = half.first + 2 * i
      edit pair = displacements.from(node.row)[node.column / 8]
      pair.x[node.column % 8] = half.values[at / 8][at % 8]
      pair.y[node.column % 8] = half.values[at / 8][at % 8 + 1]
    }
  }

  work
}

fn Half.start(edit self, forces: Plane<Pair>) {
  @values[@cut..].fill(zeros)
  for i, node in @nodes[..@owned] {
    at = @first + 2 * i
    pair = forces.from(node.row)[node.column / 8]
    @values[at / 8][at % 8] = pair.x[node.column % 8]
    @values[at / 8][at % 8 + 1] = pair.y[node.column % 8]
  }

  @work = @matrix.forward(edit @values, 0, @cut)
}

fn Half.solve_cut(edit self, edit far: Half) {
  for i, share in far.values[far.cut..] { @values[@cut + i] = add(@values[@cut + i], share) }
  @work += @matrix.forward(edit @values, @cut, @matrix.columns)
  @matrix.backward(edit @values, @cut, @matrix.columns)
  far.values[far.cut..].copy_from(@values[@cut..])
}
