// An approximate inverse of the stiffness matrix. Relaxation removes the error that varies from one
// node to the next, and a sheet with half as many elements each way removes the rest.
import ./direct
import ../stiffness { Grid }
import ./stiffness as plain_stiffness { Sheet }

// A sheet with no more nodes than this is solved exactly.
pub const direct_nodes = 1000

pub type Multigrid {
  // From the finest to the last but one.
  levels: List<Level>,
  coarsest: direct.Factors,
}

type Level {
  sheet: Sheet,
  // How far relaxation moves each unknown for a unit of unbalanced force.
  steps: List<F64>,
  resisted: List<F64>,
  coarse_forces: List<F64>,
  coarse_displacements: List<F64>,
}

pub fn Multigrid.new(finest: Sheet, max_direct_nodes: Int) -> Multigrid {
  require max_direct_nodes >= 4

  var levels = List<Level>(), sheet = finest
  while sheet.grid.nodes() > max_direct_nodes {
    coarse = coarsened(sheet)
    levels.push(Level {
      steps: relaxation_steps(sheet),
      resisted: List.filled(sheet.grid.unknowns(), 0.0),
      coarse_forces: List.filled(coarse.grid.unknowns(), 0.0),
      coarse_displacements: List.filled(coarse.grid.unknowns(), 0.0),
      sheet,
    })

    sheet = coarse
  }

  Multigrid { levels, coarsest: direct.Factors(sheet) }
}

// This is symmetric and positive definite in `forces`, as conjugate gradients need it to be.
pub fn Multigrid.estimate(edit self, forces: [F64], edit displacements: [F64]) {
  cycle(edit @levels, @coarsest, forces, edit displacements)
}

fn cycle(edit levels: [Level], coarsest: direct.Factors, forces: [F64], edit displacements: [F64]) {
  if levels.is_empty() { return coarsest.solve(forces, edit displacements) }
  levels[0].cycle(edit levels[1..], coarsest, forces, edit displacements)
}

fn Level.cycle(
  edit self,
  edit coarser: [Level],
  coarsest: direct.Factors,
  forces: [F64],
  edit displacements: [F64],
) {
  @descend(forces, edit displacements)
  cycle(edit coarser, coarsest, @coarse_forces, edit @coarse_displacements)
  @ascend(forces, edit displacements)
}

// Relaxes from rest, and passes the forces that are still unbalanced to the coarser sheet.
simd fn Level.descend(edit self, forces: [F64], edit displacements: [F64]) {
  require forces.size == @steps.size,
    displacements.size == forces.size,
    @resisted.size == forces.size

  for i in 0..forces.size { displacements[i] = @steps[i] * forces[i] }
  @sheet.multiply(displacements, edit @resisted)
  edit unbalanced = @resisted[..forces.size]
  for i in 0..forces.size { unbalanced[i] = forces[i] - unbalanced[i] }
  gather(@sheet.grid, unbalanced, edit @coarse_forces)
}

// Adds the coarser sheet's answer, and relaxes again.
simd fn Level.ascend(edit self, forces: [F64], edit displacements: [F64]) {
  require forces.size == @steps.size,
    displacements.size == forces.size,
    @resisted.size == forces.size

  interpolate(@sheet.grid, @coarse_displacements, edit displacements)
  @sheet.multiply(displacements, edit @resisted)
  for i in 0..forces.size { displacements[i] += @steps[i] * (forces[i] - @resisted[i]) }
}

// Dividing by the sum of a row's magnitudes converges for any factor below 2, whatever the moduli
// and the elements' shape.
const over_relaxation = 1.7

fn relaxation_steps(sheet: Sheet) -> List<F64> {
  grid = sheet.grid
  var around = List.filled(grid.nodes(), 0.0)
  for row in 0..grid.rows {
    moduli = sheet.moduli[row * grid.columns..][..grid.columns]
    for corner in 0..4 {
      edit nodes = around[grid.node(corner % 2, row + corner / 2)..][..grid.columns]
      for i, modulus in moduli { nodes[i] += modulus }
    }
  }

  matrix = plain_stiffness.matrix_of(sheet.element)
  var steps = List<F64>()
  for row in [matrix[0], matrix[4]] {
    magnitude = row.sum(entry => entry.abs()) / over_relaxation
    for node, modulus in around {
      steps.push(1.0 / (magnitude * modulus + sheet.springs[node]))
    }
  }

  steps
}

// Where a side is odd, the last coarse element hangs over the edge.
fn halved(grid: Grid) -> Grid {
  Grid { columns: (grid.columns + 1) / 2, rows: (grid.rows + 1) / 2 }
}

fn coarsened(sheet: Sheet) -> Sheet {
  grid = halved(sheet.grid)
  var moduli = List.filled(grid.cells(), 0.0), springs = List.filled(grid.nodes(), 0.0)
  for row in 0..sheet.grid.rows {
    edit coarse = moduli[row / 2 * grid.columns..][..grid.columns]
    for column, modulus in sheet.moduli[row * sheet.grid.columns..][..sheet.grid.columns] {
      coarse[column / 2] += 0.25 * modulus
    }
  }

  gather(sheet.grid, sheet.springs, edit springs)
  Sheet { grid, element: sheet.element, moduli, springs }
}

// Shares each fine node's value among the coarse nodes around it. This is the transpose of
// `interpolate`. The lists may hold one value for each node or two.
simd fn gather(grid: Grid, fine: [F64], edit coarse: [F64]) {
  half = halved(grid)
  width = grid.columns + 1

  // One row of fine nodes, with zeros on both sides.
  var line = List.filled(2 * half.columns + 3, 0.0)
  for part in 0..fine.size / grid.nodes() {
    values = fine[part * grid.nodes()..]
    for row in 0..=half.rows {
      edit inner = line[1..][..width]
      inner.fill(0.0)
      for fine_row in max(2 * row - 1, 0)..=min(2 * row + 1, grid.rows) {
        add_scaled(
          edit inner,
          if fine_row == 2 * row { 1.0 } else { 0.5 },
          values[fine_row * width..][..width],
        )
      }

      edit out = coarse[part * half.nodes() + half.node(0, row)..][..half.columns + 1]
      for i in 0..out.size {
        out[i] = line[2 * i + 1] + 0.5 * (line[2 * i] + line[2 * i + 2])
      }
    }
  }
}

// Adds to each fine node the bilinear blend of the coarse nodes around it.
simd fn interpolate(grid: Grid, coarse: [F64], edit fine: [F64]) {
  half = halved(grid)
  width = grid.columns + 1
  var line = List.filled(2 * half.columns + 1, 0.0)
  for part in 0..2 {
    edit values = fine[part * grid.nodes()..]
    for row in 0..=half.rows {
      from = coarse[part * half.nodes() + half.node(0, row)..][..half.columns + 1]
      for i in 0..half.columns {
        line[2 * i] = from[i]
        line[2 * i + 1] = 0.5 * (from[i] + from[i + 1])
      }

      line[2 * half.columns] = from[half.columns]
      for fine_row in max(2 * row - 1, 0)..=min(2 * row + 1, grid.rows) {
        add_scaled(
          edit values[fine_row * width..][..width],
          if fine_row == 2 * row { 1.0 } else { 0.5 },
          line[..width],
        )
      }
    }
  }
}

pub inline fn add_scaled(edit sums: [F64], scale: F64, values: [F64]) {
  require values.size == sums.size

  for i in 0..sums.size { sums[i] += scale * values[i] }
}
