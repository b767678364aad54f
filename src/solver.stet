// Works out how a sheet bends, by conjugate gradients with a multigrid preconditioner.
//
// An iteration passes over the sheet only twice. `advance` moves along the search direction, and
// goes straight on to the first half of the multigrid cycle. `turn` does the second half, and goes
// straight on to the next direction. Neither stores the cycle's answer or a stiffness product.
import parallel
import ./lanes { Pair, add, total, zeros }
import ./multigrid { Ascent, Multigrid, coarsened }
import ./plane { Band, ByRow, Plane }
import ./relaxation { Lines, Relaxation, coarse_rows_for }
import ./sheet { Sheet }
import ./stiffness { Node }

pub data NoConvergence {}

// The force on one node. A node has at most one.
pub data Load { node: Node, x: F64, y: F64 }

// Loads that act together, and the sum of their squares.
type LoadSet { loads: ByRow<Load>, squared: F64 }

pub type Solver {
  // Its moduli may be changed between solves.
  pub sheet: Sheet,
  // How the sheet moves under each set of loads alone. A solve starts from the last one's answer.
  pub displacements: List<Plane<Pair>>,
  sets: List<LoadSet>,
  // Between solves, its rows are free to hold any finite numbers.
  pub directions: Plane<Pair>,
  relaxation: Relaxation,
  // It starts from the next coarser sheet, or else from this one if that can be solved exactly.
  multigrid: Multigrid,
  is_exact: Bool,
  parts: List<Part>,
}

// What one band of rows keeps to itself.
type Part {
  band: Band,
  // The unbalanced forces, from two rows above the band to one below it. Neighboring parts work out
  // the same numbers where they overlap. One more row at each end takes what isn't needed.
  unbalanced: Plane<Pair>,
  // The search direction in the row above the band.
  direction_above: List<Pair>,
  unused: List<Pair>,
  lines: Lines,
  ascent: Ascent,
  // The band's share of the last pass's sum.
  sum: F64 = 0.0,
}

pub fn Solver.new(
  take sheet: Sheet,
  load_sets: [List<Load>],
  max_direct_nodes: Int = multigrid.direct_nodes,
) -> Solver {
  grid = sheet.grid
  is_exact = grid.nodes() <= max_direct_nodes
  relaxation = Relaxation(sheet)
  coarser = Multigrid(if is_exact { sheet } else { coarsened(sheet) }, max_direct_nodes)
  parts = List.filled_by(relaxation.bands.count, index => {
    band = relaxation.bands.get(index)
    line = List.filled(grid.width(), Pair {})
    (from, to) = if is_exact {
      (band.from - 1, band.to)
    } else {
      coarse_rows_for(band.from - 1, band.to)
    }

    Part {
      band,
      unbalanced: Plane(grid.width(), band.from - 3, band.to + 2, Pair {}),
      direction_above: line,
      unused: line,
      lines: Lines(sheet),
      ascent: coarser.ascent(from, to),
    }
  })

  Solver {
    displacements: load_sets.map(_ => Plane.over(grid, Pair {})),
    sets: load_sets.map(loads => LoadSet {
      loads: ByRow(grid, loads, load => load.node.row),
      squared: loads.sum(load => load.x * load.x + load.y * load.y),
    }),
    directions: Plane.over(grid, Pair {}),
    relaxation,
    multigrid: coarser,
    is_exact,
    parts,
    sheet,
  }
}

// Ordinary brackets take a few dozen.
pub const max_iterations = 5000

// Improves the displacements until the unbalanced forces are at most `tolerance` times the applied
// ones, and returns how many iterations that took in all. Each set of loads may take `limit`.
pub fn Solver.solve(edit self, tolerance: F64, limit: Int = max_iterations) -> Int {
  edit coarse = @multigrid.finest().sheet
  if @is_exact {
    coarse.moduli = @sheet.moduli
  } else {
    @relaxation.refresh(@sheet, edit coarse.moduli)
  }

  @multigrid.refresh()

  var iterations = 0
  for set in 0..@sets.size { iterations += @balance(set, tolerance, limit) }
  iterations
}

fn Solver.balance(edit self, set: Int, tolerance: F64, limit: Int) -> Int {
  goal = tolerance * tolerance * @sets[set].squared
  @advance(set, :start)
  var last_error = 0.0
  for iteration in 0..limit {
    if @parts.sum(part => part.sum) <= goal { return iteration }
    error = @parts.sum(part => part.lines.work) + @multigrid.descend()
    @turn(if iteration == 0 { 0.0 } else { error / last_error })
    last_error = error

    step = error / @parts.sum(part => part.sum)
    if not step.is_finite() { break }
    @advance(set, :along(step))
  }

  fail NoConvergence {}
}

type Move = start | along(F64)

// Works out the unbalanced forces after a move, and leaves the sum of their squares in the parts.
fn Solver.advance(edit self, set: Int, move: Move) {
  sheet = @sheet
  relaxation = @relaxation
  loads = @sets[set].loads
  (bands, width, is_exact) = (relaxation.bands, sheet.moduli.width, @is_exact)

  // The start is a move along the displacements. What that adds to the directions is never used.
  if move is :start { swap(edit @directions, edit @displacements[set]) }
  directions = @directions
  step = if move is :along(length) { length } else { 1.0 }

  edit coarse = @multigrid.finest().forces
  shrink = if is_exact { 1 } else { 2 }
  coarse_size = bands.height / shrink * coarse.width
  edit all_coarse = coarse.rows(0, bands.end / shrink)
  edit all_moved = @displacements[set].rows(0, bands.end)
  edit parts = @parts[..]
  parallel.each_index(bands.count, index => {
    edit part = parts[index]
    edit moved = all_moved.chunk_up_to(index, bands.height * width)
    edit passed_on = all_coarse.chunk_up_to(index, coarse_size)
    band = part.band
    if move is :start { part.apply(loads) }

    var squares = 0.0
    for row in band.from - 3..=band.to {
      if band.has(row) {
        squares += move_row(
          sheet,
          row,
          step,
          directions,
          edit part.unbalanced,
          edit moved.chunk(row - band.from, width),
        )
      } else {
        _ = move_row(sheet, row, step, directions, edit part.unbalanced, edit part.unused)
      }

      if not is_exact and row >= band.from - 2 {
        relaxation.descend(sheet, band, row, part.unbalanced, edit part.lines, edit passed_on)
      }
    }

    if is_exact {
      passed_on.copy_from(part.unbalanced.rows(band.from, band.to))
    }

    part.sum = squares
  })

  if move is :start { swap(edit @directions, edit @displacements[set]) }
}

simd fn Part.apply(edit self, loads: ByRow<Load>) {
  for row in @band.from - 3..@band.to + 2 {
    edit forces = @unbalanced.row(row)
    for edit pair in forces { pair = Pair {} }
    for load in loads.row(row) {
      (i, k) = (load.node.column / 8, load.node.column % 8)
      (forces[i].x[k], forces[i].y[k]) = (load.x, load.y)
    }
  }
}

// Moves one row of nodes, and returns the sum of the squares of its unbalanced forces.
simd fn move_row(
  sheet: Sheet,
  row: Int,
  step: F64,
  directions: Plane<Pair>,
  edit unbalanced: Plane<Pair>,
  edit displacements: [Pair],
) -> F64 {
  require displacements.size == sheet.moduli.width

  direction = directions.from(row)[..displacements.size]
  var squares = Pair {}
  sheet.subtract_row(row, step, directions, edit unbalanced, (i, forces) => {
    displacements.prefetch(i + displacements.size)
    squares = squares.plus_product(forces, forces)
    displacements[i] = displacements[i].plus_scaled(direction[i], step)
  })

  squares.total()
}

// Adds the multigrid's estimate to `kept` times the search direction. It leaves that direction's
// product with its own forces in the parts.
fn Solver.turn(edit self, kept: F64) {
  sheet = @sheet
  relaxation = @relaxation
  coarser = @multigrid
  (bands, width, is_exact) = (relaxation.bands, sheet.moduli.width, @is_exact)
  edit all_directions = @directions.rows(0, bands.end)
  edit parts = @parts[..]
  parallel.each_index(bands.count, index => {
    edit part = parts[index]
    edit directions = all_directions.chunk_up_to(index, bands.height * width)
    band = part.band
    coarser.ascend(edit part.ascent)
    coarse = part.ascent.displacements()
    if not is_exact {
      relaxation.start_ascent(sheet, band.from - 1, part.unbalanced, coarse, edit part.lines)
    }

    var energy = 0.0
    for row in band.from - 1..band.to {
      at = row - band.from
      edit direction = if at < 0 { part.direction_above[..] } else { directions.chunk(at, width) }
      if is_exact {
        for i, estimate in coarse.row(row) {
          direction[i] = estimate.plus_scaled(direction[i], kept)
        }
      } else {
        relaxation.ascend(
          sheet,
          row,
          part.unbalanced,
          coarse,
          edit part.lines,
          kept,
          edit direction,
        )
      }

      if at >= 0 {
        above = if at == 0 { part.direction_above[..] } else { directions.chunk(at - 1, width) }
        energy += sheet.row_energy(row - 1, above, directions.chunk(at, width))
      }
    }

    part.sum = energy
  })
}
