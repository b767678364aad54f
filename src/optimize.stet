// Topology optimization. Each round works out how the piece bends under each loading alone, and
// moves material to where it adds the most stiffness over them all.
//
// The amounts that are moved aren't the piece itself. They're blurred, which rules out
// checkerboards, and then sharpened, more so with each round. Stiffness is judged on a slightly
// thinned piece and cost on a slightly fattened one, so hairline struts and pinholes never pay.
import parallel
import ./blur { Blur, Line }
import ./budget { Allocation, Fill, allocate, full }
import ./lanes { Lanes, zeros }
import ./layout { Layout, is_within_share, role_of, void_modulus }
import ./plane { Band, Bands, Plane }
import ./search { least_fitting, least_without_excess }
import ./shaping { load_sets }
import ./sheet
import ./solver { Solver }
import ./stiffness { Grid }
import ./update { Cells, Kinds, Step }

const first_steepness = 1.0
const last_steepness = 8.0

// The thresholds of the thinned and the fattened piece are this far from a half.
const erosion = 0.2

// The updates only need to know roughly how the piece bends.
const tolerance = 1e-3

// The blur reaches this many times the thinnest strut, and at least this many cells.
const blur_struts = 1.5
const blur_cells = 2.5

pub fn optimize(layout: Layout, min_strut: F64, rounds: Int) -> Allocation {
  claim if succeeds {
    result.roles == layout.roles and result.budget == layout.budget
  }

  // Rules 2 and 3 for the grid, in terms of the design.
  claim if succeeds {
    result.fills.size == layout.mesh.grid.cells()
      and result.fills.sum() <= layout.budget
      and is_within_share(layout.design, layout.mesh, layout.budget)
  }

  claim if succeeds {
    every i, fill in result.fills {
      match role_of(layout.design, layout.mesh.cell(i)) {
        :solid => fill == full
        :empty => fill == 0
        :free => true
      }
    }
  }

  var optimizer = Optimizer(layout, min_strut)
  for round in 0..rounds { optimizer.improve(steepness_at(F64(round) / F64(rounds))) }

  allocate(layout.roles, layout.budget, optimizer.into_piece().fills())
}

// The main struts form while the step is gentle, and the last rounds settle their edges.
fn steepness_at(progress: F64) -> F64 {
  rise = ((progress - 0.25) / 0.6).clamp(0.0, 1.0)
  first_steepness * (last_steepness / first_steepness).pow(rise)
}

fn fill_of(density: F64) -> Fill {
  (density * F64(full)).to_int(0, full) else panic("a density is from 0 to 1")
}

// To save memory, three planes are reused in the course of a round:
// - The sheet's moduli start it as the amounts, blurred along the rows. After the solve they hold
//   the costs.
// - `blurred` holds the blurred amounts, and after the solve the gains.
// - The solver's directions hold the bids.
type Optimizer {
  blur: Blur,
  // The budget, in cells.
  volume: F64,
  solver: Solver,
  bands: Bands,
  parts: List<Part>,
  kinds: Plane<Kinds>,
  amounts: Plane<Lanes>,
  blurred: Plane<Lanes>,
  // The logarithm of the last round's price of material, where the next search starts.
  price: F64 = 0.0,
}

// One band's scratch space, and its shares of the last pass's sums.
type Part {
  band: Band,
  line: Line,
  gains: List<Lanes>,
  costs: List<Lanes>,
  sums: (F64, F64) = (0.0, 0.0),
}

// Starts with the material spread evenly over the free cells.
fn Optimizer.new(layout: Layout, min_strut: F64) -> Optimizer {
  grid = layout.mesh.grid
  volume = F64(layout.budget) / F64(full)
  solid = F64(layout.roles.count(role => role is :solid))
  free = F64(layout.roles.count(role => role is :free))
  share = if solid + free <= volume { 1.0 } else { (volume - solid) / free }

  blur = Blur(layout.mesh, max(blur_struts * min_strut, blur_cells * layout.mesh.cell_size()))
  var kinds = Plane.over(grid, [update.beyond_grid; 8]), amounts = Plane.over(grid, zeros)
  for row in 0..grid.rows {
    edit row_kinds = kinds.row(row)
    edit row_amounts = amounts.row(row)
    for column, role in layout.roles.chunk(row, grid.columns) {
      row_kinds[column / 8][column % 8] = if role is :free { update.free } else { update.fixed }
      row_amounts[column / 8][column % 8] = match role {
        :solid => 1.0
        :free => share
        :empty => 0.0
      }
    }
  }

  var half_blurred = layout.blank_sheet(), line = blur.line()
  half_blurred.moduli.rows(0, grid.rows).copy_from(amounts.rows(0, grid.rows))
  for row in 0..grid.rows { blur.along(edit half_blurred.moduli.row(row), edit line) }

  bands = Bands(grid)
  blank = List.filled(grid.width(), zeros)
  Optimizer {
    blur,
    volume,
    solver: Solver(half_blurred, load_sets(layout)),
    bands,
    parts: List.filled_by(bands.count, i => Part {
      band: bands.get(i),
      line,
      gains: blank,
      costs: blank,
    }),
    kinds,
    amounts,
    blurred: Plane.over(grid, zeros),
  }
}

inline fn cells_in(kinds: Plane<Kinds>, amounts: Plane<Lanes>, from: Int, to: Int) -> Cells {
  Cells { kinds: kinds.rows(from, to), amounts: amounts.rows(from, to) }
}

fn Optimizer.sums(self) -> (F64, F64) {
  (@parts.sum(part => part.sums.0), @parts.sum(part => part.sums.1))
}

fn Optimizer.improve(edit self, steepness: F64) {
  thinning = Step(steepness, 0.5 + erosion)
  @finish_blur()
  @set_moduli(thinning)
  _ = @solver.solve(tolerance)

  // The fattened piece may grow or has to shrink in the same proportion as the real one.
  @weigh_cells(thinning, Step(steepness, 0.5), Step(steepness, 0.5 - erosion))
  (real, fattened) = @sums()
  @move_material((@volume / real - 1.0) * fattened)
}

fn Optimizer.finish_blur(edit self) {
  (bands, width, rows) = (@bands, @amounts.width, @solver.sheet.grid.rows)
  blur = @blur
  half_blurred = @solver.sheet.moduli
  edit all_blurred = @blurred.rows(0, bands.end)
  parallel.each_index(bands.count, index => {
    band = bands.get(index)
    edit blurred = all_blurred.chunk_up_to(index, bands.height * width)
    for row in band.from..min(band.to, rows) {
      blur.down_plane(half_blurred, row, edit blurred.chunk(row - band.from, width))
    }
  })
}

fn Optimizer.set_moduli(edit self, thinning: Step) {
  (bands, width) = (@bands, @amounts.width)
  kinds = @kinds
  amounts = @amounts
  blurred = @blurred
  edit all_moduli = @solver.sheet.moduli.rows(0, bands.end)
  parallel.each_index(bands.count, index => {
    Band { from, to } = bands.get(index)
    edit moduli = all_moduli.chunk_up_to(index, bands.height * width)
    cells = cells_in(kinds, amounts, from, to)
    update.set_moduli(thinning, cells, blurred.rows(from, to), void_modulus, edit moduli)
  })
}

// Works out each cell's gain and cost, and blurs them along the rows. It leaves the real and the
// fattened piece's volumes in the sums.
fn Optimizer.weigh_cells(edit self, thinning: Step, real: Step, fattening: Step) {
  (bands, width, rows) = (@bands, @amounts.width, @solver.sheet.grid.rows)
  blur = @blur
  kinds = @kinds
  amounts = @amounts
  displacements = @solver.displacements
  element = @solver.sheet.element
  edit parts = @parts[..]
  edit all_gains = @blurred.rows(0, bands.end)
  edit all_costs = @solver.sheet.moduli.rows(0, bands.end)
  parallel.each_index(bands.count, index => {
    edit part = parts[index]
    edit gains = all_gains.chunk_up_to(index, bands.height * width)
    edit costs = all_costs.chunk_up_to(index, bands.height * width)
    band = part.band
    cells = cells_in(kinds, amounts, band.from, band.to)
    part.sums = (
      update.volume(real, cells, gains),
      update.set_slopes(thinning, fattening, cells, edit gains, edit costs),
    )
    for row in band.from..min(band.to, rows) {
      edit row_gains = gains.chunk(row - band.from, width)
      part.gains.fill(zeros)
      for moved in displacements {
        sheet.add_energies(element, moved, row, row_gains, edit part.gains)
      }

      row_gains.copy_from(part.gains)
      blur.along(edit row_gains, edit part.line)
      blur.along(edit costs.chunk(row - band.from, width), edit part.line)
    }
  })
}

// The total cost changes by `spare`, as nearly as one round's moves allow.
fn Optimizer.move_material(edit self, spare: F64) {
  @collect_bids()

  // The price of material can be of any magnitude, so the search is for its logarithm.
  @price = least_without_excess(-40.0, 40.0, 22, @price, (lower, higher) => {
    (first, second) = @added_costs(((-lower).exp(), (-higher).exp()))
    (first - spare, second - spare)
  })

  @grant((-@price).exp())
}

// Finishes blurring the gains and costs.
fn Optimizer.collect_bids(edit self) {
  (bands, width, rows) = (@bands, @amounts.width, @solver.sheet.grid.rows)
  blur = @blur
  kinds = @kinds
  amounts = @amounts
  gains = @blurred
  costs = @solver.sheet.moduli
  edit parts = @parts[..]
  edit all_bids = @solver.directions.rows(0, bands.end)
  parallel.each_index(bands.count, index => {
    edit part = parts[index]
    edit bids = all_bids.chunk_up_to(index, bands.height * width)
    for row in part.band.from..min(part.band.to, rows) {
      blur.down_plane(gains, row, edit part.gains)
      blur.down_plane(costs, row, edit part.costs)
      update.set_bids(
        cells_in(kinds, amounts, row, row + 1),
        part.gains,
        part.costs,
        edit bids.chunk(row - part.band.from, width),
      )
    }
  })
}

fn Optimizer.added_costs(edit self, shares: (F64, F64)) -> (F64, F64) {
  rows = @solver.sheet.grid.rows
  amounts = @amounts
  bids = @solver.directions
  @parts.parallel_each((_, edit part) => {
    (from, to) = (min(part.band.from, rows), min(part.band.to, rows))
    part.sums = update.added_costs(amounts.rows(from, to), bids.rows(from, to), shares)
  })

  @sums()
}

// Moves the material, and starts to blur it for the next round.
fn Optimizer.grant(edit self, share: F64) {
  (bands, width) = (@bands, @amounts.width)
  blur = @blur
  kinds = @kinds
  bids = @solver.directions
  edit parts = @parts[..]
  edit all_amounts = @amounts.rows(0, bands.end)
  edit all_half_blurred = @solver.sheet.moduli.rows(0, bands.end)
  parallel.each_index(bands.count, index => {
    edit part = parts[index]
    edit amounts = all_amounts.chunk_up_to(index, bands.height * width)
    edit half_blurred = all_half_blurred.chunk_up_to(index, bands.height * width)
    for i in 0..part.band.to - part.band.from {
      row = part.band.from + i
      update.grant(kinds.row(row), bids.row(row), share, edit amounts.chunk(i, width))
      half_blurred.chunk(i, width).copy_from(amounts.chunk(i, width))
      blur.along(edit half_blurred.chunk(i, width), edit part.line)
    }
  })
}

// What's needed of the optimizer once the rounds are over.
type Piece {
  grid: Grid,
  budget: F64,
  kinds: Plane<Kinds>,
  amounts: Plane<Lanes>,
  blurred: Plane<Lanes>,
}

// This frees the solver.
fn Optimizer.into_piece(take self) -> Piece {
  var optimizer = self
  optimizer.finish_blur()
  Piece {
    grid: optimizer.solver.sheet.grid,
    budget: optimizer.volume,
    kinds: take optimizer.kinds,
    amounts: take optimizer.amounts,
    blurred: take optimizer.blurred,
  }
}

fn Piece.volume_at(self, step: Step) -> F64 {
  bands = Bands(@grid)
  volumes = parallel.filled_by(bands.count, index => {
    Band { from, to } = bands.get(index)
    update.volume(step, cells_in(@kinds, @amounts, from, to), @blurred.rows(from, to))
  })

  volumes.sum()
}

// The fills that the amounts stand for, at the threshold that uses up the budget.
fn Piece.fills(take self) -> List<Fill> {
  // The volume doesn't always fall as the threshold rises, so only bisection will do.
  threshold =
    least_fitting(0.0, 1.0, 20, tried => @volume_at(Step(last_steepness, tried)) <= @budget)
  step = Step(last_steepness, threshold)
  var fills = List<Fill>.filled(@grid.cells(), 0), densities = List.filled(@grid.width(), zeros)
  for row in 0..@grid.rows {
    cells = cells_in(@kinds, @amounts, row, row + 1)
    update.set_densities(step, cells, @blurred.row(row), edit densities)
    for column, edit fill in fills.chunk(row, @grid.columns) {
      fill = fill_of(densities[column / 8][column % 8])
    }
  }

  fills
}
