// Topology optimization. Each round works out how the piece bends, and moves material to where it
// adds the most stiffness.
//
// The amounts that are moved aren't the piece itself. They're blurred, which rules out
// checkerboards, and then sharpened, more so with each round. Stiffness is judged on a slightly
// thinned piece and cost on a slightly fattened one, so hairline struts and pinholes never pay.
import math
import ./blur { Blur }
import ../budget { Allocation, Fill, allocate, full }
import ../design { Design, ShelfLoad }
import ../fixtures { written_plainly }
import ../flat
import ../layout { Layout, void_modulus }
import ./solver
import ./update { Bounds, Step }

const first_steepness = 1.0
const last_steepness = 8.0

// The thresholds of the thinned and the fattened piece are this far from a half.
const erosion = 0.2

// The updates only need to know roughly how the piece bends.
const tolerance = 1e-3

// The blur reaches this many times the thinnest strut, and at least this many cells.
const blur_struts = 1.5
const blur_cells = 2.5

pub fn optimize(layout: Layout, min_strut: F64, rounds: Int) -> Allocation {
  var optimizer = Optimizer(layout, min_strut)
  for round in 0..rounds {
    optimizer.improve(layout, steepness_at(F64(round) / F64(rounds)))
  }

  allocate(layout.roles, layout.budget, optimizer.piece().map(density => fill_of(density)))
}

// Adds what the shelf loads lack of a tenth of the rod loads, and what each rod lacks of a tenth of
// the shelf loads or of any other rod, as a maker would by hand.
pub fn with_added_weight(design: Design) -> Design {
  var heavier = copy design
  on_shelf = design.shelf_loads.sum(load => load.kg)
  kg = design.rod_loads.sum(load => load.kg) / 10.0 - on_shelf
  if kg > 0.0 {
    heavier.shelf_loads.push(ShelfLoad { kg, from: 0.0, to: design.width })
  }

  for edit rod in heavier.rod_loads {
    rod.kg = max(rod.kg, on_shelf / 10.0)
    for other in design.rod_loads { rod.kg = max(rod.kg, other.kg / 10.0) }
  }

  heavier
}

// The main struts form while the step is gentle, and the last rounds settle their edges.
fn steepness_at(progress: F64) -> F64 {
  rise = ((progress - 0.25) / 0.6).clamp(0.0, 1.0)
  first_steepness * (last_steepness / first_steepness).pow(rise)
}

fn fill_of(density: F64) -> Fill {
  (density * F64(full)).to_int(0, full) else panic("a density is from 0 to 1")
}

type Optimizer {
  blur: Blur,
  bounds: Bounds,
  // The budget, in cells.
  volume: F64,
  amounts: List<F64>,
  cases: List<Case>,
}

// Each solve starts from the last one's answer.
data Case { forces: List<F64>, kg: F64, displacements: List<F64> }

// Its forces add up to 1.
fn Case.new(layout: Layout, design: Design) -> Case {
  Case {
    forces: flat.flat_forces(layout, design),
    kg: design.shelf_loads.sum(load => load.kg) + design.rod_loads.sum(load => load.kg),
    displacements: List.filled(layout.mesh.grid.unknowns(), 0.0),
  }
}

// Starts with the material spread evenly over the free cells.
fn Optimizer.new(layout: Layout, min_strut: F64) -> Optimizer {
  volume = F64(layout.budget) / F64(full)
  solid = F64(layout.roles.count(role => role is :solid))
  free = F64(layout.roles.count(role => role is :free))
  share = if solid + free <= volume { 1.0 } else { (volume - solid) / free }
  Optimizer {
    blur: Blur(layout.mesh, max(blur_struts * min_strut, blur_cells * layout.mesh.cell_size())),
    bounds: Bounds {
      low: layout.roles.map(role => if role is :solid { 1.0 } else { 0.0 }),
      high: layout.roles.map(role => if role is :empty { 0.0 } else { 1.0 }),
    },
    volume,
    amounts: layout.roles.map(role => match role {
      :solid => 1.0
      :free => share
      :empty => 0.0
    }),
    cases: written_plainly(layout.design).map(design => Case(layout, with_added_weight(design))),
  }
}

fn Optimizer.improve(edit self, layout: Layout, steepness: F64) {
  blurred = @blur.apply(@amounts)

  thinning = Step(steepness, 0.5 + erosion)
  thinned = update.densities(thinning, blurred, @bounds)
  sheet = flat.plain_sheet(layout, update.moduli(thinned, void_modulus))

  // Twice the weight drops twice as far, so a case counts as the square of its weight.
  var gains = List.filled(@amounts.size, 0.0), energies = List.filled(@amounts.size, 0.0)
  all_squares = @cases.sum(case => case.kg * case.kg)
  for edit case in @cases {
    _ = solver.solve(sheet, case.forces, edit case.displacements, tolerance)
    sheet.unit_energies(case.displacements, edit energies)
    for i, energy in energies { gains[i] += case.kg * case.kg / all_squares * energy }
  }

  update.weigh_energies(edit gains, thinned, update.slopes(thinning, blurred, @bounds))

  // The fattened piece may grow or has to shrink in the same proportion as the real one.
  fattening = Step(steepness, 0.5 - erosion)
  costs = update.slopes(fattening, blurred, @bounds)
  growth = @volume / @volume_at(Step(steepness, 0.5), blurred) - 1.0
  spare = growth * @volume_at(fattening, blurred)

  update.move_material(edit @amounts, @blur.apply(gains), @blur.apply(costs), @bounds, spare)
}

fn Optimizer.volume_at(self, step: Step, blurred: [F64]) -> F64 {
  math.sum(update.densities(step, blurred, @bounds))
}

// The densities of the piece that the amounts stand for, at the threshold that uses up the budget.
fn Optimizer.piece(self) -> List<F64> {
  blurred = @blur.apply(@amounts)
  threshold = update.least_fitting(
    0.0,
    1.0,
    20,
    tried => @volume_at(Step(last_steepness, tried), blurred) <= @volume,
  )
  update.densities(Step(last_steepness, threshold), blurred, @bounds)
}
