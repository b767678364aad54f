// Works out how a sheet bends, by conjugate gradients with a multigrid preconditioner.
import math
import ./multigrid { Multigrid, add_scaled }
import ./stiffness { Sheet }

pub data NoConvergence {}

// Ordinary brackets take a few dozen.
const max_iterations = 5000

// Improves `displacements` until the unbalanced forces are at most `tolerance` times the applied
// ones, and returns how many iterations that took.
pub simd fn solve(
  sheet: Sheet,
  forces: [F64],
  edit displacements: [F64],
  tolerance: F64,
  max_direct_nodes: Int = multigrid.direct_nodes,
  limit: Int = max_iterations,
) -> Int {
  require forces.size == sheet.grid.unknowns(), displacements.size == forces.size

  var preconditioner = Multigrid(sheet, max_direct_nodes)
  var unbalanced = copy forces, direction = List.filled(forces.size, 0.0)
  var scratch = List.filled(forces.size, 0.0)
  sheet.multiply(displacements, edit scratch)
  add_scaled(edit unbalanced, -1.0, scratch)

  goal = tolerance * tolerance * math.dot(forces, forces)
  var last_error = 1.0
  for iteration in 0..limit {
    if math.dot(unbalanced, unbalanced) <= goal { return iteration }
    preconditioner.estimate(unbalanced, edit scratch)
    error = math.dot(unbalanced, scratch)
    turn(edit direction, error / last_error, scratch)
    last_error = error

    sheet.multiply(direction, edit scratch)
    step = error / math.dot(direction, scratch)
    if not step.is_finite() { break }
    add_scaled(edit displacements, step, direction)
    add_scaled(edit unbalanced, -step, scratch)
  }

  fail NoConvergence {}
}

inline fn turn(edit direction: [F64], kept: F64, toward: [F64]) {
  require toward.size == direction.size

  for i in 0..direction.size { direction[i] = kept * direction[i] + toward[i] }
}
