// A sheet's stiffness products. The matrix is never stored: a product is worked out along each row
// of elements, eight neighbors at a time. Element i of a row is between its nodes i and i + 1.
import ./lanes {
  Lanes, Pair, minus_scaled, multiply, plus_product, plus_scaled, scaled, shifted_right, total,
  zeros,
}
import ./plane { ByRow, Plane }
import ./stiffness { Element, Grid, Node }

// It holds a node to the ground. A node has at most one.
pub data Spring { node: Node, stiffness: F64 }

// The moduli are 0 beyond the grid, so whatever displacements are there make no difference.
pub type Sheet {
  pub readonly grid: Grid,
  pub readonly element: Element,
  pub moduli: Plane<Lanes>,
  pub readonly springs: ByRow<Spring>,
  ratios: Ratios,
}

// Its moduli have yet to be set.
pub fn Sheet.new(grid: Grid, element: Element, springs: [Spring]) -> Sheet {
  Sheet {
    grid,
    element,
    moduli: Plane.over(grid, zeros),
    springs: ByRow(grid, springs, spring => spring.node.row),
    ratios: Ratios(element),
  }
}

// The sums and the differences of the displacements below and above a row of elements.
data Sides { sums: Pair = Pair {}, rises: Pair = Pair {} }

inline fn Sides.new(top: Pair, bottom: Pair) -> Sides {
  Sides { sums: bottom.plus(top), rises: bottom.minus(top) }
}

// How the displacements vary over an element's corners: from left to right, from top to bottom, and
// between the two diagonals.
data Modes { across: Pair, down: Pair, twist: Pair }

inline fn Modes.new(left: Sides, right: Sides) -> Modes {
  Modes {
    across: right.sums.minus(left.sums),
    down: right.rises.plus(left.rises),
    twist: right.rises.minus(left.rises),
  }
}

inline fn Sides.modes_before(self, next: Sides) -> Modes {
  Modes(self, Sides { sums: @sums.shifted_left(next.sums), rises: @rises.shifted_left(next.rises) })
}

// The ratios of an element's constants that a Sweep needs, for the x and the y part.
data Ratios {
  shear: F64,
  stretch: (F64, F64),
  twist: (F64, F64),
  down: (F64, F64),
  across: (F64, F64),
}

inline fn Ratios.new(e: Element) -> Ratios {
  Ratios {
    shear: e.shear_both / e.shear_x,
    stretch: (e.stretch_both / e.stretch_x, e.stretch_both / e.stretch_y),
    twist: (e.twist_x / e.shear_x, e.twist_y / e.stretch_y),
    down: (e.shear_x / e.stretch_x, e.stretch_y / e.shear_both),
    across: (e.stretch_x, e.shear_both),
  }
}

// A product that's under way along one row of elements.
pub type Sweep {
  ratios: Ratios,
  scale: F64,
  sides: Sides,
  // The last eight elements' forces on the nodes at their right.
  across: Pair = Pair {},
  down: Pair = Pair {},
}

// `top` and `bottom` are the displacements of the first eight nodes above and below the row.
pub inline fn Sweep.new(sheet: Sheet, scale: F64, top: Pair, bottom: Pair) -> Sweep {
  Sweep { ratios: sheet.ratios, scale, sides: Sides(top, bottom) }
}

// Takes `scale` times the row's forces on eight nodes from `upper`, and those on the eight below
// from `lower`. It has to be given the displacements of the eight after those.
pub inline fn Sweep.advance(
  edit self,
  moduli: Lanes,
  next_top: Pair,
  next_bottom: Pair,
  upper: Pair,
  lower: Pair,
) -> (Pair, Pair) {
  next = Sides(next_top, next_bottom)
  modes = @sides.modes_before(next)

  // Each force leaves out one of the element's constants, until a later addition can multiply by it
  // for nothing. The two directions' shear forces then are the same.
  shear = multiply(moduli, plus_scaled(modes.down.x, modes.across.y, @ratios.shear))
  stretch_x = multiply(moduli, plus_scaled(modes.across.x, modes.down.y, @ratios.stretch.0))
  stretch_y = multiply(moduli, plus_scaled(modes.down.y, modes.across.x, @ratios.stretch.1))
  twist = Pair { x: multiply(moduli, modes.twist.x), y: multiply(moduli, modes.twist.y) }
  across = Pair { x: stretch_x, y: shear }
  down = Pair { x: shear, y: stretch_y }
  down_right = plus_each(down, twist, @ratios.twist)

  // Each node adds up its share of the elements on its left and right.
  node_across = across.shifted_right(@across).minus(across)
  node_down = down_right.shifted_right(@down).plus(minus_each(down, twist, @ratios.twist))
  (@sides, @across, @down) = (next, across, down_right)

  scales = (@scale * @ratios.across.0, @scale * @ratios.across.1)
  (
    minus_each(upper, minus_each(node_across, node_down, @ratios.down), scales),
    minus_each(lower, plus_each(node_across, node_down, @ratios.down), scales),
  )
}

inline fn plus_each(sums: Pair, a: Pair, scales: (F64, F64)) -> Pair {
  Pair { x: plus_scaled(sums.x, a.x, scales.0), y: plus_scaled(sums.y, a.y, scales.1) }
}

inline fn minus_each(sums: Pair, a: Pair, scales: (F64, F64)) -> Pair {
  Pair { x: minus_scaled(sums.x, a.x, scales.0), y: minus_scaled(sums.y, a.y, scales.1) }
}

// Takes `scale` times the forces of one row's springs from `forces`.
pub inline fn Sheet.subtract_springs(
  self,
  row: Int,
  scale: F64,
  displacements: [Pair],
  edit forces: [Pair],
) {
  for spring in @springs.row(row) {
    (i, k) = (spring.node.column / 8, spring.node.column % 8)
    forces[i].x[k] -= scale * spring.stiffness * displacements[i].x[k]
    forces[i].y[k] -= scale * spring.stiffness * displacements[i].y[k]
  }
}

// Takes `scale` times the forces of a row of elements, and of the springs above it, from `forces`.
// If the row before has been done, that finishes the nodes above, and their forces are passed on.
pub inline fn Sheet.subtract_row(
  self,
  row: Int,
  scale: F64,
  displacements: Plane<Pair>,
  edit forces: Plane<Pair>,
  finished: fn(Size, Pair),
) {
  width = @moduli.width
  moduli = @moduli.from(row)[..width]
  top = displacements.from(row)[..width + 1]
  bottom = displacements.from(row + 1)[..width + 1]
  edit both = forces.from(row)
  @subtract_springs(row, scale, top, edit both)
  both.edit_split(width, (edit upper, edit rest) => {
    edit lower = rest[..width]
    var sweep = Sweep(self, scale, top[0], bottom[0])
    for i in 0..width {
      (above, below) = sweep.advance(moduli[i], top[i + 1], bottom[i + 1], upper[i], lower[i])
      (upper[i], lower[i]) = (above, below)
      bottom.prefetch(i + width)
      finished(i, above)
    }
  })
}

// Twice the energy that each element would hold at unit modulus, as a sum of squares.
inline fn energies_of(e: Element, ratios: Ratios, modes: Modes) -> Lanes {
  coupling = ratios.stretch.0
  stretch = plus_scaled(modes.across.x, modes.down.y, coupling)
  shear = plus_scaled(modes.down.x, modes.across.y, ratios.shear)
  var energies = multiply(scaled(stretch, e.stretch_x), stretch)
  energies = plus_square(energies, modes.down.y, e.stretch_y - coupling * e.stretch_both)
  energies = plus_square(energies, shear, e.shear_x)
  energies = plus_square(energies, modes.twist.x, e.twist_x)
  plus_square(energies, modes.twist.y, e.twist_y)
}

inline fn plus_square(sums: Lanes, a: Lanes, scale: F64) -> Lanes {
  plus_product(sums, scaled(a, scale), a)
}

// Adds `weights` times twice the energy that each element of a row would hold at unit modulus.
// That energy is how much less the loads would sink for a little more stiffness there.
pub simd fn add_energies(
  element: Element,
  displacements: Plane<Pair>,
  row: Int,
  weights: [Lanes],
  edit sums: [Lanes],
) {
  require sums.size == weights.size

  ratios = Ratios(element)
  top = displacements.from(row)[..weights.size + 1]
  bottom = displacements.from(row + 1)[..weights.size + 1]
  var sides = Sides(top[0], bottom[0])
  for i in 0..weights.size {
    next = Sides(top[i + 1], bottom[i + 1])
    sums[i] =
      plus_product(sums[i], weights[i], energies_of(element, ratios, sides.modes_before(next)))
    sides = next
  }
}

// Twice the energy in a row of elements and in the springs below it. Over all rows, that adds up to
// the displacements times their forces, with less work than a product takes.
pub simd fn Sheet.row_energy(self, row: Int, top: [Pair], bottom: [Pair]) -> F64 {
  require top.size == @moduli.width, bottom.size == top.size

  // Each pass takes the elements on the left of eight nodes, so it reads nothing beyond the row.
  (element, ratios) = (@element, @ratios)
  moduli = @moduli.from(row)[..top.size]
  var sums = zeros, last = Sides {}, last_moduli = zeros
  for i in 0..top.size {
    right = Sides(top[i], bottom[i])
    bottom.prefetch(i + top.size)
    moduli.prefetch(i + 2 * top.size)
    left = Sides {
      sums: right.sums.shifted_right(last.sums),
      rises: right.rises.shifted_right(last.rises),
    }

    sums = plus_product(
      sums,
      shifted_right(last_moduli, moduli[i]),
      energies_of(element, ratios, Modes(left, right)),
    )
    (last, last_moduli) = (right, moduli[i])
  }

  var held = 0.0
  for spring in @springs.row(row + 1) {
    (i, k) = (spring.node.column / 8, spring.node.column % 8)
    held += spring.stiffness * (bottom[i].x[k].powi(2) + bottom[i].y[k].powi(2))
  }

  total(sums) + held
}
