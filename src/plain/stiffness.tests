// Stiffness products a row of elements at a time, on flat lists. A list of displacements or forces
// has the x part of every node, and then the y part of every node.
import ../stiffness { Element, Grid }

// How one direction's displacement varies over an element's corners: from left to right, from top
// to bottom, and between the two diagonals. The forces that answer them have the same three parts.
data Modes { across: F64, down: F64, twist: F64 }

inline fn modes(top_left: F64, top_right: F64, bottom_left: F64, bottom_right: F64) -> Modes {
  top = top_right - top_left
  bottom = bottom_right - bottom_left
  Modes {
    across: top + bottom,
    down: (bottom_left - top_left) + (bottom_right - top_right),
    twist: bottom - top,
  }
}

inline fn Modes.dot(self, other: Modes) -> F64 {
  @across * other.across + @down * other.down + @twist * other.twist
}

inline fn Element.forces(self, x: Modes, y: Modes, modulus: F64) -> (Modes, Modes) {
  (
    Modes {
      across: modulus * (@stretch_x * x.across + @stretch_both * y.down),
      down: modulus * (@shear_x * x.down + @shear_both * y.across),
      twist: modulus * @twist_x * x.twist,
    },
    Modes {
      across: modulus * (@shear_y * y.across + @shear_both * x.down),
      down: modulus * (@stretch_y * y.down + @stretch_both * x.across),
      twist: modulus * @twist_y * y.twist,
    },
  )
}

// A sheet with a modulus for each element, which is held by a spring to the ground at each node.
pub data Sheet { grid: Grid, element: Element, moduli: List<F64>, springs: List<F64> }

// Elements are taken in runs of this many, so that their forces stay in the fastest cache.
const run = 128

// Sets `forces` to the stiffness matrix times `displacements`.
pub simd fn Sheet.multiply(self, displacements: [F64], edit forces: [F64]) {
  require displacements.size == @grid.unknowns(), forces.size == displacements.size

  nodes = @grid.nodes()
  spring_forces(@springs, displacements[..nodes], edit forces[..nodes])
  spring_forces(@springs, displacements[nodes..], edit forces[nodes..])

  // Each element's forces go in one pass, and each node adds up its share of them in another, so
  // that no two lanes write to one node. Place 0 and the place after the last element hold zeros.
  var x_forces = RunForces {}, y_forces = RunForces {}
  element = @element
  stride = @grid.columns + 1
  for row in 0..@grid.rows {
    for column in 0..@grid.columns by run {
      count = min(run, @grid.columns - column)
      top = @grid.node(column, row)
      bottom = @grid.node(column, row + 1)
      moduli = @moduli[row * @grid.columns + column..][..count]
      x_top = displacements[top..][..count + 1]
      x_bottom = displacements[bottom..][..count + 1]
      y_top = displacements[nodes + top..][..count + 1]
      y_bottom = displacements[nodes + bottom..][..count + 1]
      for i in 0..count {
        (x, y) =
          element.forces(modes_at(x_top, x_bottom, i), modes_at(y_top, y_bottom, i), moduli[i])
        x_forces.put(i + 1, x)
        y_forces.put(i + 1, y)
      }

      x_forces.put(count + 1, no_forces)
      y_forces.put(count + 1, no_forces)
      edit x_nodes = forces[top..]
      x_forces.add_to(edit x_nodes[..stride], edit x_nodes[stride..], count + 1)
      edit y_nodes = forces[nodes + top..]
      y_forces.add_to(edit y_nodes[..stride], edit y_nodes[stride..], count + 1)
    }
  }
}

inline fn modes_at(top: [F64], bottom: [F64], i: Size) -> Modes {
  require i + 1 < top.size, i + 1 < bottom.size

  modes(top[i], top[i + 1], bottom[i], bottom[i + 1])
}

inline fn spring_forces(springs: [F64], displacements: [F64], edit forces: [F64]) {
  require displacements.size == springs.size, forces.size == springs.size

  for i in 0..springs.size { forces[i] = springs[i] * displacements[i] }
}

const no_forces = Modes { across: 0.0, down: 0.0, twist: 0.0 }

// One direction's forces from a run of elements.
type RunForces {
  across: [F64; run + 2] = [0.0; run + 2],
  down: [F64; run + 2] = [0.0; run + 2],
  twist: [F64; run + 2] = [0.0; run + 2],
}

inline fn RunForces.put(edit self, at: Size, forces: Modes) {
  require at < run + 2

  @across[at] = forces.across
  @down[at] = forces.down
  @twist[at] = forces.twist
}

// Adds to the first `count` nodes above and below the run. Node i has the element in place i on its
// left, and the one in place i + 1 on its right.
inline fn RunForces.add_to(self, edit top: [F64], edit bottom: [F64], count: Size) {
  require count <= run + 1, count <= top.size, count <= bottom.size

  for i in 0..count {
    across = @across[i] - @across[i + 1]
    down = (@down[i] + @down[i + 1]) + (@twist[i] - @twist[i + 1])
    top[i] += across - down
    bottom[i] += across + down
  }
}

// Sets `energies` to twice the energy that each element would hold at unit modulus. That's how much
// less the loads would sink for a little more stiffness there.
pub simd fn Sheet.unit_energies(self, displacements: [F64], edit energies: [F64]) {
  require displacements.size == @grid.unknowns(), energies.size == @grid.cells()

  nodes = @grid.nodes()
  columns = @grid.columns
  element = @element
  for row in 0..@grid.rows {
    top = @grid.node(0, row)
    bottom = @grid.node(0, row + 1)
    x_top = displacements[top..][..columns + 1]
    x_bottom = displacements[bottom..][..columns + 1]
    y_top = displacements[nodes + top..][..columns + 1]
    y_bottom = displacements[nodes + bottom..][..columns + 1]
    edit out = energies[row * columns..][..columns]
    for i in 0..columns {
      x = modes_at(x_top, x_bottom, i)
      y = modes_at(y_top, y_bottom, i)
      (x_forces, y_forces) = element.forces(x, y, 1.0)
      out[i] = x.dot(x_forces) + y.dot(y_forces)
    }
  }
}

// The element's 8 × 8 matrix, with its unknowns numbered as on a grid of one element.
pub fn matrix_of(element: Element) -> [[F64; 8]; 8] {
  alone = Sheet {
    grid: Grid { columns: 1, rows: 1 },
    element,
    moduli: [1.0],
    springs: List.filled(4, 0.0),
  }

  var matrix = [[0.0; 8]; 8]
  for i in 0..8 {
    var displacements = [0.0; 8]
    displacements[i] = 1.0
    alone.multiply(displacements, edit matrix[i])
  }

  matrix
}
