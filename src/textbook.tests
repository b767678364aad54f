// The textbook finite element method, which the tests hold the fast code to. It integrates an
// element's 8 × 8 matrix at Gauss points, and shares no arithmetic with the program.
import random
import ./plain/stiffness as plain_stiffness { Sheet }
import ./stiffness { Element, Grid }

// A sheet with random moduli, and what the plain method needs to know about it.
pub data Sample { sheet: Sheet, matrix: [[F64; 8]; 8] }

pub fn random_list(size: Size, edit rng: random.Rng) -> List<F64> {
  List.filled_by(size, _ => 2.0 * rng.float() - 1.0)
}

// Its moduli range from a millionth to 1, and at least its first and last nodes are held.
pub fn random_sample(grid: Grid, edit rng: random.Rng) -> Sample {
  width = 0.5 + rng.float()
  height = 0.5 + rng.float()
  poisson_ratio = 0.45 * rng.float()
  moduli = List.filled_by(grid.cells(), _ => (0.01 + 0.99 * rng.float()).powi(3))
  springs = List.filled_by(
    grid.nodes(),
    node => if node == 0 or node == grid.nodes() - 1 or rng.below(50) == 0 {
      0.1 + rng.float()
    } else {
      0.0
    },
  )
  Sample {
    sheet: Sheet { grid, element: Element.new(width / height, poisson_ratio), moduli, springs },
    matrix: element_matrix(width, height, poisson_ratio),
  }
}

// Each corner's place in an element that reaches from -1 to 1.
const corners = [(-1, -1), (1, -1), (1, 1), (-1, 1)]

fn element_matrix(width: F64, height: F64, poisson_ratio: F64) -> [[F64; 8]; 8] {
  scale = 1.0 / (1.0 - poisson_ratio * poisson_ratio)
  elasticity = [
    [scale, scale * poisson_ratio, 0.0],
    [scale * poisson_ratio, scale, 0.0],
    [0.0, 0.0, scale * (1.0 - poisson_ratio) / 2.0],
  ]
  var matrix = [[0.0; 8]; 8]
  for (point_x, point_y) in corners {
    s = F64(point_x) / F64(3).sqrt()
    t = F64(point_y) / F64(3).sqrt()
    var strains = [[0.0; 8]; 3]
    for corner, (x, y) in corners {
      slope_x = F64(x) * (1.0 + F64(y) * t) / (2.0 * width)
      slope_y = F64(y) * (1.0 + F64(x) * s) / (2.0 * height)
      strains[0][2 * corner] = slope_x
      strains[1][2 * corner + 1] = slope_y
      strains[2][2 * corner] = slope_y
      strains[2][2 * corner + 1] = slope_x
    }

    for i in 0..8 {
      for j in 0..8 {
        for a in 0..3 {
          for b in 0..3 {
            matrix[i][j] += strains[a][i] * elasticity[a][b] * strains[b][j] * width * height / 4.0
          }
        }
      }
    }
  }

  matrix
}

fn unknowns_of(grid: Grid, cell: Int) -> [Int; 8] {
  var unknowns = [0; 8]
  for corner, (x, y) in corners {
    column = cell % grid.columns + (x + 1) / 2
    row = cell / grid.columns + (y + 1) / 2
    unknowns[2 * corner] = row * (grid.columns + 1) + column
    unknowns[2 * corner + 1] = unknowns[2 * corner] + (grid.columns + 1) * (grid.rows + 1)
  }

  unknowns
}

pub fn Sample.product(self, displacements: [F64]) -> List<F64> {
  springs = @sheet.springs
  var forces = List.filled_by(displacements.size, i => springs[i % springs.size] * displacements[i])
  for cell, modulus in @sheet.moduli {
    unknowns = unknowns_of(@sheet.grid, cell)
    for i in 0..8 {
      for j in 0..8 {
        forces[unknowns[i]] += modulus * @matrix[i][j] * displacements[unknowns[j]]
      }
    }
  }

  forces
}

pub fn Sample.unit_energy(self, cell: Int, displacements: [F64]) -> F64 {
  unknowns = unknowns_of(@sheet.grid, cell)
  var energy = 0.0
  for i in 0..8 {
    for j in 0..8 {
      energy += displacements[unknowns[i]] * @matrix[i][j] * displacements[unknowns[j]]
    }
  }

  energy
}

pub fn are_near(found: [F64], expected: [F64], tolerance: F64) -> Bool {
  found.size == expected.size
    and every i in 0..found.size { (found[i] - expected[i]).abs() <= tolerance }
}
