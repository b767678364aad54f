// Solves a small sheet exactly, by a Cholesky factorization of its banded stiffness matrix.
import math
import ../stiffness { Grid }
import ./stiffness as plain_stiffness { Sheet }

pub type Factors {
  // Where each of the sheet's unknowns comes in the matrix.
  places: List<Int>,
  // How far from the diagonal an entry can be.
  band: Size,
  // Row i of the lower factor has columns i - band to i. The diagonal holds its own reciprocal.
  entries: List<F64>,
}

// Numbers the nodes along the shorter side first, which keeps the band narrow.
fn places_in_band(grid: Grid) -> List<Int> {
  List.filled_by(grid.unknowns(), unknown => {
    node = unknown % grid.nodes()
    place = if grid.columns <= grid.rows {
      node
    } else {
      node % (grid.columns + 1) * (grid.rows + 1) + node / (grid.columns + 1)
    }

    2 * place + unknown / grid.nodes()
  })
}

// Every modulus has to be positive, and two nodes or more have to be held.
pub fn Factors.new(sheet: Sheet) -> Factors {
  band = 2 * min(sheet.grid.columns, sheet.grid.rows) + 5
  var factors = Factors {
    places: places_in_band(sheet.grid),
    band,
    entries: List.filled(sheet.grid.unknowns() * (band + 1), 0.0),
  }

  factors.assemble(sheet)
  factors.factor()
  factors
}

fn Factors.at(self, row: Int, column: Int) -> Int { (row + 1) * @band + column }

fn Factors.assemble(edit self, sheet: Sheet) {
  grid = sheet.grid
  for unknown in 0..@places.size {
    place = @places[unknown]
    @entries[@at(place, place)] = sheet.springs[unknown % grid.nodes()]
  }

  matrix = plain_stiffness.matrix_of(sheet.element)
  for cell, modulus in sheet.moduli {
    var places = [0; 8]
    for i in 0..8 {
      node = grid.node(cell % grid.columns + i % 2, cell / grid.columns + i / 2 % 2)
      places[i] = @places[i / 4 * grid.nodes() + node]
    }

    for i, row in places {
      for j, column in places {
        if column <= row { @entries[@at(row, column)] += modulus * matrix[i][j] }
      }
    }
  }
}

simd fn Factors.factor(edit self) {
  for row in 0..@places.size {
    first = max(row - @band, 0)
    for column in first..=row {
      left = @entries[@at(row, first)..@at(row, column)]
      above = @entries[@at(column, first)..@at(column, column)]
      rest = @entries[@at(row, column)] - math.dot(left, above)
      @entries[@at(row, column)] = if column == row {
        1.0 / rest.sqrt()
      } else {
        rest * @entries[@at(column, column)]
      }
    }
  }
}

pub simd fn Factors.solve(self, forces: [F64], edit displacements: [F64]) {
  require forces.size == displacements.size

  var values = List.filled(forces.size, 0.0)
  for unknown, place in @places { values[place] = forces[unknown] }

  for row in 0..values.size {
    first = max(row - @band, 0)
    known = math.dot(@entries[@at(row, first)..@at(row, row)], values[first..row])
    values[row] = (values[row] - known) * @entries[@at(row, row)]
  }

  for row in reverse 0..values.size {
    first = max(row - @band, 0)
    value = values[row] * @entries[@at(row, row)]
    values[row] = value
    left = @entries[@at(row, first)..][..row - first]
    edit earlier = values[first..][..row - first]
    for i in 0..left.size { earlier[i] -= value * left[i] }
  }

  for unknown, place in @places { displacements[unknown] = values[place] }
}
