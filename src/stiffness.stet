// A flat sheet's grid of equal rectangular elements (bilinear, in plane stress), and the stiffness
// of one of them. Elements and nodes are numbered row by row from the top left.

pub type Count = Int where 1 <= it <= 1 << 24

pub data Grid { columns: Count, rows: Count }

pub fn Grid.cells(self) -> Size { @columns * @rows }
pub fn Grid.nodes(self) -> Size { (@columns + 1) * (@rows + 1) }
pub fn Grid.unknowns(self) -> Size { 2 * @nodes() }

// How many groups of eight a row of nodes takes.
pub fn Grid.width(self) -> Size { @columns / 8 + 1 }

// Where a side is odd, the last coarse element hangs over the edge.
pub fn Grid.halved(self) -> Grid { Grid { columns: (@columns + 1) / 2, rows: (@rows + 1) / 2 } }

pub data Node { column: Size, row: Size }

pub fn Grid.node(self, column: Int, row: Int) -> Int { row * (@columns + 1) + column }

// An element of unit modulus and thickness. In terms of how the displacements vary across it, down
// it and between its diagonals, its 8 × 8 matrix has only these different entries.
pub data Element {
  stretch_x: F64,
  stretch_y: F64,
  stretch_both: F64,
  shear_x: F64,
  shear_y: F64,
  shear_both: F64,
  twist_x: F64,
  twist_y: F64,
}

// `aspect` is the element's width divided by its height. Its size makes no difference.
pub fn Element.new(aspect: F64, poisson_ratio: F64) -> Element {
  stretch = 0.25 / (1.0 - poisson_ratio * poisson_ratio)
  shear = 0.125 / (1.0 + poisson_ratio)
  Element {
    stretch_x: stretch / aspect,
    stretch_y: stretch * aspect,
    stretch_both: stretch * poisson_ratio,
    shear_x: shear * aspect,
    shear_y: shear / aspect,
    shear_both: shear,
    twist_x: (stretch / aspect + shear * aspect) / 3.0,
    twist_y: (stretch * aspect + shear / aspect) / 3.0,
  }
}

// The element's 8 × 8 matrix. Its unknowns are the x parts of its corners, row by row, and then
// their y parts.
pub fn Element.matrix(self) -> [[F64; 8]; 8] {
  across = [-1.0, 1.0, -1.0, 1.0]
  down = [-1.0, -1.0, 1.0, 1.0]
  var matrix = [[0.0; 8]; 8]
  for i in 0..4 {
    for j in 0..4 {
      (acrosses, downs) = (across[i] * across[j], down[i] * down[j])
      matrix[i][j] = @stretch_x * acrosses + @shear_x * downs + @twist_x * acrosses * downs
      matrix[i + 4][j + 4] = @shear_y * acrosses + @stretch_y * downs + @twist_y * acrosses * downs
      matrix[i][j + 4] = @stretch_both * across[i] * down[j] + @shear_both * down[i] * across[j]
      matrix[j + 4][i] = matrix[i][j + 4]
    }
  }

  matrix
}
