// Designs a bracket from start to finish, and says what came of it.
import ./design { Design }
import ./layout { Layout }
import ./optimize { optimize }
import ./shape { Shape, allowed_area, smooth_shape }
import ./stiffness { Count, Grid }

pub data Bracket { design: Design, grid: Grid, shape: Shape }

pub fn Bracket.new(design: Design, elements: Count, rounds: Int) -> Bracket {
  claim if succeeds { result.shape.area() <= allowed_area(design) }

  layout = Layout(design, elements)
  allocation = optimize(layout, design.min_strut, rounds)
  shape = smooth_shape(design, layout.mesh, allocation.densities())
  Bracket { design, grid: layout.mesh.grid, shape }
}

pub fn Bracket.summary(self) -> List<Text> {
  percent = 100.0 * @shape.area() / (@design.width * @design.height)
  grams = @shape.area() * @design.thickness * @design.material.density / 1000.0
  [
    "Space     {@design.width} x {@design.height} mm, as {@grid.columns} x {@grid.rows} elements",
    "Material  {percent.to_fixed(1)}% kept, {grams.to_fixed(0)} g of {@design.thickness} mm {@design.material.name}",
  ]
}
