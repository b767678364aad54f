// Smooths the optimized grid with a whole list for each step, and finds its level by bisection.
import ./blur { Blur }
import ./contour { Field, least_share, position }
import ../design { Circle, Design, Refusal }
import ../geometry { Point, Region }
import ../layout { Mesh }
import ../shape { Shape, allowed_area, without_specks }
import ../stiffness { Grid }
import ../trim { without_obstacles }
import ./update { least_fitting }

// A cell is at most twice a hole's margin, so three samples across it keep outlines off the holes.
const samples_per_cell = 3
const smoothing_cells = 3.0

pub fn smooth_shape(design: Design, mesh: Mesh, densities: [F64]) -> Shape {
  shape = shape_within_budget(design, mesh, densities)
  Shape { ..shape, outlines: without_specks(design, mesh, shape.outlines) }
}

fn shape_within_budget(design: Design, mesh: Mesh, densities: [F64]) -> Shape {
  samples = Samples(design, mesh, densities)
  halfway = samples.shape_at(0.5)
  if halfway.area() <= allowed_area(design) { return halfway }

  // Smoothing has added a little, so draw the edges in. By level 2, only the solid regions are
  // left.
  level =
    least_fitting(0.5, 2.0, 14, tried => samples.shape_at(tried).area() <= allowed_area(design))
  shape = samples.shape_at(level)
  if shape.area() <= allowed_area(design) { return shape }
  fail Refusal { reason: "keep_percent leaves too little for what has to be solid" }
}

type Samples {
  densities: Field,
  // How many millimeters an edge moves for a unit of density, roughly.
  edge_width: F64,
  // How far each sample is inside what has to be solid, and outside what has to be clear.
  solid_depths: List<F64>,
  clearances: List<F64>,
  obstacles: List<Region>,
  holes: List<Circle>,
}

fn Samples.new(design: Design, mesh: Mesh, densities: [F64]) -> Samples {
  grid = Grid {
    columns: samples_per_cell * mesh.grid.columns,
    rows: samples_per_cell * mesh.grid.rows,
  }

  spacing = mesh.cell_size() / F64(samples_per_cell)
  solid = design.solid_regions().map(region => with_room_to_spare(region, spacing))
  clear = design.clear_regions()
  var values = List<F64>(), solid_depths = List<F64>(), clearances = List<F64>()
  for row in 0..=grid.rows {
    for column in 0..=grid.columns {
      point = position(grid, design.width, design.height, column, row)
      values.push(density_at(mesh, densities, point))
      solid_depths.push(-distance_to_nearest(solid, point))

      // An outline cuts corners between samples, so it keeps one spacing away from obstacles.
      clearances.push(distance_to_nearest(clear, point) - spacing)
    }
  }

  Samples {
    densities: Field {
      grid,
      width: design.width,
      height: design.height,
      values: smoothed(mesh, grid, values),
    },
    edge_width: smoothing_cells * mesh.cell_size(),
    solid_depths,
    clearances,
    obstacles: clear,
    holes: design.holes(),
  }
}

// An outline gives way to a sample that it would touch, and its straight segments pass inside a
// circle. A solid region grows by more than those two take from it.
fn with_room_to_spare(region: Region, spacing: F64) -> Region {
  for_chords = if region.radius == 0.0 { 0.0 } else { spacing * spacing / (2.0 * region.radius) }
  Region { ..region, radius: region.radius + for_chords + least_share * spacing }
}

fn distance_to_nearest(regions: [Region], point: Point) -> F64 {
  var nearest = F64.infinity()
  for region in regions { nearest = min(nearest, region.distance_to(point)) }
  nearest
}

// Blends the four nearest cells. Outside the outermost centers, the density stays level.
fn density_at(mesh: Mesh, densities: [F64], point: Point) -> F64 {
  columns = mesh.grid.columns
  x = (point.x / mesh.cell_width - 0.5).clamp(0.0, F64(columns - 1))
  y = (point.y / mesh.cell_height - 0.5).clamp(0.0, F64(mesh.grid.rows - 1))
  (left, right) = (x.floor().to_int_clamped(), x.ceil().to_int_clamped())
  (top, bottom) = (y.floor().to_int_clamped() * columns, y.ceil().to_int_clamped() * columns)
  blend(
    blend(densities[top + left], densities[top + right], x - x.floor()),
    blend(densities[bottom + left], densities[bottom + right], x - x.floor()),
    y - y.floor(),
  )
}

fn blend(a: F64, b: F64, share: F64) -> F64 { a + share * (b - a) }

// Averages over just the neighbors that exist, so that the space's own edges stay sharp.
fn smoothed(mesh: Mesh, grid: Grid, values: [F64]) -> List<F64> {
  blur = Blur(
    Mesh {
      grid: Grid { columns: grid.columns + 1, rows: grid.rows + 1 },
      cell_width: mesh.cell_width / F64(samples_per_cell),
      cell_height: mesh.cell_height / F64(samples_per_cell),
    },
    smoothing_cells * mesh.cell_size(),
  )
  weights = blur.apply(List.filled(values.size, 1.0))
  var sums = blur.apply(values)
  for i, weight in weights { sums[i] /= weight }
  sums
}

fn Samples.shape_at(self, level: F64) -> Shape {
  values = List.filled_by(@solid_depths.size, i => {
    max(@solid_depths[i], min(@clearances[i], (@densities.values[i] - level) * @edge_width))
  })

  outlines = without_obstacles(Field { ..@densities, values }.outlines(), @obstacles)
  Shape { outlines, holes: @holes }
}
