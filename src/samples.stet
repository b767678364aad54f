// The densities, sampled more finely than the grid and blurred, with what the design demands at
// each sample. The shape's outlines follow one level of this field.
import parallel
import ./blur { Blur }
import ./contour { Field, least_share, position, words_per_row }
import ./design { Design }
import ./geometry { Point, Region, places_near }
import ./lanes { Lanes, lanes, zeros }
import ./layout { Mesh }
import ./outline { Outline }
import ./plane { Band, Bands }
import ./stiffness { Grid }

// A cell is at most twice a hole's margin, so three samples across it keep outlines off the holes.
const samples_per_cell = 3
const smoothing_cells = 3.0

pub type Samples {
  rules: Rules,
  // How many millimeters an edge moves for a unit of density, roughly.
  edge_width: F64,
  band_height: Size,
  parts: List<Part>,
}

// There's a sample at each node of the grid.
type Rules {
  grid: Grid,
  width: F64,
  height: F64,
  spacing: F64,
  solid: List<Region>,
  clear: List<Region>,
}

// A band's rows of samples. The bits are laid out as a Field's are.
type Part { densities: Sparse, is_solid: List<u64>, is_clear: List<u64> }

// Groups of eight samples. All those that are too faint to matter share place 0, which holds zeros.
type Sparse { places: List<u32>, groups: List<Lanes> }

// No level is below a half, and the blur keeps neighboring samples within 0.15 of each other. So a
// sample this faint is never beside an outline, unless a solid region decides its value anyway.
const faint = 0.25

inline fn Sparse.push(edit self, group: Lanes) {
  var is_needed = false
  for k in 0..8 { is_needed = is_needed | (group[k] > faint) }
  @places.push(if is_needed { u32(@groups.size) } else { 0 })
  if is_needed { @groups.push(group) }
}

pub fn Samples.new(design: Design, mesh: Mesh, densities: [F64]) -> Samples {
  grid = Grid {
    columns: samples_per_cell * mesh.grid.columns,
    rows: samples_per_cell * mesh.grid.rows,
  }

  spacing = mesh.cell_size() / F64(samples_per_cell)
  rules = Rules {
    grid,
    width: design.width,
    height: design.height,
    spacing,
    solid: design.solid_regions().map(region => with_room_to_spare(region, spacing)),
    clear: design.clear_regions(),
  }

  bands = Bands(grid)
  parts = parallel.filled_by(bands.count, index => {
    band = Band {
      from: min(bands.get(index).from, grid.rows + 1),
      to: min(bands.get(index).to, grid.rows + 1),
    }

    Part {
      densities: smoothed(rules, mesh, densities, band),
      is_solid: rules.marks(rules.solid, band, 0.0, distance => distance < 0.0),
      is_clear: rules.marks(rules.clear, band, spacing, distance => distance <= spacing),
    }
  })

  Samples {
    rules,
    edge_width: smoothing_cells * mesh.cell_size(),
    band_height: bands.height,
    parts,
  }
}

// An outline gives way to a sample that it would touch, and its straight segments pass inside a
// circle. A solid region grows by more than those two take from it.
fn with_room_to_spare(region: Region, spacing: F64) -> Region {
  for_chords = if region.radius == 0.0 { 0.0 } else { spacing * spacing / (2.0 * region.radius) }
  Region { ..region, radius: region.radius + for_chords + least_share * spacing }
}

inline fn Rules.position(self, column: Int, row: Int) -> Point {
  position(@grid, @width, @height, column, row)
}

// Sets a bit for each sample whose distance to some region passes a test. None beyond `reach` can.
fn Rules.marks(
  self,
  regions: [Region],
  band: Band,
  reach: F64,
  passes: fn(F64) -> Bool,
) -> List<u64> {
  words = words_per_row(@grid)
  var bits = List.filled((band.to - band.from) * words, u64(0))
  for region in regions {
    around = region.radius + reach
    (left, right) = places_near(
      region.low.x,
      region.high.x,
      around,
      @width / F64(@grid.columns),
      @grid.columns + 1,
    )
    (top, bottom) =
      places_near(region.low.y, region.high.y, around, @height / F64(@grid.rows), band.to)
    for row in max(top, band.from)..bottom {
      edit marks = bits.chunk(row - band.from, words)
      for column in left..right {
        if passes(region.distance_to(@position(column, row))) {
          marks[column / 64] |= u64(1) << (column % 64)
        }
      }
    }
  }

  bits
}

// A sample is `share` of the way between two cells' centers. Outside the outermost centers, the
// density stays level.
data Between { first: Size, second: Size, share: F64 }

fn Between.new(distance: F64, cell_size: F64, cells: Int) -> Between {
  at = (distance / cell_size - 0.5).clamp(0.0, F64(cells - 1))
  Between {
    first: at.floor().to_int_clamped(),
    second: at.ceil().to_int_clamped(),
    share: at - at.floor(),
  }
}

inline fn blend(a: F64, b: F64, share: F64) -> F64 { a + share * (b - a) }

// One row of cells, blended at each column of samples.
type Stretched { row: Int = -1, values: List<Lanes> }

fn Stretched.set(edit self, row: Size, cells: [F64], columns: [Between]) {
  if row == @row { return }
  @row = row
  for i, at in columns {
    @values[i / 8][i % 8] = blend(cells[at.first], cells[at.second], at.share)
  }
}

// A band's samples, each the average over just the neighbors that exist, so that the space's own
// edges stay sharp. Only the rows that the blur can still reach are kept while it goes down.
simd fn smoothed(rules: Rules, mesh: Mesh, densities: [F64], band: Band) -> Sparse {
  (grid, width) = (rules.grid, rules.grid.width())
  blur = Blur(
    Mesh {
      grid: Grid { columns: grid.columns + 1, rows: grid.rows + 1 },
      cell_width: mesh.cell_width / F64(samples_per_cell),
      cell_height: mesh.cell_height / F64(samples_per_cell),
    },
    smoothing_cells * mesh.cell_size(),
  )
  reach = blur.reach_down()
  columns = List.filled_by(
    grid.columns + 1,
    column => Between(rules.position(column, 0).x, mesh.cell_width, mesh.grid.columns),
  )

  // It has a row of zeros, a row of ones after blurring, and then the rows that are kept, in a
  // ring.
  kept = min(2 * reach, grid.rows) + 1
  var rows = List.filled((2 + kept) * width + 3, zeros), line = blur.line()
  for column in 0..=grid.columns { rows[width + column / 8][column % 8] = 1.0 }
  blur.along(edit rows.chunk(1, width), edit line)
  var starts = List.filled(grid.rows + 1 + 2 * reach, 0)

  var weights = List.filled(width, zeros), sums = List.filled(width, zeros)
  var out = Sparse { places: [], groups: [zeros] }
  out.places.reserve((band.to - band.from) * width)
  var upper = Stretched { values: weights }, lower = Stretched { values: weights }
  var next = max(band.from - reach, 0)
  for row in band.from..band.to {
    while next <= min(row + reach, grid.rows) {
      at = Between(rules.position(0, next).y, mesh.cell_height, mesh.grid.rows)
      if lower.row == at.first and upper.row != at.first { swap(edit upper, edit lower) }
      upper.set(at.first, densities.chunk(at.first, mesh.grid.columns), columns)
      lower.set(at.second, densities.chunk(at.second, mesh.grid.columns), columns)
      starts[next + reach] = (2 + next % kept) * width
      edit blended = rows[starts[next + reach]..][..width]
      for i in 0..width {
        blended[i] = lanes(k => blend(upper.values[i][k], lower.values[i][k], at.share))
      }

      blur.along(edit blended, edit line)
      next += 1
    }

    if row == band.from or row <= reach or row + reach > grid.rows {
      blur.down_from(rows, row, edit weights, other => if 0 <= other <= grid.rows {
        width
      } else {
        0
      })
    }

    blur.down_from(rows, row, edit sums, other => starts[other + reach])
    for i in 0..width { out.push(lanes(k => sums[i][k] / weights[i][k])) }
  }

  out
}

pub fn Samples.outlines(self, level: F64) -> List<Outline> {
  @field(level).outlines((column, row, point) => @value_at(level, column, row, point))
}

fn Samples.field(self, level: F64) -> Field {
  var inside = List<u64>()
  for part in @parts { part.add_inside(@rules.grid, level, edit inside) }
  Field(@rules.grid, @rules.width, @rules.height, inside)
}

// About how many millimeters a sample is inside the shape.
inline fn Samples.value_at(self, level: F64, column: Int, row: Int, point: Point) -> F64 {
  index = row % @band_height * @rules.grid.width() + column / 8
  densities = @parts[row / @band_height].densities
  depth = (densities.groups[densities.places[index]][column % 8] - level) * @edge_width

  // An outline cuts corners between samples, so it keeps one spacing away from obstacles.
  clearance = distance_to_nearest(@rules.clear, point) - @rules.spacing
  max(-distance_to_nearest(@rules.solid, point), min(clearance, depth))
}

inline fn distance_to_nearest(regions: [Region], point: Point) -> F64 {
  var nearest = F64.infinity()
  for region in regions { nearest = min(nearest, region.distance_to(point)) }
  nearest
}

// Adds a bit for each sample, which is set where `value_at` is positive.
simd fn Part.add_inside(self, grid: Grid, level: F64, edit inside: List<u64>) {
  (width, words) = (grid.width(), words_per_row(grid))
  for row in 0..@densities.places.size / width {
    places = @densities.places.chunk(row, width)
    for word in 0..words {
      var dense: u64 = 0
      for j, place in places[8 * word..].first_items(8) {
        group = @densities.groups[place]
        var bits: u8 = 0
        for k in 0..8 {
          bits |= if group[k] > level { u8(1) << k } else { 0 }
        }

        dense |= u64(bits) << (8 * j)
      }

      inside.push(@is_solid[row * words + word] | (dense & ~@is_clear[row * words + word]))
    }
  }
}
