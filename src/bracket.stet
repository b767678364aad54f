// Designs a bracket from start to finish, and says what came of it.
import ./design { Design, Loading }
import ./geometry { Point }
import ./kerf { Cuts, Leftover }
import ./layout { Layout }
import ./optimize { optimize }
import ./sag { Drop, Sag, estimate_sags }
import ./shape { Shape, follows, smooth_shape }
import ./stiffness { Count, Grid }
import ./struts { ThinSpot, thin_spots }

// It has a sag for each of the design's loadings, unless it's in pieces.
pub data Bracket {
  design: Design,
  grid: Grid,
  shape: Shape,
  thin_spots: List<ThinSpot>,
  sags: List<Sag>,
  cuts: Cuts,
  verdict: Verdict? = none,
}

// What came of the search for the lightest bracket, if the maker gave a max_sag.
pub type Verdict = lightest | none_serves

pub fn Bracket.new(design: Design, elements: Count, rounds: Int) -> Bracket {
  claim if succeeds {
    identical(result.design, design) and follows(design, result.shape)
  }

  claim if succeeds {
    identical(result.shape, optimized_shape(Layout(design, elements), rounds))
      and result.grid == Layout(design, elements).mesh.grid
      and result.verdict is none
  }

  // The struts, the sag and the drops are those of the very shape that's cut, and the loads given.
  claim if succeeds {
    identical(result.thin_spots, thin_spots(result.shape, design.min_strut, design.screw_centers()))
  }

  claim if succeeds {
    identical(result.sags, estimate_sags(Layout(design, elements), result.shape))
  }

  // There's no bracket that the cutter can't cut.
  claim if succeeds {
    Cuts(design, result.shape) returns cuts and identical(result.cuts, cuts)
  }

  layout = Layout(design, elements)
  shape = optimized_shape(layout, rounds)
  Bracket {
    design,
    grid: layout.mesh.grid,
    shape,
    thin_spots: thin_spots(shape, design.min_strut, design.screw_centers()),
    sags: estimate_sags(layout, shape),
    cuts: Cuts(design, shape),
  }
}

// The grids that it works on are freed before the sag needs its own.
pub fn optimized_shape(layout: Layout, rounds: Int) -> Shape {
  claim if succeeds { follows(layout.design, result) }

  densities = optimize(layout, layout.design.min_strut, rounds).densities()
  smooth_shape(layout.design, layout.mesh, densities)
}

pub fn Bracket.summary(self) -> List<Text> {
  percent = 100.0 * @shape.area() / (@design.width * @design.height)
  grams = @shape.area() * @design.thickness * @design.material.density / 1000.0
  var lines: List<Text> = [
    "Space     {@design.width} x {@design.height} mm, as {@grid.columns} x {@grid.rows} elements",
    "Material  {percent.to_fixed(1)}% kept, {grams.to_fixed(0)} g of {@design.thickness} mm {@design.material.name}",
  ]
  if @sags.is_empty() {
    lines.push("Sag       unknown, since the shape is in pieces")
  }

  loadings = @design.loadings()
  for i, sag in @sags {
    if loadings[i].name is some(name) { lines.push("Case      {name}") }
    lines.push(sag_line(sag, loadings[i]))
    for j, rod in sag.rods {
      lines.push(rod_line(rod, @design.rod_loads[j].hole().center()))
    }
  }

  if @verdict == :lightest {
    lines.push("Lightest  keep_percent {@design.keep_percent} meets max_sag")
  }

  if @design.kerf > 0.0 {
    lines.push("Kerf      {@design.kerf} mm allowed for in the cut files")
  }

  lines
}

fn sag_line(sag: Sag, loading: Loading) -> Text {
  "Sag       about {printed_drop(sag.shelf.drop)} mm under {loading.total_kg().round_to(3)} kg, {sag.x.to_fixed(0)} mm from the wall{doubt(sag.shelf.is_rough)}"
}

fn rod_line(rod: Drop, center: Point) -> Text {
  "Rod       drops about {printed_drop(rod.drop)} mm, at {place(center)}{doubt(rod.is_rough)}"
}

pub fn printed_drop(drop: F64) -> Text { drop.to_fixed(3).replace("-0.000", "0.000") }

fn doubt(is_rough: Bool) -> Str {
  if is_rough { ", but it may be more" } else { "" }
}

pub type Warning =
  | pieces(count: Int, smallest_at: Point)
  | thin_strut(ThinSpot)
  | leftover(Leftover)
  | none_serves

pub fn Bracket.warnings(self) -> List<Warning> {
  claim result.any(warning => warning is :pieces(_, _)) == (@shape.pieces().size > 1)
  claim result.any(warning => warning is :thin_strut(_)) == (@thin_spots.size > 0)
  claim every leftover in @cuts.leftovers {
    result.any(warning => identical(warning, :leftover(leftover)))
  }

  claim (result.last() == :none_serves) == (@verdict == :none_serves)

  var warnings = @thin_spots.map(spot => Warning.thin_strut(spot))
    + @cuts.leftovers.map(leftover => Warning.leftover(leftover))
  pieces = @shape.pieces().sorted_by(piece => piece.area())
  if pieces.size > 1 {
    warnings.insert(0, :pieces(pieces.size, pieces[0].points[0]))
  }

  if @verdict == :none_serves { warnings.push(:none_serves) }
  warnings
}

pub fn Warning.message(self, design: Design) -> Text {
  match self {
    :pieces(count, smallest_at) =>
      "the cut shape would fall into {count} pieces, the smallest at {place(smallest_at)}"
    :thin_strut(ThinSpot { center, width }) => "a strut at {place(center)} is {width.to_fixed(2)} mm wide, and min_strut is {design.min_strut}"
    :leftover(Leftover { obstacle, at }) =>
      "the cutter leaves material in keep_clear[{obstacle}], at {place(at)}"
    :none_serves => "no bracket up to keep_percent is both sound and within max_sag"
  }
}

fn place(point: Point) -> Text { "x = {point.x.to_fixed(0)}, y = {point.y.to_fixed(0)}" }
