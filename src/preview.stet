// Pictures of a finished bracket: a sketch for the terminal, and an SVG of it on the wall.
import markup
import ./bracket { Bracket }
import ./cut_files { mm, path_data }
import ./design { Circle, Design, Loading, is_edgewise }
import ./layout { Mesh }
import ./sag { coverage }
import ./shape { Shape }
import ./stiffness { Grid }

const sketch_width = 72
const sketch_height = 56

// Each character shows two square dots, one above the other.
table block(is_top_filled: Bool, is_bottom_filled: Bool) -> Str {
  true  | true  => "█"
  true  | false => "▀"
  false | true  => "▄"
  false | false => " "
}

pub fn sketch(design: Design, shape: Shape) -> List<Text> {
  dot = max(design.width / F64(sketch_width), design.height / F64(sketch_height))
  columns = (design.width / dot).ceil().to_int_clamped(1, sketch_width)
  lines = (design.height / dot / 2.0).ceil().to_int_clamped(1, sketch_height)
  mesh = Mesh { grid: Grid { columns, rows: 2 * lines }, cell_width: dot, cell_height: dot }
  dots = coverage(mesh, shape.all_outlines()).map(share => share >= 0.5)
  List.filled_by(lines, line => {
    top = 2 * line * columns
    copy List
      .filled_by(columns, i => block(dots[top + i], dots[top + columns + i]))
      .join("")
      .trim_end()
  })
}

// Margins, lines and letters are sized in units of a hundredth of the space's longer side.
pub fn svg(bracket: Bracket) -> Text {
  design = bracket.design
  unit = max(design.width, design.height) / 100.0
  captions =
    bracket.summary() + bracket.warnings().map(warning => "Warning: {warning.message(design)}")
  (left, top) = (mm(-8.0 * unit), mm(-18.0 * unit))
  (width, height) = (mm(116.0 * unit), mm(design.height + (26.0 + 4.0 * F64(captions.size)) * unit))

  var parts = surroundings(design, unit)
  cuts = bracket.shape.all_outlines().map(outline => path_data(outline)).join(" ")
  parts.push("<path d='{cuts}' fill='#ead9b5' stroke='#6b5330'/>\n")
  for screw in design.screws { parts.push(screw_mark(screw, unit)) }
  parts.append(load_marks(design, design.loadings()[0], unit))
  for spot in bracket.thin_spots {
    parts.push(
      "<circle cx='{mm(spot.center.x)}' cy='{mm(spot.center.y)}' r='{mm(design.min_strut + unit)}' fill='none' stroke='red'/>\n"
    )
  }

  for i, caption in captions {
    parts.push(
      "<text x='0' y='{mm(design.height + (9.0 + 4.0 * F64(i)) * unit)}'>{caption}</text>\n"
    )
  }

  drawing: Html = """
    <svg xmlns="http://www.w3.org/2000/svg" viewBox="{left} {top} {width} {height}"
      stroke-width="{mm(0.25 * unit)}" font-family="sans-serif" font-size="{mm(2.2 * unit)}">
    <rect x="{left}" y="{top}" width="{width}" height="{height}" fill="white"/>
    {parts}</svg>

    """
  drawing.xml()
}

fn rectangle(x: F64, y: F64, width: F64, height: F64, color: Str) -> Html {
  "<rect x='{mm(x)}' y='{mm(y)}' width='{mm(width)}' height='{mm(height)}' fill='{color}'/>\n"
}

fn circle(at: Circle, color: Str) -> Html {
  "<circle cx='{mm(at.x)}' cy='{mm(at.y)}' r='{mm(at.radius())}' fill='{color}'/>\n"
}

// The space, its obstacles, the wall and the shelf.
fn surroundings(design: Design, unit: F64) -> List<Html> {
  var parts: List<Html> = [rectangle(0.0, 0.0, design.width, design.height, "#f5f5f2")]
  for obstacle in design.keep_clear {
    parts.push(match obstacle {
      :circle(round) => circle(round, "#d5e0ea")
      :box(sides) => rectangle(sides.x, sides.y, sides.width, sides.height, "#d5e0ea")
    })
  }

  parts.push(
    rectangle(-4.0 * unit, -14.0 * unit, 4.0 * unit, design.height + 18.0 * unit, "#c8c8c8")
  )
  parts.push(rectangle(0.0, -3.0 * unit, design.width, 3.0 * unit, "#8a6a43"))
  parts
}

fn screw_mark(screw: Circle, unit: F64) -> Html {
  if not is_edgewise(screw) { return circle(screw, "#555") }
  rectangle(
    -4.0 * unit,
    screw.y - screw.radius(),
    4.0 * unit + screw.diameter,
    screw.diameter,
    "#555",
  )
}

// The shelf's loads are drawn as blocks on it, whose heights show their shares of the weight.
fn load_marks(design: Design, loading: Loading, unit: F64) -> List<Html> {
  var parts = List<Html>()
  for load in loading.shelf_loads {
    height = (4.0 + 8.0 * load.kg / loading.total_kg()) * unit
    width = max(load.to - load.from, unit)
    middle = (load.from + load.to) / 2.0
    parts.push(
      faint(rectangle(middle - width / 2.0, -3.0 * unit - height, width, height, "#3b78b5"))
    )
    parts.push(weight_label(middle, -height, load.kg))
  }

  for i, load in design.rod_loads {
    parts.push(faint(circle(load.hole(), "#3b78b5")))
    parts.push(weight_label(load.x, load.y + unit, loading.rod_kg[i]))
  }

  parts
}

fn faint(part: Html) -> Html { "<g fill-opacity='0.25'>{part}</g>\n" }

fn weight_label(x: F64, y: F64, kg: F64) -> Html {
  "<text x='{mm(x)}' y='{mm(y)}' text-anchor='middle'>{kg} kg</text>\n"
}
