// Pictures of a finished bracket: a sketch for the terminal, and an SVG of it on the wall.
import markup
import ./bracket { Bracket }
import ./coverage { coverage }
import ./cut_files { mm, path_data }
import ./design { Circle, Design, Loading, is_edgewise }
import ./geometry { Point, Region, box }
import ./layout { Mesh }
import ./shape { Shape }
import ./stiffness { Grid }

const sketch_width = 72
const sketch_height = 56

// Each character shows two square dots, one above the other.
table block(is_top_filled: Bool, is_bottom_filled: Bool) -> Str {
  true  | true  => "█"
  true  | false => "▀"
  false | true  => "▄"
  false | false => " "
}

pub fn sketch(design: Design, shape: Shape) -> List<Text> {
  dot = max(design.width / F64(sketch_width), design.height / F64(sketch_height))
  columns = (design.width / dot).ceil().to_int_clamped(1, sketch_width)
  lines = (design.height / dot / 2.0).ceil().to_int_clamped(1, sketch_height)
  mesh = Mesh { grid: Grid { columns, rows: 2 * lines }, cell_width: dot, cell_height: dot }
  dots = coverage(mesh, shape.all_outlines()).map(share => share >= 0.5)
  List.filled_by(lines, line => {
    top = 2 * line * columns
    copy List
      .filled_by(columns, i => block(dots[top + i], dots[top + columns + i]))
      .join("")
      .trim_end()
  })
}

const letter_size = 2.2

// Any cases' panels start here. Like the letters' size, it's in units.
const page_right = 108.0

// Margins, lines and letters are sized in units of a hundredth of the space's longer side.
pub fn svg(bracket: Bracket) -> Text {
  design = bracket.design
  unit = max(design.width, design.height) / 100.0
  captions =
    bracket.summary() + bracket.warnings().map(warning => "Warning: {warning.message(design)}")

  loads = if design.load_cases.is_empty() { load_marks(design, unit) } else { LoadMarks {} }
  var parts = surroundings(design, unit) + piece_marks(bracket, unit) + loads.parts()
  for spot in bracket.thin_spots {
    parts.push(
      "<circle cx='{mm(spot.center.x)}' cy='{mm(spot.center.y)}' r='{mm(design.min_strut + unit)}' fill='none' stroke='red'/>\n"
    )
  }

  // The page grows to hold the loads' labels, and the captions go below them.
  var low = Point { x: -8.0 * unit, y: -18.0 * unit }
  var high = Point { x: page_right * unit, y: design.height + 4.0 * unit }
  for label in loads.labels {
    room = label.room(unit)
    low = Point { x: min(low.x, room.low.x), y: min(low.y, room.low.y - unit) }
    high = Point { x: max(high.x, room.high.x), y: max(high.y, room.high.y) }
  }

  for i, caption in captions {
    parts.push(caption_mark(caption, high.y + (5.0 + 4.0 * F64(i)) * unit, unit))
  }

  panels = case_panels(bracket, high.x, low.y, unit)
  parts.append(panels.parts)

  (left, top) = (mm(low.x), mm(low.y))
  width = mm(high.x - low.x + panels.width)
  height = mm(max(high.y - low.y + (4.0 + 4.0 * F64(captions.size)) * unit, panels.height))
  drawing: Html = """
    <svg xmlns="http://www.w3.org/2000/svg" viewBox="{left} {top} {width} {height}"
      stroke-width="{mm(0.25 * unit)}" font-family="sans-serif" font-size="{mm(letter_size * unit)}">
    <rect x="{left}" y="{top}" width="{width}" height="{height}" fill="white"/>
    {parts}</svg>

    """
  drawing.xml()
}

// One that might run off the page, or into the cases' panels, gets smaller letters.
fn caption_mark(caption: Str, y: F64, unit: F64) -> Html {
  size = page_right / ems(caption)
  if size >= letter_size { return "<text x='0' y='{mm(y)}'>{caption}</text>\n" }

  "<text x='0' y='{mm(y)}' font-size='{mm(size * unit)}'>{caption}</text>\n"
}

fn rectangle(x: F64, y: F64, width: F64, height: F64, color: Str) -> Html {
  "<rect x='{mm(x)}' y='{mm(y)}' width='{mm(width)}' height='{mm(height)}' fill='{color}'/>\n"
}

fn circle(at: Circle, color: Str) -> Html {
  "<circle cx='{mm(at.x)}' cy='{mm(at.y)}' r='{mm(at.radius())}' fill='{color}'/>\n"
}

// The space, its obstacles, the wall and the shelf.
fn surroundings(design: Design, unit: F64) -> List<Html> {
  var parts: List<Html> = [rectangle(0.0, 0.0, design.width, design.height, "#f5f5f2")]
  for obstacle in design.keep_clear {
    parts.push(match obstacle {
      :circle(round) => circle(round, "#d5e0ea")
      :box(sides) => rectangle(sides.x, sides.y, sides.width, sides.height, "#d5e0ea")
    })
  }

  parts.push(
    rectangle(-4.0 * unit, -14.0 * unit, 4.0 * unit, design.height + 18.0 * unit, "#c8c8c8")
  )
  parts.push(shelf_mark(design, unit))
  parts
}

fn shelf_mark(design: Design, unit: F64) -> Html {
  rectangle(0.0, -3.0 * unit, design.width, 3.0 * unit, "#8a6a43")
}

fn piece_marks(bracket: Bracket, unit: F64) -> List<Html> {
  cuts = bracket.shape.all_outlines().map(outline => path_data(outline)).join(" ")
  piece: List<Html> = ["<path d='{cuts}' fill='#ead9b5' stroke='#6b5330'/>\n"]
  piece + bracket.design.screws.map(screw => screw_mark(screw, unit))
}

fn screw_mark(screw: Circle, unit: F64) -> Html {
  if not is_edgewise(screw) { return circle(screw, "#555") }
  rectangle(
    -4.0 * unit,
    screw.y - screw.radius(),
    4.0 * unit + screw.diameter,
    screw.diameter,
    "#555",
  )
}

// At least the text's width in a common font, in letter sizes. An SVG shows a run of spaces as one.
fn ems(text: Str) -> F64 {
  text.words()
    .list()
    .join(" ")
    .char_list()
    .sum(c => if c is ' ' | '.' | ',' | '0'..='9' | 'a'..='l' | 'n'..='v' { 0.65 } else { 1.1 })
}

// A weight, written with the middle of its baseline at `x` and `y`.
data Label { x: F64, y: F64, kg: F64 }

fn Label.text(self) -> Text { "{@kg} kg" }

fn Label.room(self, unit: F64) -> Region {
  size = letter_size * unit
  width = ems(@text()) * size
  box(@x - width / 2.0, @y - size, width, 1.3 * size)
}

data LoadMarks { shapes: List<Html> = [], labels: List<Label> = [] }

fn LoadMarks.add(edit self, shape: Html, label: Label) {
  @shapes.push("<g fill-opacity='0.25'>{shape}</g>\n")
  @labels.push(label)
}

fn LoadMarks.parts(self) -> List<Html> {
  var parts = List<Html>()
  for i, label in @labels {
    parts.push(@shapes[i])
    parts.push(
      "<text x='{mm(label.x)}' y='{mm(label.y)}' text-anchor='middle'>{label.text()}</text>\n"
    )
  }

  parts
}

// If two labels would meet, the loads are drawn in rows, as a case's are.
fn load_marks(design: Design, unit: F64) -> LoadMarks {
  loading = design.loadings()[0]
  marks = load_blocks(design, loading, unit)
  rooms = marks.labels.map(label => label.room(unit))
  for i, room in rooms {
    if rooms[..i].any(other => other.overlaps(room)) {
      return load_rows(design, loading, 1.0, unit)
    }
  }

  marks
}

// The shelf's loads are drawn as blocks on it, whose heights show their shares of the weight.
fn load_blocks(design: Design, loading: Loading, unit: F64) -> LoadMarks {
  var marks = LoadMarks {}
  for load in loading.shelf_loads {
    height = (4.0 + 8.0 * load.kg / loading.total_kg()) * unit
    width = max(load.to - load.from, unit)
    middle = (load.from + load.to) / 2.0
    marks.add(
      rectangle(middle - width / 2.0, -3.0 * unit - height, width, height, "#3b78b5"),
      Label { x: middle, y: -height, kg: load.kg },
    )
  }

  for i, load in design.rod_loads {
    marks.add(circle(load.hole(), "#3b78b5"), Label {
      x: load.x,
      y: load.y + unit,
      kg: loading.rod_kg[i],
    })
  }

  marks
}

// A case's panel shows the bracket at this scale, with letters of the usual size.
const panel_scale = 0.5

// These are in units. A panel has a margin on each side, and a row for its name and for each load.
const panel_width = 68.0
const panel_margin = 9.0
const row_height = 3.5

data Panels { parts: List<Html> = [], width: F64 = 0.0, height: F64 = 0.0 }

// Lays out a panel for each case, two abreast. There are none if the design has no cases.
fn case_panels(bracket: Bracket, left: F64, top: F64, unit: F64) -> Panels {
  design = bracket.design
  if design.load_cases.is_empty() { return Panels {} }

  loadings = design.loadings()
  most_on_shelf = loadings.map(loading => loading.shelf_loads.size).max() else panic("it has cases")
  above = (10.0 + row_height * F64(most_on_shelf)) * unit
  below = panel_scale * design.height + (3.0 + row_height * F64(design.rod_loads.size)) * unit
  width = panel_width * F64(min(loadings.size, 2)) * unit
  height = (above + below) * F64(loadings.size.ceil_div(2))

  // The backing hides any obstacle that reaches this far out of the space.
  var parts: List<Html> = [rectangle(left, top, width, height, "white")]
  for i, loading in loadings {
    x = left + (panel_margin + panel_width * F64(i % 2)) * unit
    y = top + above + (above + below) * F64(i / 2)
    name = name_label(design.load_cases[i].name, loading.shelf_loads.size, unit)
    var rows = load_rows(design, loading, panel_scale, unit)
    for edit label in rows.labels { label.kg = label.kg.round_to(3) }
    (piece, loads) = (miniature(bracket, unit), rows.parts())
    parts.push("<g transform='translate({mm(x)} {mm(y)})'>\n{name}{piece}{loads}</g>\n")
  }

  Panels { parts, width, height }
}

// It's above the shelf's rows of loads. A name that might not fit its panel gets smaller letters.
fn name_label(name: Str, rows: Int, unit: F64) -> Html {
  y = -(4.0 + row_height * F64(rows)) * unit
  size = min(1.2 * letter_size, (panel_width - panel_margin) / ems(name))
  "<text x='0' y='{mm(y)}' font-size='{mm(size * unit)}'>{name}</text>\n"
}

fn miniature(bracket: Bracket, unit: F64) -> Html {
  shelf = shelf_mark(bracket.design, unit)
  "<g transform='scale({panel_scale})'>{shelf}{piece_marks(bracket, unit)}</g>\n"
}

// The shelf's loads are stacked above it, and the rods' hang below the bracket, so that no two
// labels meet.
fn load_rows(design: Design, loading: Loading, scale: F64, unit: F64) -> LoadMarks {
  var marks = LoadMarks {}
  for i, load in loading.shelf_loads {
    bottom = -(3.0 * scale + 0.5 + row_height * F64(i)) * unit
    width = max(scale * (load.to - load.from), 0.5 * unit)
    middle = scale * (load.from + load.to) / 2.0
    marks.add(
      rectangle(middle - width / 2.0, bottom - 3.0 * unit, width, 3.0 * unit, "#3b78b5"),
      Label { x: middle, y: bottom - 0.7 * unit, kg: load.kg },
    )
  }

  for i, rod in design.rod_loads {
    (x, y) = (scale * rod.x, scale * rod.y)
    end = scale * design.height + row_height * F64(i) * unit
    marks.add(rectangle(x - 0.25 * unit, y, 0.5 * unit, end - y, "#3b78b5"), Label {
      x,
      y: end + 2.5 * unit,
      kg: loading.rod_kg[i],
    })
  }

  marks
}
