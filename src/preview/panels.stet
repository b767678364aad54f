// Draws a panel for each case, with a small bracket under that case's loads.
import markup
import ../bracket { Bracket }
import ../cut_files { mm }
import ../design { Loading, ShelfLoad }
import ./letters { ems, letter_size }
import ./loads { load_rows, row_height }
import ./scene { piece_marks, rectangle, shelf_mark }

// A case's panel shows the bracket at this scale, with letters of the usual size.
const panel_scale = 0.5

// These are in units. A panel has a margin on each side, and a row for its name and for each load.
const panel_width = 68.0
const panel_margin = 9.0

internal data Panels { parts: List<Html> = [], width: F64 = 0.0, height: F64 = 0.0 }

// Lays out a panel for each case, two abreast. There are none if the design has no cases.
internal fn case_panels(bracket: Bracket, left: F64, top: F64, unit: F64) -> Panels {
  design = bracket.design
  if design.load_cases.is_empty() { return Panels {} }

  loadings = design.loadings()
  most_on_shelf = loadings.map(loading => loading.shelf_loads.size).max() else panic("it has cases")
  above = (10.0 + row_height * F64(most_on_shelf)) * unit
  below = panel_scale * design.height + (3.0 + row_height * F64(design.rod_loads.size)) * unit
  width = panel_width * F64(min(loadings.size, 2)) * unit
  height = (above + below) * F64(loadings.size.ceil_div(2))

  // The backing hides any obstacle that reaches this far out of the space.
  var parts: List<Html> = [rectangle(left, top, width, height, "white")]
  for i, loading in loadings {
    x = left + (panel_margin + panel_width * F64(i % 2)) * unit
    y = top + above + (above + below) * F64(i / 2)
    name = name_label(design.load_cases[i].name, loading.shelf_loads.size, unit)
    loads = load_rows(design, to_the_gram(loading), panel_scale, unit).parts()
    piece = miniature(bracket, unit)
    parts.push("<g transform='translate({mm(x)} {mm(y)})'>\n{name}{piece}{loads}</g>\n")
  }

  Panels { parts, width, height }
}

// A rod's weight in a case is a sum, and 0.1 + 0.2 would be written as 0.30000000000000004. So a
// panel gives all its weights to the gram, as the summary does.
fn to_the_gram(loading: Loading) -> Loading {
  Loading {
    ..loading,
    shelf_loads: loading.shelf_loads.map(load => ShelfLoad { ..load, kg: load.kg.round_to(3) }),
    rod_kg: loading.rod_kg.map(kg => kg.round_to(3)),
  }
}

// It's above the shelf's rows of loads. A name that might not fit its panel gets smaller letters.
fn name_label(name: Str, rows: Int, unit: F64) -> Html {
  y = -(4.0 + row_height * F64(rows)) * unit
  size = min(1.2 * letter_size, (panel_width - panel_margin) / ems(name))
  "<text x='0' y='{mm(y)}' font-size='{mm(size * unit)}'>{name}</text>\n"
}

fn miniature(bracket: Bracket, unit: F64) -> Html {
  shelf = shelf_mark(bracket.design, unit)
  "<g transform='scale({panel_scale})'>{shelf}{piece_marks(bracket, unit)}</g>\n"
}
