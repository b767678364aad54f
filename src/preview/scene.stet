// Draws the bracket, and what's around it.
import markup
import ../bracket { Bracket }
import ../cut_files { mm, path_data }
import ../design { Circle, Design, is_edgewise }

internal fn rectangle(x: F64, y: F64, width: F64, height: F64, color: Str) -> Html {
  "<rect x='{mm(x)}' y='{mm(y)}' width='{mm(width)}' height='{mm(height)}' fill='{color}'/>\n"
}

internal fn circle(at: Circle, color: Str) -> Html {
  "<circle cx='{mm(at.x)}' cy='{mm(at.y)}' r='{mm(at.radius())}' fill='{color}'/>\n"
}

// The space, its obstacles, the wall and the shelf.
internal fn surroundings(design: Design, unit: F64) -> List<Html> {
  var parts: List<Html> = [rectangle(0.0, 0.0, design.width, design.height, "#f5f5f2")]
  for obstacle in design.keep_clear {
    parts.push(match obstacle {
      :circle(round) => circle(round, "#d5e0ea")
      :box(sides) => rectangle(sides.x, sides.y, sides.width, sides.height, "#d5e0ea")
    })
  }

  parts.push(
    rectangle(-4.0 * unit, -14.0 * unit, 4.0 * unit, design.height + 18.0 * unit, "#c8c8c8")
  )
  parts.push(shelf_mark(design, unit))
  parts
}

internal fn shelf_mark(design: Design, unit: F64) -> Html {
  rectangle(0.0, -3.0 * unit, design.width, 3.0 * unit, "#8a6a43")
}

internal fn piece_marks(bracket: Bracket, unit: F64) -> List<Html> {
  cuts = bracket.shape.all_outlines().map(outline => path_data(outline)).join(" ")
  piece: List<Html> = ["<path d='{cuts}' fill='#ead9b5' stroke='#6b5330'/>\n"]
  piece + bracket.design.screws.map(screw => screw_mark(screw, unit))
}

fn screw_mark(screw: Circle, unit: F64) -> Html {
  if not is_edgewise(screw) { return circle(screw, "#555") }
  rectangle(
    -4.0 * unit,
    screw.y - screw.radius(),
    4.0 * unit + screw.diameter,
    screw.diameter,
    "#555",
  )
}
