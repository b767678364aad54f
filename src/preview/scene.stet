// Draws the bracket, and what's around it.
import markup
import ../bracket { Bracket }
import ../cut_files { mm, path_data }
import ../design { Circle, Design, is_edgewise }

const space_color = "#f5f5f2"
const obstacle_color = "#d5e0ea"
const wall_color = "#c8c8c8"
const shelf_color = "#8a6a43"
const screw_color = "#555"

// These are in page.stet's units. The wall starts above the shelf, and runs on below the space.
internal const shelf_thickness = 3.0
const wall_thickness = 4.0
const wall_above = 14.0
const wall_longer_by = 18.0

internal fn rectangle(x: F64, y: F64, width: F64, height: F64, color: Str) -> Html {
  "<rect x='{mm(x)}' y='{mm(y)}' width='{mm(width)}' height='{mm(height)}' fill='{color}'/>\n"
}

internal fn circle(at: Circle, color: Str) -> Html {
  "<circle cx='{mm(at.x)}' cy='{mm(at.y)}' r='{mm(at.radius())}' fill='{color}'/>\n"
}

// The space, its obstacles, the wall and the shelf.
internal fn surroundings(design: Design, unit: F64) -> List<Html> {
  var parts: List<Html> = [rectangle(0.0, 0.0, design.width, design.height, space_color)]
  for obstacle in design.keep_clear {
    parts.push(match obstacle {
      :circle(round) => circle(round, obstacle_color)
      :box(sides) => rectangle(sides.x, sides.y, sides.width, sides.height, obstacle_color)
    })
  }

  parts + [wall_mark(design, unit), shelf_mark(design, unit)]
}

fn wall_mark(design: Design, unit: F64) -> Html {
  (width, height) = (wall_thickness * unit, design.height + wall_longer_by * unit)
  rectangle(-width, -wall_above * unit, width, height, wall_color)
}

internal fn shelf_mark(design: Design, unit: F64) -> Html {
  rectangle(0.0, -shelf_thickness * unit, design.width, shelf_thickness * unit, shelf_color)
}

internal fn piece_marks(bracket: Bracket, unit: F64) -> List<Html> {
  cuts = bracket.shape.all_outlines().map(outline => path_data(outline)).join(" ")
  piece: List<Html> = ["<path d='{cuts}' fill='#ead9b5' stroke='#6b5330'/>\n"]
  piece + bracket.design.screws.map(screw => screw_mark(screw, unit))
}

fn screw_mark(screw: Circle, unit: F64) -> Html {
  if not is_edgewise(screw) { return circle(screw, screw_color) }
  rectangle(
    -wall_thickness * unit,
    screw.y - screw.radius(),
    wall_thickness * unit + screw.diameter,
    screw.diameter,
    screw_color,
  )
}

internal fn thin_spot_marks(bracket: Bracket, unit: F64) -> List<Html> {
  radius = mm(bracket.design.min_strut + unit)
  var rings = List<Html>()
  for spot in bracket.thin_spots {
    (x, y) = (mm(spot.center.x), mm(spot.center.y))
    rings.push("<circle cx='{x}' cy='{y}' r='{radius}' fill='none' stroke='red'/>\n")
  }

  rings
}
