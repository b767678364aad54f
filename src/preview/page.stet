// Lays out preview.svg: the bracket on the wall, with captions below it and any cases beside it.
import markup
import ../bracket { Bracket }
import ../cut_files { mm }
import ../geometry { Point }
import ./letters { ems, letter_size }
import ./loads { LoadMarks, load_marks }
import ./panels { case_panels }
import ./scene { piece_marks, surroundings }

// Any cases' panels start here. Like the letters' size, it's in units.
const page_right = 108.0

// Margins, lines and letters are sized in units of a hundredth of the space's longer side.
pub fn svg(bracket: Bracket) -> Text {
  design = bracket.design
  unit = max(design.width, design.height) / 100.0
  captions =
    bracket.summary() + bracket.warnings().map(warning => "Warning: {warning.message(design)}")

  loads = if design.load_cases.is_empty() { load_marks(design, unit) } else { LoadMarks {} }
  var parts = surroundings(design, unit) + piece_marks(bracket, unit) + loads.parts()
  for spot in bracket.thin_spots {
    parts.push(
      "<circle cx='{mm(spot.center.x)}' cy='{mm(spot.center.y)}' r='{mm(design.min_strut + unit)}' fill='none' stroke='red'/>\n"
    )
  }

  // The page grows to hold the loads' labels, and the captions go below them.
  var low = Point { x: -8.0 * unit, y: -18.0 * unit }
  var high = Point { x: page_right * unit, y: design.height + 4.0 * unit }
  for label in loads.labels {
    room = label.room(unit)
    low = Point { x: min(low.x, room.low.x), y: min(low.y, room.low.y - unit) }
    high = Point { x: max(high.x, room.high.x), y: max(high.y, room.high.y) }
  }

  for i, caption in captions {
    parts.push(caption_mark(caption, high.y + (5.0 + 4.0 * F64(i)) * unit, unit))
  }

  panels = case_panels(bracket, high.x, low.y, unit)
  parts.append(panels.parts)

  (left, top) = (mm(low.x), mm(low.y))
  width = mm(high.x - low.x + panels.width)
  height = mm(max(high.y - low.y + (4.0 + 4.0 * F64(captions.size)) * unit, panels.height))
  drawing: Html = """
    <svg xmlns="http://www.w3.org/2000/svg" viewBox="{left} {top} {width} {height}"
      stroke-width="{mm(0.25 * unit)}" font-family="sans-serif" font-size="{mm(letter_size * unit)}">
    <rect x="{left}" y="{top}" width="{width}" height="{height}" fill="white"/>
    {parts}</svg>

    """
  drawing.xml()
}

// One that might run off the page, or into the cases' panels, gets smaller letters.
fn caption_mark(caption: Str, y: F64, unit: F64) -> Html {
  size = page_right / ems(caption)
  if size >= letter_size { return "<text x='0' y='{mm(y)}'>{caption}</text>\n" }

  "<text x='0' y='{mm(y)}' font-size='{mm(size * unit)}'>{caption}</text>\n"
}
