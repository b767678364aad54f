// Lays out preview.svg: the bracket on the wall, with captions below it and any cases beside it.
//
// Places are in the bracket's own millimeters. Margins, lines and letters are sized in units, each
// a hundredth of the space's longer side, so that they look the same for a bracket of any size.
import markup
import ../bracket { Bracket }
import ../cut_files { mm }
import ../design { Design }
import ../geometry { Point }
import ./letters { ems, letter_size }
import ./loads { Label, LoadMarks, load_marks }
import ./panels { Panels, case_panels }
import ./scene { piece_marks, surroundings, thin_spot_marks }

// These are all in units. The margins are around the space, and the right edge is from the wall.
const left_margin = 8.0
const top_margin = 18.0
const bottom_margin = 4.0
const right_edge = 108.0
const line_width = 0.25

// The first caption's baseline is this far below the frame. Each has a row, and one more is blank.
const first_baseline = 5.0
const caption_height = 4.0

pub fn svg(bracket: Bracket) -> Text {
  design = bracket.design
  unit = max(design.width, design.height) / 100.0
  loads = if design.load_cases.is_empty() { load_marks(design, unit) } else { LoadMarks {} }
  captions =
    bracket.summary() + bracket.warnings().map(warning => "Warning: {warning.message(design)}")

  frame = Frame(design, loads.labels, unit)
  panels = case_panels(bracket, frame.high.x, frame.low.y, unit)
  parts = surroundings(design, unit)
    + piece_marks(bracket, unit)
    + loads.parts()
    + thin_spot_marks(bracket, unit)
    + List.filled_by(captions.size, i => caption_mark(captions[i], frame.baseline(i, unit), unit))
    + panels.parts
  document(frame.page(captions.size, panels, unit), parts, unit)
}

// The part of the page that has the bracket and its loads.
data Frame { low: Point, high: Point }

// It grows to hold the loads' labels.
fn Frame.new(design: Design, labels: [Label], unit: F64) -> Frame {
  var low = Point { x: -left_margin * unit, y: -top_margin * unit }
  var high = Point { x: right_edge * unit, y: design.height + bottom_margin * unit }
  for label in labels {
    room = label.room(unit)
    low = Point { x: min(low.x, room.low.x), y: min(low.y, room.low.y - unit) }
    high = Point { x: max(high.x, room.high.x), y: max(high.y, room.high.y) }
  }

  Frame { low, high }
}

fn Frame.baseline(self, caption: Int, unit: F64) -> F64 {
  @high.y + (first_baseline + caption_height * F64(caption)) * unit
}

data Page { corner: Point, width: F64, height: F64 }

// The frame, with the captions below it and the panels on its right.
fn Frame.page(self, captions: Int, panels: Panels, unit: F64) -> Page {
  below = caption_height * F64(captions + 1) * unit
  Page {
    corner: @low,
    width: @high.x - @low.x + panels.width,
    height: max(@high.y - @low.y + below, panels.height),
  }
}

// One that might run off the page, or into the cases' panels, gets smaller letters.
fn caption_mark(caption: Str, y: F64, unit: F64) -> Html {
  size = right_edge / ems(caption)
  if size >= letter_size { return "<text x='0' y='{mm(y)}'>{caption}</text>\n" }

  "<text x='0' y='{mm(y)}' font-size='{mm(size * unit)}'>{caption}</text>\n"
}

fn document(page: Page, parts: List<Html>, unit: F64) -> Text {
  (left, top) = (mm(page.corner.x), mm(page.corner.y))
  (width, height) = (mm(page.width), mm(page.height))
  drawing: Html = """
    <svg xmlns="http://www.w3.org/2000/svg" viewBox="{left} {top} {width} {height}"
      stroke-width="{mm(line_width * unit)}" font-family="sans-serif" font-size="{mm(letter_size * unit)}">
    <rect x="{left}" y="{top}" width="{width}" height="{height}" fill="white"/>
    {parts}</svg>

    """
  drawing.xml()
}
