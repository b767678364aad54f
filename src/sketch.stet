// Sketches a finished shape for the terminal.
import ./coverage { coverage }
import ./design { Design }
import ./layout { Mesh }
import ./shape { Shape }
import ./stiffness { Grid }

const sketch_width = 72
const sketch_height = 56

// Each character shows two square dots, one above the other.
table block(is_top_filled: Bool, is_bottom_filled: Bool) -> Str {
  true  | true  => "█"
  true  | false => "▀"
  false | true  => "▄"
  false | false => " "
}

pub fn sketch(design: Design, shape: Shape) -> List<Text> {
  dot = max(design.width / F64(sketch_width), design.height / F64(sketch_height))
  columns = (design.width / dot).ceil().to_int_clamped(1, sketch_width)
  lines = (design.height / dot / 2.0).ceil().to_int_clamped(1, sketch_height)
  mesh = Mesh { grid: Grid { columns, rows: 2 * lines }, cell_width: dot, cell_height: dot }
  dots = coverage(mesh, shape.all_outlines()).map(share => share >= 0.5)
  List.filled_by(lines, line => {
    top = 2 * line * columns
    copy List
      .filled_by(columns, i => block(dots[top + i], dots[top + columns + i]))
      .join("")
      .trim_end()
  })
}
