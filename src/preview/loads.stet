// Draws the loads and their weights, either in place or in rows.
import markup
import ../cut_files { mm }
import ../design { Design, Loading }
import ../geometry { Region, box }
import ./letters { ems, letter_size }
import ./scene { circle, rectangle, shelf_thickness }

const load_color = "#3b78b5"

// It's in the units that page.stet describes.
internal const row_height = 3.5

// A weight, written with the middle of its baseline at `x` and `y`.
internal data Label { x: F64, y: F64, kg: F64 }

fn Label.text(self) -> Text { "{@kg} kg" }

internal fn Label.room(self, unit: F64) -> Region {
  size = letter_size * unit
  width = ems(@text()) * size
  box(@x - width / 2.0, @y - size, width, 1.3 * size)
}

internal data LoadMarks { shapes: List<Html> = [], labels: List<Label> = [] }

fn LoadMarks.add(edit self, shape: Html, label: Label) {
  @shapes.push("<g fill-opacity='0.25'>{shape}</g>\n")
  @labels.push(label)
}

internal fn LoadMarks.parts(self) -> List<Html> {
  var parts = List<Html>()
  for i, label in @labels {
    parts.push(@shapes[i])
    parts.push(
      "<text x='{mm(label.x)}' y='{mm(label.y)}' text-anchor='middle'>{label.text()}</text>\n"
    )
  }

  parts
}

// If two labels would meet, the loads are drawn in rows, as a case's are.
internal fn load_marks(design: Design, unit: F64) -> LoadMarks {
  loading = design.loadings()[0]
  marks = load_blocks(design, loading, unit)
  rooms = marks.labels.map(label => label.room(unit))
  for i, room in rooms {
    if rooms[..i].any(other => other.overlaps(room)) {
      return load_rows(design, loading, 1.0, unit)
    }
  }

  marks
}

// The shelf's loads are drawn as blocks on it, whose heights show their shares of the weight.
fn load_blocks(design: Design, loading: Loading, unit: F64) -> LoadMarks {
  var marks = LoadMarks {}
  for load in loading.shelf_loads {
    height = (4.0 + 8.0 * load.kg / loading.total_kg()) * unit
    width = max(load.to - load.from, unit)
    middle = (load.from + load.to) / 2.0
    marks.add(
      rectangle(middle - width / 2.0, -shelf_thickness * unit - height, width, height, load_color),
      Label { x: middle, y: -height, kg: load.kg },
    )
  }

  for i, load in design.rod_loads {
    marks.add(circle(load.hole(), load_color), Label {
      x: load.x,
      y: load.y + unit,
      kg: loading.rod_kg[i],
    })
  }

  marks
}

// The shelf's loads are stacked above it, and the rods' hang below the bracket, so that no two
// labels meet.
internal fn load_rows(design: Design, loading: Loading, scale: F64, unit: F64) -> LoadMarks {
  var marks = LoadMarks {}
  for i, load in loading.shelf_loads {
    bottom = -(shelf_thickness * scale + 0.5 + row_height * F64(i)) * unit
    width = max(scale * (load.to - load.from), 0.5 * unit)
    middle = scale * (load.from + load.to) / 2.0
    marks.add(
      rectangle(middle - width / 2.0, bottom - 3.0 * unit, width, 3.0 * unit, load_color),
      Label { x: middle, y: bottom - 0.7 * unit, kg: load.kg },
    )
  }

  for i, rod in design.rod_loads {
    (x, y) = (scale * rod.x, scale * rod.y)
    end = scale * design.height + row_height * F64(i) * unit
    marks.add(rectangle(x - 0.25 * unit, y, 0.5 * unit, end - y, load_color), Label {
      x,
      y: end + 2.5 * unit,
      kg: loading.rod_kg[i],
    })
  }

  marks
}
