// Writes the cutter's path, at full size in millimeters.
import markup
import ./design { Design }
import ./kerf { Cuts }
import ./outline { Outline }

pub fn mm(length: F64) -> Text { length.to_fixed(3) }

pub fn path_data(outline: Outline) -> Text {
  claim result.ends_with("Z")

  "M" + outline.points.map(point => "{mm(point.x)},{mm(point.y)}").join(" L") + " Z"
}

pub fn svg(design: Design, cuts: Cuts) -> Text {
  var marks = List<Html>()
  for hole in cuts.circles {
    marks.push(
      "<circle cx='{mm(hole.center.x)}' cy='{mm(hole.center.y)}' r='{mm(hole.radius)}'/>\n"
    )
  }

  for outline in cuts.lines { marks.push("<path d='{path_data(outline)}'/>\n") }

  (width, height) = (mm(design.width + design.kerf), mm(design.height + design.kerf))
  start: Text = if design.kerf > 0.0 { mm(-design.kerf / 2.0) } else { "0" }
  drawing: Html = """
    <svg xmlns="http://www.w3.org/2000/svg" width="{width}mm" height="{height}mm"
      viewBox="{start} {start} {width} {height}" fill="none" stroke="red" stroke-width="0.1">
    {marks}</svg>

    """
  drawing.xml()
}

// This is DXF R12, the version that most cutters' software reads. Its y points up.
pub fn dxf(design: Design, cuts: Cuts) -> Text {
  var out = "0\nSECTION\n2\nHEADER\n9\n$ACADVER\n1\nAC1009\n9\n$INSUNITS\n70\n4\n0\nENDSEC\n"
  out.add("0\nSECTION\n2\nENTITIES\n")
  for hole in cuts.circles {
    out.add(
      "0\nCIRCLE\n8\n0\n{dxf_place(hole.center.x, design.height - hole.center.y)}40\n{mm(hole.radius)}\n"
    )
  }

  for outline in cuts.lines {
    // A 1 in group 70 closes the line.
    out.add("0\nPOLYLINE\n8\n0\n66\n1\n{dxf_place(0.0, 0.0)}70\n1\n")
    for point in outline.points {
      out.add("0\nVERTEX\n8\n0\n{dxf_place(point.x, design.height - point.y)}")
    }

    out.add("0\nSEQEND\n8\n0\n")
  }

  out + "0\nENDSEC\n0\nEOF\n"
}

fn dxf_place(x: F64, y: F64) -> Text { "10\n{mm(x)}\n20\n{mm(y)}\n" }
