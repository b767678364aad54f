// Writes a shape for a cutter, at full size in millimeters and with no allowance for the kerf.
import markup
import ./design { Design }
import ./outline { Outline }
import ./shape { Shape }

pub fn mm(length: F64) -> Text { length.to_fixed(3) }

// Openings come first, since a piece can shift once its outer edge has been cut.
fn cutting_order(shape: Shape) -> List<Outline> {
  shape.outlines.sorted_by(outline => outline.area())
}

pub fn path_data(outline: Outline) -> Text {
  claim result.ends_with("Z")

  "M" + outline.points.map(point => "{mm(point.x)},{mm(point.y)}").join(" L") + " Z"
}

pub fn svg(design: Design, shape: Shape) -> Text {
  var cuts = List<Html>()
  for hole in shape.holes {
    cuts.push("<circle cx='{mm(hole.x)}' cy='{mm(hole.y)}' r='{mm(hole.radius())}'/>\n")
  }

  for outline in cutting_order(shape) { cuts.push("<path d='{path_data(outline)}'/>\n") }

  (width, height) = (mm(design.width), mm(design.height))
  drawing: Html = """
    <svg xmlns="http://www.w3.org/2000/svg" width="{width}mm" height="{height}mm"
      viewBox="0 0 {width} {height}" fill="none" stroke="red" stroke-width="0.1">
    {cuts}</svg>

    """
  drawing.xml()
}

// This is DXF R12, the version that most cutters' software reads. Its y points up.
pub fn dxf(design: Design, shape: Shape) -> Text {
  var out = "0\nSECTION\n2\nHEADER\n9\n$ACADVER\n1\nAC1009\n9\n$INSUNITS\n70\n4\n0\nENDSEC\n"
  out.add("0\nSECTION\n2\nENTITIES\n")
  for hole in shape.holes {
    out.add("0\nCIRCLE\n8\n0\n{dxf_place(hole.x, design.height - hole.y)}40\n{mm(hole.radius())}\n")
  }

  for outline in cutting_order(shape) {
    // A 1 in group 70 closes the line.
    out.add("0\nPOLYLINE\n8\n0\n66\n1\n{dxf_place(0.0, 0.0)}70\n1\n")
    for point in outline.points {
      out.add("0\nVERTEX\n8\n0\n{dxf_place(point.x, design.height - point.y)}")
    }

    out.add("0\nSEQEND\n8\n0\n")
  }

  out + "0\nENDSEC\n0\nEOF\n"
}

fn dxf_place(x: F64, y: F64) -> Text { "10\n{mm(x)}\n20\n{mm(y)}\n" }
