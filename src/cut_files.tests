import ./design { Circle }
import ./fixtures { polygon, small_design }
import ./shape { Shape }

fn triangle_with_opening(design: Design = small_design()) -> Cuts {
  shape = Shape {
    outlines: [
      polygon([(0.0, 0.0), (120.0, 0.0), (0.0, 90.0)]),
      polygon([(20.0, 10.0), (20.0, 30.5), (50.0, 10.0)]),
    ],
    holes: [Circle { x: 10.0, y: 20.0, diameter: 4.5 }],
  }

  Cuts(design, shape)
}

test "the SVG is at full size, with closed paths and the outer one last" {
  expect svg(small_design(), triangle_with_opening()).lines()[2..] == [
    "<circle cx='10.000' cy='20.000' r='2.250'/>",
    "<path d='M20.000,10.000 L20.000,30.500 L50.000,10.000 Z'/>",
    "<path d='M0.000,0.000 L120.000,0.000 L0.000,90.000 Z'/>",
    "</svg>",
  ]
  expect svg(small_design(), triangle_with_opening())
    .contains(`width="120.000mm" height="90.000mm"`)
}

test "the DXF has the same cuts, closed and the right way up" {
  expected = [
    "0 SECTION 2 HEADER 9 $ACADVER 1 AC1009 9 $INSUNITS 70 4 0 ENDSEC 0 SECTION 2 ENTITIES",
    "0 CIRCLE 8 0 10 10.000 20 70.000 40 2.250",
    "0 POLYLINE 8 0 66 1 10 0.000 20 0.000 70 1",
    "0 VERTEX 8 0 10 20.000 20 80.000",
    "0 VERTEX 8 0 10 20.000 20 59.500",
    "0 VERTEX 8 0 10 50.000 20 80.000",
    "0 SEQEND 8 0",
    "0 POLYLINE 8 0 66 1 10 0.000 20 0.000 70 1",
    "0 VERTEX 8 0 10 0.000 20 90.000",
    "0 VERTEX 8 0 10 120.000 20 90.000",
    "0 VERTEX 8 0 10 0.000 20 0.000",
    "0 SEQEND 8 0",
    "0 ENDSEC 0 EOF",
  ]
  expect dxf(small_design(), triangle_with_opening()).lines().join(" ") == expected.join(" ")
}

test "with a kerf the page grows, and the bracket keeps its coordinates in both files" {
  design = Design { ..small_design(), keep_percent: 50.0, kerf: 0.2 }
  page = svg(design, triangle_with_opening(design))
  expect page.contains(`width="120.200mm" height="90.200mm"`)
  expect page.contains(`viewBox="-0.100 -0.100 120.200 90.200"`)
  expect page.contains("<circle cx='10.000' cy='20.000' r='2.150'/>")
  expect page.contains("<path d='M20.100,10.100 L20.100,30.311 L49.676,10.100 Z'/>")

  drawing = dxf(design, triangle_with_opening(design)).lines().join(" ")
  expect drawing.contains("0 CIRCLE 8 0 10 10.000 20 70.000 40 2.150")
  expect drawing.contains("0 VERTEX 8 0 10 20.100 20 79.900")
}
