import ../design { LoadCase }
import ../fixtures { busy_design, design_with_cases, polygon, small_design }
import ../kerf { Cuts }
import ../shape { Shape }
import ../stiffness { Grid }
import ../struts { ThinSpot }

test "the picture shows the loads, the obstacles and the warnings" {
  design = busy_design()
  shape = Shape {
    outlines: [polygon([(0.0, 0.0), (120.0, 0.0), (0.0, 90.0)])],
    holes: design.holes(),
  }

  picture = svg(Bracket {
    design,
    grid: Grid { columns: 4, rows: 3 },
    shape,
    thin_spots: [ThinSpot { center: Point { x: 30.0, y: 40.0 }, width: 1.5 }],
    sags: [],
    cuts: Cuts(design, shape),
  })

  expect picture.contains("M0.000,0.000 L120.000,0.000 L0.000,90.000 Z")
  expect picture.contains(">10 kg<") and picture.contains(">5 kg<")
  expect picture.count("#d5e0ea") == 2
  expect picture.contains("<circle cx='30.000' cy='40.000' r='4.200' fill='none' stroke='red'/>")
  expect picture.contains("Warning: a strut at x = 30, y = 40 is 1.50 mm wide, and min_strut is 3")
}

// The words in each of a picture's panels.
fn panel_labels(bracket: Bracket) -> List<List<Text>> {
  svg(bracket).split_text("translate(").list()[1..].map(panel => {
    panel.lines().filter_map(line => copy (try line.strip_suffix("</text>")?.cut_last('>').1))
  })
}

test "each case's panel has its name, and then all its loads and no others" {
  var design = design_with_cases()
  design.shelf_loads = small_design().shelf_loads
  design.rod_loads[0].kg = 0.1
  design.load_cases.push(LoadCase { name: "hats & <bags>", rod_kg: [0.2] })
  bracket = Bracket(design, 300, 1)
  expect panel_labels(each(bracket, Bracket { ..bracket, sags: [] })) == [
    ["vase", "10 kg", "20 kg", "0.1 kg"],
    ["coats", "10 kg", "9.1 kg"],
    ["empty", "10 kg", "0.1 kg"],
    ["hats &amp; &lt;bags&gt;", "10 kg", "0.3 kg"],
  ]
  expect svg(bracket).count(" kg<") == 9
}
