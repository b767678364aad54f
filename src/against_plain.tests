// Compares a design's optimized shape with the one that src/plain/ makes.
import ./bracket { optimized_shape }
import ./design { Design }
import ./layout { Layout }
import ./plain/optimize as plain_optimize
import ./plain/shape as plain_shape
import ./stiffness { Count }

// Runs the whole plain version, and compares the outlines to well under the files' last digit.
pub fn check_against_plain(design: Design, elements: Count, rounds: Int) {
  layout = Layout(design, elements)
  densities = plain_optimize.optimize(layout, design.min_strut, rounds).densities()
  expected = plain_shape.smooth_shape(design, layout.mesh, densities)
  found = optimized_shape(Layout(design, elements), rounds)
  expect found.outlines.map(outline => outline.points.size)
    == expected.outlines.map(outline => outline.points.size)
  for i, outline in found.outlines {
    for j, point in outline.points {
      expect point.distance_to(expected.outlines[i].points[j]) < 1e-4
    }
  }
}
