// Turns the optimized grid into the smooth shape that's cut.
//
// The densities are sampled more finely and blurred, and the outlines follow one level of that
// field. Smoothing the field and not the lines means that no two outlines can come to cross.
import math { pi, tau }
import parallel
import ./design { Circle, Design, Refusal }
import ./geometry { Point }
import ./inspect { keeps_to }
import ./layout { Mesh }
import ./outline { Outline }
import ./samples { Samples }
import ./search { least_without_excess }
import ./trim { without_obstacles }

// The holes for screws and rods are true circles, inside the material that the outlines enclose.
pub data Shape { outlines: List<Outline>, holes: List<Circle> }

pub fn Shape.area(self) -> F64 {
  @outlines.sum(outline => outline.area()) - @holes.sum(hole => pi * hole.radius() * hole.radius())
}

// The outer outline of each separate piece.
pub fn Shape.pieces(self) -> List<Outline> { @outlines.filter(outline => outline.area() > 0.0) }

// The outlines, and each hole as a polygon.
pub fn Shape.all_outlines(self) -> List<Outline> {
  @outlines + @holes.map(hole => polygon_of(hole))
}

// It runs the way that an opening's outline does.
fn polygon_of(hole: Circle) -> Outline {
  Outline { points: List.filled_by(96, i => hole.rim_at(-tau * F64(i) / 96.0)) }
}

pub fn allowed_area(design: Design) -> F64 {
  design.width * design.height * design.keep_percent / 100.0
}

// Rules 2 and 3, for the bracket's very edges.
pub spec fn follows(design: Design, shape: Shape) -> Bool {
  shape.area() <= allowed_area(design)
    and keeps_to(design, shape.outlines)
    and identical(shape.holes, design.holes())
}

pub fn smooth_shape(design: Design, mesh: Mesh, densities: [F64]) -> Shape {
  claim if succeeds { follows(design, result) }

  outlines = without_specks(design, mesh, outlines_within_budget(design, mesh, densities))
  shape = Shape { outlines, holes: design.holes() }
  if not (shape.area() <= allowed_area(design)) {
    fail Refusal { reason: "keep_percent leaves too little for what has to be solid" }
  }

  if not keeps_to(design, shape.outlines) { panic("the outlines don't keep to the design") }
  shape
}

// Smoothing and trimming can leave specks in the scrap. They hold nothing and are too small to cut,
// so they mustn't count as pieces of the bracket.
pub fn without_specks(design: Design, mesh: Mesh, outlines: [Outline]) -> List<Outline> {
  least_area = max(design.min_strut, mesh.cell_size()).powi(2)
  fittings = design.screws + design.rod_loads.map(load => load.hole())
  in_strip = Point { x: design.width / 2.0, y: design.shelf_strip / 2.0 }
  needed = fittings.map(fitting => fitting.rim_at(0.0)) + [in_strip]
  specks = outlines.filter(outline => {
    0.0 < outline.area() < least_area and needed.all(point => outline.turns_around(point) == 0)
  })

  // An opening in a speck goes with it.
  outlines.filter(outline => {
    not specks.any(speck => speck == outline or speck.turns_around(outline.points[0]) != 0)
  })
}

// If no level is within the budget, it returns the least that it can.
fn outlines_within_budget(design: Design, mesh: Mesh, densities: [F64]) -> List<Outline> {
  samples = Samples(design, mesh, densities)
  halfway = shape_at(design, samples, 0.5)
  if halfway.area() <= allowed_area(design) { return take halfway.outlines }

  // Smoothing has added a little, so draw the edges in. By level 2, only the solid regions are
  // left.
  level = least_without_excess(0.5, 2.0, 14, 0.5, (lower, higher) => {
    excesses = parallel.map(
      [lower, higher],
      tried => shape_at(design, samples, tried).area() - allowed_area(design),
    )
    (excesses[0], excesses[1])
  })

  shape_at(design, samples, level).outlines
}

fn shape_at(design: Design, samples: Samples, level: F64) -> Shape {
  outlines = without_obstacles(samples.outlines(level), design.clear_regions())
  Shape { outlines, holes: design.holes() }
}
