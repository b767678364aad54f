// What the maker asks for, as it's written in a design file. Lengths are in millimeters.
import json { Json }
import ./geometry { Point, Region, box, disc }

// These ranges are far wider than any bracket's, and keep the arithmetic well inside an F64's.
pub type Length = F64 where 0.1 <= it <= 100_000.0, "must be from 0.1 to 100000 mm"
pub type Position = F64 where -100_000.0 <= it <= 100_000.0, "must be from -100000 to 100000 mm"
pub type Mass = F64 where 0.001 <= it <= 1_000_000.0, "must be from 0.001 to 1000000 kg"

pub type MassOrZero = F64
  where it == 0.0 or 0.001 <= it <= 1_000_000.0, "must be 0, or from 0.001 to 1000000 kg"

pub type Percent = F64 where 0.0 < it <= 100.0, "must be above 0 and at most 100"
pub type SagLimit = F64 where 0.001 <= it <= 100_000.0, "must be from 0.001 to 100000 mm"
pub type Kerf = F64 where 0.0 <= it <= 2.0, "must be from 0 to 2 mm"

// Typical values. The modulus is in N/mm², and the density in g/cm³.
pub table Material | modulus: F64 | poisson_ratio: F64 | density: F64 {
  plywood          | 7_000.0      | 0.3                | 0.68
  mdf              | 3_000.0      | 0.25               | 0.75
  acrylic          | 3_000.0      | 0.37               | 1.19
  aluminum         | 69_000.0     | 0.33               | 2.7
  steel            | 200_000.0    | 0.29               | 7.85
}

pub data Circle { x: Position, y: Position, diameter: Length }
pub data Rectangle { x: Position, y: Position, width: Length, height: Length }
pub type Obstacle = circle(Circle) | box(Rectangle)

// A weight that's spread evenly over part of the shelf.
pub data ShelfLoad { kg: Mass, from: Position, to: Position }

// A weight that hangs from a rod or a hook, in a hole through the bracket.
pub data RodLoad { kg: Mass, x: Position, y: Position, diameter: Length }

// One way that the bracket may be loaded, on top of the design's own loads.
pub data LoadCase {
  name: Text,
  shelf_loads: List<ShelfLoad> = [],
  rod_kg: List<MassOrZero>? = none,
}

const max_cases = 8
const max_name_chars = 40

// The cut files would give a circle this small a radius of 0.
const vanishing_diameter = 0.001

pub data Design {
  width: Length,
  height: Length,
  material: Material,
  thickness: Length,
  keep_percent: Percent,
  max_sag: SagLimit? = none,
  screws: List<Circle>,
  shelf_loads: List<ShelfLoad> = [],
  rod_loads: List<RodLoad> = [],
  load_cases: List<LoadCase> = [],
  keep_clear: List<Obstacle> = [],
  min_strut: Length = 3.0,
  shelf_strip: Length = 6.0,
  hole_margin: Length = 5.0,
  kerf: Kerf = 0.0,
}

pub Design is Json
pub Obstacle is Json { tag = :member("shape") }

// Why no bracket can be made from a design, in words for the maker.
pub data Refusal { reason: Text }

pub fn parse(source: [u8]) -> Design {
  design = json.decode_strict<Design>(source) catch e { fail Refusal { reason: "{e}" } }
  design.check()
  design
}

pub fn Circle.center(self) -> Point { Point { x: @x, y: @y } }
pub fn Circle.radius(self) -> F64 { @diameter / 2.0 }
pub fn Circle.region(self) -> Region { disc(@center(), @radius()) }
pub fn RodLoad.hole(self) -> Circle { Circle { x: @x, y: @y, diameter: @diameter } }

// The angle turns from the direction of x toward that of y.
pub fn Circle.rim_at(self, angle: F64) -> Point {
  Point { x: @x + @radius() * angle.cos(), y: @y + @radius() * angle.sin() }
}

// A screw on the wall's side goes in edgewise, so the cutter makes no hole for it.
pub fn is_edgewise(screw: Circle) -> Bool { screw.x == 0.0 }

pub fn Design.space(self) -> Region { box(0.0, 0.0, @width, @height) }
pub fn Design.strip(self) -> Region { box(0.0, 0.0, @width, @shelf_strip) }

pub fn Design.pad(self, hole: Circle) -> Region {
  disc(hole.center(), hole.radius() + @hole_margin)
}

// All that's on the bracket at one time. It has a weight for each of the design's rods, and a name
// if it's for a case.
pub data Loading {
  name: Text? = none,
  shelf_loads: List<ShelfLoad>,
  rod_kg: List<F64>,
  // What shaping.stet adds along the whole shelf. It may be too light or too heavy for a ShelfLoad.
  shortfall_kg: F64 = 0.0,
}

// The ways that the bracket may be loaded, one at a time.
pub fn Design.loadings(self) -> List<Loading> {
  claim result.size == max(@load_cases.size, 1)
  claim every loading in result { loading.shortfall_kg == 0.0 }

  // A case has the design's loads and its own, and no others.
  claim every i, case in @load_cases {
    result[i].name == case.name
      and identical(result[i].shelf_loads, @shelf_loads + case.shelf_loads)
      and result[i].rod_kg.size == @rod_loads.size
  }

  claim every i, case in @load_cases {
    every j, rod in @rod_loads {
      match case.rod_kg {
        some(added) => identical(result[i].rod_kg[j], rod.kg + added[j])
        none => identical(result[i].rod_kg[j], rod.kg)
      }
    }
  }

  if @load_cases.is_empty() { [@own_loading()] } else { @load_cases.map(case => @loading_in(case)) }
}

fn Design.own_loading(self) -> Loading {
  Loading { shelf_loads: @shelf_loads, rod_kg: @rod_loads.map(load => load.kg) }
}

fn Design.loading_in(self, case: LoadCase) -> Loading {
  own = @own_loading()
  Loading {
    name: case.name,
    shelf_loads: own.shelf_loads + case.shelf_loads,
    rod_kg: match case.rod_kg {
      some(added) => List.filled_by(own.rod_kg.size, i => own.rod_kg[i] + added[i])
      none => own.rod_kg
    },
  }
}

// It's of the maker's shelf loads, without any shortfall.
pub fn Loading.shelf_kg(self) -> F64 { @shelf_loads.sum(load => load.kg) }

pub fn Loading.total_kg(self) -> F64 { @shelf_kg() + @rod_kg.sum() + @shortfall_kg }

pub fn Design.screw_centers(self) -> List<Point> { @screws.map(screw => screw.center()) }

pub fn Design.holes(self) -> List<Circle> {
  @screws.filter(screw => not is_edgewise(screw)) + @rod_loads.map(load => load.hole())
}

// What has to be solid, apart from the holes in it. The strip reaches beyond the space, so that the
// shelf's own edge is well inside it.
pub fn Design.solid_regions(self) -> List<Region> {
  // No screw or rod is left out, and each gets the whole margin.
  claim result.size == 1 + @screws.size + @rod_loads.size
  claim every i, screw in @screws {
    identical(
      result[1 + i],
      disc(Point { x: screw.x, y: screw.y }, screw.diameter / 2.0 + @hole_margin),
    )
  }

  claim every i, rod in @rod_loads {
    identical(
      result[1 + @screws.size + i],
      disc(Point { x: rod.x, y: rod.y }, rod.diameter / 2.0 + @hole_margin),
    )
  }

  beyond = @shelf_strip
  strip = box(-beyond, -beyond, @width + 2.0 * beyond, beyond + @shelf_strip)
  [strip] + @screws.map(screw => @pad(screw)) + @rod_loads.map(load => @pad(load.hole()))
}

// A cell that reaches even a millionth of a millimeter into the strip counts as solid.
pub proof fn strip_is_solid(design: Design, cell: Region) {
  require cell.radius == 0.0
  require 0.0 <= cell.low.x <= design.width, 0.0 <= cell.high.x <= 1e6
  require 0.0 <= cell.low.y <= design.shelf_strip - 1e-6, 0.0 <= cell.high.y <= 1e6
  claim design.solid_regions()[0].overlaps(cell)
}

pub fn Design.clear_regions(self) -> List<Region> {
  @keep_clear.map(obstacle => match obstacle {
    :circle(circle) => circle.region()
    :box(sides) => box(sides.x, sides.y, sides.width, sides.height)
  })
}

// A screw or a rod, with its name in the design file.
data Fitting { name: Text, circle: Circle, has_hole: Bool }

fn Design.fittings(self) -> List<Fitting> {
  var fittings = List<Fitting>()
  for i, screw in @screws {
    fittings.push(Fitting { name: "screws[{i}]", circle: screw, has_hole: not is_edgewise(screw) })
  }

  for i, load in @rod_loads {
    fittings.push(Fitting { name: "rod_loads[{i}]", circle: load.hole(), has_hole: true })
  }

  fittings
}

fn refuse_if(is_wrong: Bool, reason: Str) {
  if is_wrong { fail Refusal { reason } }
}

// Refuses a design whose parts contradict each other.
fn Design.check(self) {
  refuse_if(@screws.size < 2, "it takes at least two screws to keep a bracket from turning")
  refuse_if(
    @shelf_loads.is_empty() and @rod_loads.is_empty() and @load_cases.is_empty(),
    "there are no shelf_loads or rod_loads",
  )
  refuse_if(@shelf_strip > @height, "shelf_strip is more than the height")
  @check_shelf_loads(@shelf_loads, "shelf_loads")
  for i in 0..@load_cases.size { @check_case(i) }
  for i, region in @clear_regions() {
    refuse_if(region.overlaps(@strip()), "keep_clear[{i}] cuts into the strip under the shelf")
  }

  fittings = @fittings()
  for i, fitting in fittings {
    @check_place(fitting)
    refuse_if(
      fitting.has_hole and fitting.circle.diameter - @kerf <= vanishing_diameter,
      "kerf is too wide to cut the hole for {fitting.name}",
    )
    for other in fittings[..i] {
      refuse_if(
        @pad(fitting.circle).overlaps(other.circle.region()),
        "{fitting.name} is within {@hole_margin} mm of {other.name}",
      )
    }
  }
}

fn Design.check_shelf_loads(self, loads: [ShelfLoad], field: Str) {
  for i, load in loads {
    refuse_if(
      not (0.0 <= load.from <= load.to <= @width),
      "{field}[{i}] needs 0 <= from <= to <= width",
    )
  }
}

fn Design.check_case(self, index: Int) {
  case = @load_cases[index]
  field = "load_cases[{index}]"
  refuse_if(index >= max_cases, "{field} is one too many, since there can be {max_cases} cases")
  refuse_if(case.name.is_blank(), "{field} has a blank name")
  refuse_if(
    case.name.char_count() > max_name_chars,
    "{field} has a name of over {max_name_chars} characters",
  )
  refuse_if(
    case.name.char_list().any(c => Int(c) is 0x00..=0x1f | 0x7f..=0x9f),
    "{field} has a control character in its name",
  )
  refuse_if(
    @load_cases[..index].any(earlier => earlier.name == case.name),
    "{field} has the name of an earlier case",
  )
  refuse_if(
    case.rod_kg is some(weights) and weights.size != @rod_loads.size,
    "{field}.rod_kg needs one weight for each of the rod_loads, which is {@rod_loads.size} in all",
  )
  @check_shelf_loads(case.shelf_loads, "{field}.shelf_loads")
  refuse_if(@loading_in(case).total_kg() == 0.0, "{field} leaves no weight on the bracket")
}

fn Design.check_place(self, fitting: Fitting) {
  pad = @pad(fitting.circle)
  is_inside = if fitting.has_hole {
    @space().covers(pad)
  } else {
    @space().covers(box(0.0, pad.low.y - pad.radius, pad.radius, 2.0 * pad.radius))
  }

  refuse_if(not is_inside, "{fitting.name} needs {@hole_margin} mm of the space on every side")
  refuse_if(
    fitting.has_hole and fitting.circle.region().overlaps(@strip()),
    "{fitting.name} cuts into the strip under the shelf",
  )
  for i, region in @clear_regions() {
    refuse_if(region.overlaps(pad), "{fitting.name} is within {@hole_margin} mm of keep_clear[{i}]")
  }
}
