// Generates designs whose parts crowd each other, and grids to lay over them.
import json
import math { tau }
import random { Rng }
import ./design { Circle, Design, Material, Obstacle, Rectangle, RodLoad, ShelfLoad, parse }
import ./stiffness { Count, Grid }

// Half of the numbers are whole, since those put edges right on a cell's side or on a sample.
fn between(edit rng: Rng, low: F64, high: F64) -> F64 {
  number = low + (high - low) * rng.float()
  if rng.below(2) == 0 and number.ceil() <= high { number.ceil() } else { number }
}

// Parts touch, nearly touch, or are a few millimeters apart.
fn any_gap(edit rng: Rng) -> F64 { [0.0, 0.0, 0.01, 0.3, 4.0][rng.below(5)] * rng.float() }

fn any_hole(edit rng: Rng, design: Design, x: F64, diameter: F64) -> Circle {
  highest = diameter / 2.0 + max(design.shelf_strip, design.hole_margin)
  lowest = design.height - diameter / 2.0 - design.hole_margin
  y = match rng.below(4) {
    0 => highest + any_gap(edit rng)
    1 => lowest - any_gap(edit rng)
    else => between(edit rng, highest, lowest)
  }

  Circle { x, y, diameter }
}

fn any_screw(edit rng: Rng, design: Design) -> Circle {
  diameter = between(edit rng, 1.0, 6.0)
  nearest = diameter / 2.0 + design.hole_margin
  x = [0.0, nearest + any_gap(edit rng), between(edit rng, nearest, 30.0)][rng.below(3)]
  any_hole(edit rng, design, x, diameter)
}

// It's up against the strip or a pad, and may be far smaller than a cell or reach out of the space.
fn any_obstacle(edit rng: Rng, design: Design) -> Obstacle {
  width = between(edit rng, 0.1, [1.0, 10.0, 40.0][rng.below(3)])
  height = between(edit rng, 0.1, [1.0, 10.0, 40.0][rng.below(3)])
  holes = design.screws + design.rod_loads.map(load => load.hole())
  hole = holes[rng.below(holes.size)]
  gap = any_gap(edit rng)
  reach = hole.radius() + design.hole_margin + gap
  (x, top) = (between(edit rng, -5.0, design.width), design.shelf_strip + gap)
  angle = tau * rng.float()
  match rng.below(6) {
    0 => :box(Rectangle { x, y: top, width, height })
    1 => :circle(Circle { x, y: top + width / 2.0, diameter: width })
    2 => :box(Rectangle { x: hole.x + reach, y: hole.y - height * rng.float(), width, height })
    3 => :box(Rectangle {
      x: hole.x - width * rng.float(),
      y: hole.y - reach - height,
      width,
      height,
    })
    else => :circle(Circle {
      x: hole.x + (reach + width / 2.0) * angle.cos(),
      y: hole.y + (reach + width / 2.0) * angle.sin(),
      diameter: width,
    })
  }
}

fn is_accepted(design: Design) -> Bool {
  _ = parse(json.encode(design)) catch _ { return false }
  true
}

// A design that the program accepts, with as many obstacles as would fit in `obstacle_tries` tries.
pub fn any_design(edit rng: Rng, obstacle_tries: Int) -> Design {
  loop {
    width = between(edit rng, 60.0, 120.0)
    var design = Design {
      width,
      height: between(edit rng, 50.0, 90.0),
      material: Material.all[rng.below(Material.all.size)],
      thickness: between(edit rng, 2.0, 18.0),
      keep_percent: between(edit rng, 45.0, 90.0),
      screws: [],
      shelf_loads: [ShelfLoad { kg: 10.0, from: width * rng.float(), to: width }],
      min_strut: between(edit rng, 1.0, 6.0),
      shelf_strip: between(edit rng, 2.0, 8.0),
      hole_margin: between(edit rng, 2.0, 6.0),
    }

    for _ in 0..2 + rng.below(2) { design.screws.push(any_screw(edit rng, design)) }
    if rng.below(2) == 0 {
      Circle { x, y, diameter } =
        any_hole(edit rng, design, between(edit rng, 30.0, width), between(edit rng, 3.0, 20.0))
      design.rod_loads.push(RodLoad { kg: 5.0, x, y, diameter })
    }

    if not is_accepted(design) { continue }
    for _ in 0..obstacle_tries {
      design.keep_clear.push(any_obstacle(edit rng, design))
      if not is_accepted(design) { _ = design.keep_clear.pop() }
    }

    return design
  }
}

// From the coarsest grid that's allowed up to `most` elements, and often with whole-sized cells.
pub fn any_elements(edit rng: Rng, design: Design, most: Int) -> Count {
  area = design.width * design.height
  widest = 1.85 * min(design.hole_margin, design.shelf_strip)
  side = between(edit rng, min((area / F64(most)).sqrt(), widest), widest)
  (area / (side * side)).round().to_int_clamped(1, 1 << 24)
}

// They're empty, full or noisy, or else in full and empty runs, which put samples right on a level.
pub fn any_densities(edit rng: Rng, grid: Grid) -> List<F64> {
  if rng.below(3) == 0 {
    run = 1 + rng.below(4 * grid.columns)
    return List.filled_by(grid.cells(), i => F64(i / run % 2))
  }

  bias = 3.0 * rng.float() - 1.5
  List.filled_by(grid.cells(), _ => (bias + rng.float()).clamp(0.0, 1.0))
}
