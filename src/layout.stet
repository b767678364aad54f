// Lays a grid of elements over a design, and turns its screws and loads into springs and forces.
import math { pi }
import ./budget { Role, full, solid_fill }
import ./design { Circle, Design, Loading, Refusal, RodLoad, ShelfLoad }
import ./geometry { Point, Region, box, places_near }
import ./sheet { Sheet, Spring }
import ./solver { Load }
import ./stiffness { Count, Element, Grid, Node }

// The grid fills the space exactly, so its cells may not be quite square.
pub data Mesh { grid: Grid, cell_width: F64, cell_height: F64 }

pub type Layout {
  pub readonly design: Design,
  pub readonly mesh: Mesh,
  pub readonly element: Element,
  pub readonly roles: List<Role>,
  // The material that may be used, in the units of budget.Fill.
  pub readonly budget: Size,
  pub readonly springs: List<Spring>,
}
  claim @roles.size == @mesh.grid.cells()
  claim is_within_share(@design, @mesh, @budget)
  claim every i in 0..@roles.size { @roles[i] == role_of(@design, @mesh.cell(i)) }

// Whether this much fill is at most the share of a full grid that the design says to keep.
pub spec fn is_within_share(design: Design, mesh: Mesh, fill: Int) -> Bool {
  F64(fill) <= F64(mesh.grid.cells() * full) * design.keep_percent / 100.0
}

// A cell is solid if any of it has to be. A screw fills its own hole, so that's solid too.
pub spec fn role_of(design: Design, cell: Region) -> Role {
  if design.solid_regions().any(region => region.overlaps(cell)) {
    if design.rod_loads.any(load => load.hole().region().covers(cell)) { :empty } else { :solid }
  } else if design.clear_regions().any(region => region.overlaps(cell)) {
    :empty
  } else {
    :free
  }
}

pub fn Layout.new(design: Design, elements: Count) -> Layout {
  claim if succeeds { identical(result.design, design) }

  mesh = Mesh(design.width, design.height, elements)

  // A wider cell couldn't follow the rim of a hole or the strip under the shelf.
  widest_cell = 2.0 * min(design.hole_margin, design.shelf_strip)
  if mesh.cell_size() > widest_cell {
    fail Refusal {
      reason: "cells of {mesh.cell_size().to_fixed(1)} mm are over twice hole_margin or shelf_strip, so raise --elements",
    }
  }

  springs = mesh.springs(design)
  if springs.size < 2 {
    fail Refusal { reason: "the screws are within one cell of each other, so raise --elements" }
  }

  roles = mesh.roles(design)
  whole = F64(roles.size * full)
  budget = rounded_down(whole * design.keep_percent / 100.0)
  if solid_fill(roles) > budget {
    needed = (1000.0 * F64(solid_fill(roles)) / whole).ceil() / 10.0
    fail Refusal { reason: "keep_percent is below the {needed}% that has to be solid" }
  }

  Layout {
    design,
    mesh,
    element: Element(mesh.cell_width / mesh.cell_height, design.material.poisson_ratio),
    roles,
    budget,
    springs,
  }
}

fn rounded_down(amount: F64) -> Size {
  require 0.0 <= amount <= 1e15
  claim F64(result) <= amount

  amount.to_int() else panic("it's in range")
}

// Where there's no material, this much stiffness keeps the equations solvable.
pub const void_modulus = 1e-6

// Its moduli have yet to be set.
pub fn Layout.blank_sheet(self) -> Sheet { Sheet(@mesh.grid, @element, @springs) }

// They add up to 1, so displacements are for a unit load, modulus and thickness.
pub fn Layout.loads(self, loading: Loading) -> List<Load> {
  total_kg = loading.total_kg()
  var downward = Map<Node, F64>()
  for load in loading.shelf_loads {
    @mesh.spread_on_shelf(edit downward, load.kg / total_kg, load.from, load.to)
  }

  if loading.shortfall_kg > 0.0 {
    @mesh.spread_on_shelf(edit downward, loading.shortfall_kg / total_kg, 0.0, @design.width)
  }

  for i, rod in @design.rod_loads {
    @mesh.spread_in_hole(edit downward, loading.rod_kg[i] / total_kg, rod.hole())
  }

  as_loads(downward)
}

// A weight of 1 where the rod presses.
pub fn Layout.unit_load_on(self, rod: RodLoad) -> List<Load> {
  var downward = Map<Node, F64>()
  @mesh.spread_in_hole(edit downward, 1.0, rod.hole())
  as_loads(downward)
}

fn as_loads(downward: Map<Node, F64>) -> List<Load> {
  downward.map((node, y) => Load { node, x: 0.0, y })
}

pub fn Mesh.new(width: F64, height: F64, elements: Count) -> Mesh {
  side = (width * height / F64(elements)).sqrt()
  grid = Grid {
    columns: (width / side).round().to_int_clamped(1, elements),
    rows: (height / side).round().to_int_clamped(1, elements),
  }

  Mesh { grid, cell_width: width / F64(grid.columns), cell_height: height / F64(grid.rows) }
}

pub fn Mesh.cell_size(self) -> F64 { max(@cell_width, @cell_height) }

pub fn Mesh.cell_at(self, column: Int, row: Int) -> Region {
  box(F64(column) * @cell_width, F64(row) * @cell_height, @cell_width, @cell_height)
}

// Cells are numbered row by row.
pub fn Mesh.cell(self, index: Int) -> Region {
  @cell_at(index % @grid.columns, index / @grid.columns)
}

// `visit` is given the column and the row of each cell that overlaps the region.
pub fn Mesh.each_cell_touching(self, region: Region, visit: fn(Int, Int)) {
  Region { low, high, radius } = region
  (left, right) = places_near(low.x, high.x, radius, @cell_width, @grid.columns)
  (top, bottom) = places_near(low.y, high.y, radius, @cell_height, @grid.rows)
  for row in top..bottom {
    for column in left..right {
      if region.overlaps(@cell_at(column, row)) { visit(column, row) }
    }
  }
}

fn Mesh.roles(self, design: Design) -> List<Role> {
  claim result.size == @grid.cells()
  claim every i in 0..result.size { result[i] == role_of(design, @cell(i)) }

  (solid, clear) = (design.solid_regions(), design.clear_regions())

  // Most rows have nothing in them, and needn't be tested a cell at a time.
  is_busy = List.filled_by(@grid.rows, row => {
    first = @cell_at(0, row)
    solid.any(region => region.is_level_with(first))
      or clear.any(region => region.is_level_with(first))
  })

  List.filled_by(@grid.cells(), i => {
    cell = @cell(i)
    if not is_busy[i / @grid.columns] {
      Role.free
    } else if solid.any(region => region.overlaps(cell)) {
      is_in_hole = design.rod_loads.any(load => load.hole().region().covers(cell))
      if is_in_hole { Role.empty } else { Role.solid }
    } else if clear.any(region => region.overlaps(cell)) {
      Role.empty
    } else {
      Role.free
    }
  })
}

// A screw's stiffness, against 1 for an element. It gives way very little.
pub const screw_stiffness = 20.0

// Each screw holds the one node nearest its center. Holding more would let it resist turning, which
// a real screw can't be trusted to do, and the optimizer would hang a bracket on just one.
fn Mesh.springs(self, design: Design) -> List<Spring> {
  var stiffnesses = Map<Node, F64>()
  for screw in design.screws {
    stiffnesses.get_or_insert(@nearest_node(screw.center()), 0.0) += screw_stiffness
  }

  stiffnesses.map((node, stiffness) => Spring { node, stiffness })
}

pub fn Mesh.nearest_node(self, point: Point) -> Node {
  Node {
    column: (point.x / @cell_width).round().to_int_clamped(),
    row: (point.y / @cell_height).round().to_int_clamped(),
  }
}

// A rod presses evenly around the lower half of its hole.
fn Mesh.spread_in_hole(self, edit nodes: Map<Node, F64>, total: F64, hole: Circle) {
  @spread(edit nodes, total, pi * hole.diameter, along => hole.rim_at(pi * along))
}

fn Mesh.spread_on_shelf(self, edit nodes: Map<Node, F64>, total: F64, from: F64, to: F64) {
  @spread(edit nodes, total, to - from, along => Point { x: from + along * (to - from), y: 0.0 })
}

// Spreads `total` evenly over the nodes along a path of at most `length`. `path` goes from 0 to 1.
fn Mesh.spread(self, edit nodes: Map<Node, F64>, total: F64, length: F64, path: fn(F64) -> Point) {
  count = 8 * (1 + (length / min(@cell_width, @cell_height)).to_int_clamped())
  for i in 0..count {
    point = path((F64(i) + 0.5) / F64(count))
    x = point.x / @cell_width
    y = point.y / @cell_height

    // A point on the far edge belongs to the last cell.
    column = x.to_int_clamped(0, @grid.columns - 1)
    row = y.to_int_clamped(0, @grid.rows - 1)
    for corner in 0..4 {
      corner_column = column + corner % 2
      corner_row = row + corner / 2
      share = (1.0 - (x - F64(corner_column)).abs()) * (1.0 - (y - F64(corner_row)).abs())
      nodes.get_or_insert(Node { column: corner_column, row: corner_row }, 0.0) += share * total
        / F64(count)
    }
  }
}
