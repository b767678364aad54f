// Works out a shape's sag on a far finer grid than the program's. It lays out the material, the
// screws and the loads by itself, and uses the plain solver.
import math { pi }
import ./design { Design, RodLoad }
import ./pixels { Pixels }
import ./plain/solver as plain_solver
import ./plain/stiffness as plain_stiffness
import ./shape { Shape }
import ./stiffness { Element, Grid }

// A cell is this many pixels each way, and as stiff as the share of them that's material.
const pixels_per_cell = 4

type Model { design: Design, grid: Grid, cell: F64 }

// How far the shelf's lowest point and each rod drop, in millimeters.
pub data FineDrops { shelf: F64, rods: List<F64> }

// The space's sides have to be whole numbers of cells.
pub fn fine_drops(design: Design, shape: Shape, cell: F64) -> FineDrops {
  grid = Grid {
    columns: (design.width / cell).round().to_int_clamped(1, 10_000),
    rows: (design.height / cell).round().to_int_clamped(1, 10_000),
  }

  model = Model { design, grid, cell }
  var springs = List.filled(grid.nodes(), 0.0)
  for screw in design.screws { springs[model.node_at(screw.x, screw.y)] = 20.0 }

  element = Element(1.0, design.material.poisson_ratio)
  sheet = plain_stiffness.Sheet { grid, element, moduli: model.moduli(shape), springs }
  var displacements = List.filled(grid.unknowns(), 0.0)
  _ = plain_solver.solve(sheet, model.newtons(), edit displacements, 1e-4)

  drops =
    displacements[grid.nodes()..].map(drop => drop / (design.material.modulus * design.thickness))
  FineDrops {
    shelf: drops[..grid.columns + 1].max() else panic("the shelf has nodes"),
    rods: design.rod_loads.map(rod => {
      List.filled_by(1000, i => drops[model.node_under(rod, (F64(i) + 0.5) / 1000.0)]).sum()
        / 1000.0
    }),
  }
}

// It's just outside the lower half of the hole, which `along` follows from 0 to 1.
fn Model.node_under(self, rod: RodLoad, along: F64) -> Int {
  (radius, angle) = (rod.diameter / 2.0 + @cell, pi * along)
  @node_at(rod.x + radius * angle.cos(), rod.y + radius * angle.sin())
}

fn Model.node_at(self, x: F64, y: F64) -> Int {
  @grid.node((x / @cell).round().to_int_clamped(), (y / @cell).round().to_int_clamped())
}

// A screw is a stiff disc.
fn Model.moduli(self, shape: Shape) -> List<F64> {
  pixels = Pixels(@design, shape, @cell / F64(pixels_per_cell))
  List.filled_by(@grid.cells(), index => {
    (column, row) = (index % @grid.columns, index / @grid.columns)
    (x, y) = ((F64(column) + 0.5) * @cell, (F64(row) + 0.5) * @cell)
    var filled = 0
    for i in 1..=pixels_per_cell {
      line = pixels.is_material.chunk(row * pixels_per_cell + i, pixels.columns)
      filled += line[1 + column * pixels_per_cell..][..pixels_per_cell].count(is_set => is_set)
    }

    if @design.screws.any(
      screw => (x - screw.x).hypot(y - screw.y) < screw.diameter / 2.0 + @cell / 4.0
    ) {
      100.0
    } else {
      max(F64(filled) / F64(pixels_per_cell * pixels_per_cell), 1e-13)
    }
  })
}

// Each load is a thousand small weights, on the nearest nodes. A rod's are just below its hole.
fn Model.newtons(self) -> List<F64> {
  var forces = List.filled(@grid.unknowns(), 0.0)
  edit downward = forces[@grid.nodes()..]
  for i in 0..1000 {
    along = (F64(i) + 0.5) / 1000.0
    for load in @design.shelf_loads {
      downward[@node_at(load.from + along * (load.to - load.from), 0.0)] += 9.81 * load.kg / 1000.0
    }

    for rod in @design.rod_loads { downward[@node_under(rod, along)] += 9.81 * rod.kg / 1000.0 }
  }

  forces
}
