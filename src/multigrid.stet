// An approximate inverse of the stiffness matrix. Relaxation removes the error that varies from one
// node to the next, and a sheet with half as many elements each way removes the rest.
import parallel
import ./direct
import ./lanes { Pair }
import ./plane { Plane }
import ./relaxation { Lines, Relaxation }
import ./sheet { Sheet, Spring }
import ./stiffness { Grid, Node }

// A sheet with no more nodes than this is solved exactly.
pub const direct_nodes = 1000

pub type Multigrid {
  // From the finest to the coarsest. All but the last have a smoother.
  levels: List<Level>,
  smoothers: List<Smoother>,
  coarsest: direct.Factors,
}

pub data Level { sheet: Sheet, forces: Plane<Pair>, displacements: Plane<Pair> }

type Smoother { relaxation: Relaxation, lines: List<Lines> }

// It has to be refreshed before it's used, and whenever the finest sheet's moduli change.
pub fn Multigrid.new(take finest: Sheet, max_direct_nodes: Int) -> Multigrid {
  require max_direct_nodes >= 4

  var levels = List<Level>(), smoothers = List<Smoother>(), sheet = finest
  while sheet.grid.nodes() > max_direct_nodes {
    relaxation = Relaxation(sheet)
    smoothers.push(Smoother {
      lines: List.filled(relaxation.bands.count, Lines(sheet)),
      relaxation,
    })

    coarse = coarsened(sheet)
    levels.push(Level(replace(edit sheet, coarse)))
  }

  coarsest = direct.Factors(sheet.grid)
  levels.push(Level(sheet))
  Multigrid { levels, smoothers, coarsest }
}

fn Level.new(take sheet: Sheet) -> Level {
  Level {
    forces: Plane.over(sheet.grid, Pair {}),
    displacements: Plane.over(sheet.grid, Pair {}),
    sheet,
  }
}

// A sheet with half as many elements each way, whose moduli have yet to be set. Where a side is
// odd, the last coarse element hangs over the edge.
pub fn coarsened(sheet: Sheet) -> Sheet {
  var stiffnesses = Map<Node, F64>()
  for Spring { node, stiffness } in sheet.springs.all() {
    for corner in 0..4 {
      near = Node { column: (node.column + corner % 2) / 2, row: (node.row + corner / 2) / 2 }
      stiffnesses.get_or_insert(near, 0.0) += 0.25 * stiffness
    }
  }

  Sheet(
    Grid { columns: (sheet.grid.columns + 1) / 2, rows: (sheet.grid.rows + 1) / 2 },
    sheet.element,
    stiffnesses.map((node, stiffness) => Spring { node, stiffness }),
  )
}

pub inline fn Multigrid.finest(self) -> edit Level { @levels[0] }

pub fn Multigrid.refresh(edit self) {
  for i, edit smoother in @smoothers {
    @levels.edit_two(i, i + 1, (edit fine, edit coarse) => {
      smoother.relaxation.refresh(fine.sheet, edit coarse.sheet.moduli)
    })
  }

  @coarsest.refresh(@levels[@smoothers.size].sheet)
}

// Sets the finest level's displacements from its forces, and returns the work that those do. It's
// symmetric and positive definite, as conjugate gradients need it to be.
pub fn Multigrid.estimate(edit self) -> F64 {
  var work = 0.0
  for i, edit smoother in @smoothers {
    @levels.edit_two(
      i,
      i + 1,
      (edit fine, edit coarse) => smoother.descend(fine, edit coarse.forces),
    )
  }

  edit last = @levels[@smoothers.size]
  work += @coarsest.solve(last.forces, edit last.displacements)
  for i, edit smoother in reverse @smoothers {
    @levels.edit_two(
      i,
      i + 1,
      (edit fine, edit coarse) => smoother.ascend(edit fine, coarse.displacements),
    )
    work += smoother.lines.sum(lines => lines.work())
  }

  work
}

fn Smoother.descend(edit self, level: Level, edit coarse: Plane<Pair>) {
  relaxation = @relaxation
  bands = relaxation.bands
  size = bands.height / 2 * coarse.width
  edit all_lines = @lines[..]
  edit all_forces = coarse.rows(0, bands.end / 2)
  parallel.each_index(bands.count, index => {
    band = bands.get(index)
    edit lines = all_lines[index]
    edit forces = all_forces.chunk_up_to(index, size)
    for row in band.from - 2..=band.to {
      relaxation.descend(level.sheet, band, row, level.forces, edit lines, edit forces)
    }
  })
}

fn Smoother.ascend(edit self, edit level: Level, coarse: Plane<Pair>) {
  relaxation = @relaxation
  (bands, width) = (relaxation.bands, level.forces.width)
  sheet = level.sheet
  forces = level.forces
  edit all_lines = @lines[..]
  edit all_displacements = level.displacements.rows(0, bands.end)
  parallel.each_index(bands.count, index => {
    band = bands.get(index)
    edit lines = all_lines[index]
    edit displacements = all_displacements.chunk_up_to(index, bands.height * width)
    relaxation.start_ascent(sheet, band.from, forces, coarse, edit lines)
    for row in band.from..band.to {
      relaxation.ascend(
        sheet,
        row,
        forces,
        coarse,
        edit lines,
        0.0,
        edit displacements.chunk(row - band.from, width),
      )
    }
  })
}
