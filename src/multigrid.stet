// An approximate inverse of the stiffness matrix. Relaxation removes the error that varies from one
// node to the next, and a sheet with half as many elements each way removes the rest.
import parallel
import ./direct
import ./lanes { Pair }
import ./plane { Band, Plane }
import ./relaxation { Lines, Relaxation, coarse_rows_for }
import ./sheet { Sheet, Spring }
import ./stiffness { Grid, Node }

// A sheet with no more nodes than this is solved exactly.
pub const direct_nodes = 1000

pub type Multigrid {
  // From the finest to the coarsest. All but the last have a smoother.
  levels: List<Level>,
  smoothers: List<Smoother>,
  coarsest: direct.Factors,
}

pub data Level { sheet: Sheet, forces: Plane<Pair> }

type Smoother { relaxation: Relaxation, lines: List<Lines> }

// It has to be refreshed before it's used, and whenever the finest sheet's moduli change.
pub fn Multigrid.new(take finest: Sheet, max_direct_nodes: Int) -> Multigrid {
  require max_direct_nodes >= 4

  var levels = List<Level>(), smoothers = List<Smoother>(), sheet = finest
  while sheet.grid.nodes() > max_direct_nodes {
    relaxation = Relaxation(sheet)
    smoothers.push(Smoother {
      lines: List.filled(relaxation.bands.count, Lines(sheet)),
      relaxation,
    })

    coarse = coarsened(sheet)
    levels.push(Level(replace(edit sheet, coarse)))
  }

  coarsest = direct.Factors(sheet.grid)
  levels.push(Level(sheet))
  Multigrid { levels, smoothers, coarsest }
}

fn Level.new(take sheet: Sheet) -> Level {
  Level { forces: Plane.over(sheet.grid, Pair {}), sheet }
}

// A sheet with half as many elements each way, whose moduli have yet to be set.
pub fn coarsened(sheet: Sheet) -> Sheet {
  var stiffnesses = Map<Node, F64>()
  for Spring { node, stiffness } in sheet.springs.all() {
    for corner in 0..4 {
      near = Node { column: (node.column + corner % 2) / 2, row: (node.row + corner / 2) / 2 }
      stiffnesses.get_or_insert(near, 0.0) += 0.25 * stiffness
    }
  }

  Sheet(sheet.grid.halved(), sheet.element, stiffnesses.map((node, stiffness) => Spring {
    node,
    stiffness,
  }))
}

pub inline fn Multigrid.finest(self) -> edit Level { @levels[0] }

pub fn Multigrid.refresh(edit self) {
  for i, edit smoother in @smoothers {
    @levels.edit_two(i, i + 1, (edit fine, edit coarse) => {
      smoother.relaxation.refresh(fine.sheet, edit coarse.sheet.moduli)
    })
  }

  @coarsest.refresh(@levels[@smoothers.size].sheet)
}

// The first half of an estimate of how the finest level's forces move it, which ends by solving the
// coarsest sheet. It returns the work that the forces do in the whole estimate.
pub fn Multigrid.descend(edit self) -> F64 {
  for i, edit smoother in @smoothers {
    @levels.edit_two(
      i,
      i + 1,
      (edit fine, edit coarse) => smoother.descend(fine, edit coarse.forces),
    )
  }

  @coarsest.solve(@levels[@smoothers.size].forces)
    + @smoothers.sum(smoother => smoother.lines.sum(lines => lines.work))
}

fn Smoother.descend(edit self, level: Level, edit coarse: Plane<Pair>) {
  relaxation = @relaxation
  bands = relaxation.bands
  size = bands.height / 2 * coarse.width
  edit all_lines = @lines[..]
  edit all_forces = coarse.rows(0, bands.end / 2)
  parallel.each_index(bands.count, index => {
    band = bands.get(index)
    edit lines = all_lines[index]
    edit forces = all_forces.chunk_up_to(index, size)
    for row in band.from - 2..=band.to {
      relaxation.descend(level.sheet, band, row, level.forces, edit lines, edit forces)
    }
  })
}

// One core's part in the second half of an estimate. It works out every coarser row that its own
// rows depend on, so that the cores needn't meet at each level.
pub type Ascent { stages: List<Stage> }

// Beyond `rows`, the displacements stay 0.
type Stage { rows: Band, displacements: Plane<Pair>, lines: Lines }

// It gives the finest level's displacements in rows `from` up to `to`.
pub fn Multigrid.ascent(self, from: Int, to: Int) -> Ascent {
  var stages = List<Stage>(), wanted = (from, to)
  for Level { sheet, .. } in @levels {
    end = min(wanted.1, sheet.grid.rows + 1)
    rows = Band { from: min(max(wanted.0, 0), end), to: end }
    stages.push(Stage {
      rows,
      displacements: Plane(sheet.grid.width(), wanted.0, wanted.1, Pair {}),
      lines: Lines(sheet),
    })

    wanted = coarse_rows_for(rows.from, rows.to)
  }

  Ascent { stages }
}

// The estimate is symmetric and positive definite in the forces, as conjugate gradients need.
pub fn Multigrid.ascend(self, edit ascent: Ascent) {
  edit last = ascent.stages[@smoothers.size]
  @coarsest.copy_answer(last.rows, edit last.displacements)
  for i, smoother in reverse @smoothers {
    ascent.stages.edit_two(i, i + 1, (edit fine, edit coarse) => {
      Level { sheet, forces } = @levels[i]
      relaxation = smoother.relaxation
      relaxation.start_ascent(sheet, fine.rows.from, forces, coarse.displacements, edit fine.lines)
      for row in fine.rows.from..fine.rows.to {
        relaxation.ascend(
          sheet,
          row,
          forces,
          coarse.displacements,
          edit fine.lines,
          0.0,
          edit fine.displacements.row(row),
        )
      }
    })
  }
}

pub inline fn Ascent.displacements(self) -> read Plane<Pair> { @stages[0].displacements }
