import random
import ./drawn { any_densities, any_design, any_elements }
import ./fixtures { busy_design }

fn check_agreement(design: Design, mesh: Mesh, densities: [F64], level: F64) {
  samples = Samples(design, mesh, densities)
  field = samples.field(level)
  var wrong = List<(Int, Int)>()
  for row in 0..=samples.rules.grid.rows {
    for column in 0..=samples.rules.grid.columns {
      value = samples.value_at(level, column, row, samples.rules.position(column, row))
      if field.is_inside(column, row) != (value > 0.0) { wrong.push((column, row)) }
    }
  }

  expect wrong == []
}

test "a sample's bit is set just where its value is positive" (seed: u64) {
  var rng = random.new(seed)
  design = any_design(edit rng, 6)
  mesh = Mesh(design.width, design.height, any_elements(edit rng, design, 1500))
  level = [0.5, 1.0, 2.0, 0.5 + 0.5 * rng.float()][rng.below(4)]
  check_agreement(design, mesh, any_densities(edit rng, mesh.grid), level)
}

// A row of samples then fills a word exactly, or goes one past it, or ends just short of it.
test "the samples' bits agree with their values wherever a row ends in its last word" {
  grid = Grid { columns: each(21, 64, 42), rows: 30 }
  mesh = Mesh { grid, cell_width: 120.0 / F64(grid.columns), cell_height: 3.0 }
  check_agreement(busy_design(), mesh, List.filled(grid.cells(), 1.0), each(0.5, 1.0))
}
