// One sheet's part in a multigrid cycle, done a row at a time, so that each row's steps follow each
// other while it's in the cache. A band works out the rows just beyond its ends for itself, and so
// never waits for another.
//
// The loops with the most arithmetic also prefetch the rows that come next, even for other loops.
import parallel
import ./lanes {
  Lanes, Pair, add, evens, interleaved, lanes, odds, plus_scaled, scaled, shifted_left,
  shifted_right, zeros,
}
import ./plane { Band, Bands, Plane }
import ./sheet { Sheet, Sweep }

// How far relaxation moves eight nodes for a unit of unbalanced force. They only steer the search,
// so single precision is plenty.
data Steps { x: [F32; 8] = [0.0; 8], y: [F32; 8] = [0.0; 8] }

inline fn Steps.widened(self) -> Pair { Pair { x: lanes(k => @x[k]), y: lanes(k => @y[k]) } }

pub type Relaxation { pub readonly bands: Bands, steps: Plane<Steps>, coarse_width: Size }

// It has to be refreshed before it's used.
pub fn Relaxation.new(sheet: Sheet) -> Relaxation {
  Relaxation {
    bands: Bands(sheet.grid),
    steps: Plane.over(sheet.grid, Steps {}),
    coarse_width: sheet.grid.halved().width(),
  }
}

// Dividing by the sum of a row's magnitudes converges for any factor below 2, whatever the moduli
// and the elements' shape.
const over_relaxation = 1.7

// Takes up the sheet's moduli, and sets those of the sheet with half as many elements each way.
pub fn Relaxation.refresh(edit self, sheet: Sheet, edit coarse: Plane<Lanes>) {
  matrix = sheet.element.matrix()
  magnitudes = (
    matrix[0].sum(entry => entry.abs()) / over_relaxation,
    matrix[4].sum(entry => entry.abs()) / over_relaxation,
  )
  (bands, width, coarse_width) = (@bands, sheet.moduli.width, coarse.width)
  edit all_steps = @steps.rows(0, bands.end)
  edit all_moduli = coarse.rows(0, bands.end / 2)
  parallel.each_index(bands.count, index => {
    band = bands.get(index)
    edit steps = all_steps.chunk_up_to(index, bands.height * width)
    edit moduli = all_moduli.chunk_up_to(index, bands.height / 2 * coarse_width)
    for i in 0..band.to - band.from {
      set_steps(sheet, band.from + i, magnitudes, edit steps.chunk(i, width))
    }

    for i in 0..(band.to - band.from) / 2 {
      average_moduli(sheet.moduli, band.from + 2 * i, edit moduli.chunk(i, coarse_width))
    }
  })
}

// A node beyond the grid has no moduli around it, and never moves.
simd fn set_steps(sheet: Sheet, row: Int, magnitudes: (F64, F64), edit steps: [Steps]) {
  above = sheet.moduli.from(row - 1)[..steps.size]
  below = sheet.moduli.from(row)[..steps.size]
  var last = zeros
  for i in 0..steps.size {
    right = add(above[i], below[i])
    around = add(right, shifted_right(last, right))
    last = right
    steps[i] = Steps {
      x: reciprocals(scaled(around, magnitudes.0)),
      y: reciprocals(scaled(around, magnitudes.1)),
    }
  }

  for spring in sheet.springs.row(row) {
    (i, k) = (spring.node.column / 8, spring.node.column % 8)
    steps[i].x[k] = F32(1.0 / (1.0 / F64(steps[i].x[k]) + spring.stiffness))
    steps[i].y[k] = F32(1.0 / (1.0 / F64(steps[i].y[k]) + spring.stiffness))
  }
}

inline fn reciprocals(values: Lanes) -> [F32; 8] {
  var narrow = [F32(0); 8], found = [F32(0); 8]
  for k in 0..8 { narrow[k] = F32(values[k]) }
  for k in 0..8 {
    found[k] = if narrow[k] > 0.0 { 1.0 / narrow[k] } else { 0.0 }
  }

  found
}

simd fn average_moduli(fine: Plane<Lanes>, row: Int, edit coarse: [Lanes]) {
  (top, bottom) = (fine.row(row), fine.row(row + 1))
  for i in 0..coarse.size {
    left = if 2 * i < top.size { add(top[2 * i], bottom[2 * i]) } else { zeros }
    right = if 2 * i + 1 < top.size { add(top[2 * i + 1], bottom[2 * i + 1]) } else { zeros }
    coarse[i] = scaled(add(evens(left, right), odds(left, right)), 0.25)
  }
}

// The rows that one band keeps from each row of elements to the next.
pub type Lines {
  // The displacements above and below the elements.
  top: List<Pair>,
  bottom: List<Pair>,
  // The forces on the nodes above, less those of the elements that have been done.
  unbalanced: List<Pair>,
  // The last odd row's unbalanced forces, and the even row's before it, with half of the one
  // before.
  odd: List<Pair>,
  even: List<Pair>,
  // The work that the forces do in a cycle is this, for all bands, plus that on the coarser sheet.
  pub readonly work: F64 = 0.0,
  // This keeps the next band's lines off the cache lines that this one writes.
  padding: [u8; 128] = [0; 128],
}

pub fn Lines.new(sheet: Sheet) -> Lines {
  line = List.filled(sheet.moduli.width + 2, Pair {})
  Lines { top: line, bottom: line, unbalanced: line, odd: line, even: line }
}

// Relaxes from rest, and passes the forces that are still unbalanced to the band's rows of the
// coarser sheet. Call it for each row from `band.from - 2` to `band.to`, once its forces are known.
pub inline fn Relaxation.descend(
  self,
  sheet: Sheet,
  band: Band,
  row: Int,
  forces: Plane<Pair>,
  edit lines: Lines,
  edit coarse: [Pair],
) {
  if row == band.from - 2 {
    lines.work = 0.0
    return @start_from_rest(row, forces, edit lines.bottom)
  }

  // This finishes the row above.
  swap(edit lines.top, edit lines.bottom)
  if row % 2 != 0 { swap(edit lines.even, edit lines.odd) }
  edit sums = if row % 2 == 0 { lines.odd } else { lines.even }
  kept = if row % 2 == 0 { 0.0 } else { 0.5 }
  work = @relax_from_rest(
    sheet,
    row - 1,
    forces,
    lines.top,
    edit lines.bottom,
    edit lines.unbalanced,
    kept,
    edit sums,
  )
  if row > band.from {
    lines.work += work
    if row % 2 == 0 {
      gather(lines.even, lines.odd, edit coarse.chunk((row - band.from) / 2 - 1, @coarse_width))
    }
  }
}

simd fn Relaxation.start_from_rest(
  self,
  row: Int,
  forces: Plane<Pair>,
  edit displacements: [Pair],
) {
  width = @steps.width
  (steps, pushes) = (@steps.from(row)[..width], forces.from(row)[..width])
  edit line = displacements[..width]
  for i in 0..width { line[i] = steps[i].widened().times(pushes[i]) }
}

// Does one row of elements. It sets `bottom`, and moves `unbalanced` on to the nodes below. The
// nodes above add their unbalanced forces to `kept` times `sums`, and return their work.
simd fn Relaxation.relax_from_rest(
  self,
  sheet: Sheet,
  row: Int,
  forces: Plane<Pair>,
  top: [Pair],
  edit bottom: [Pair],
  edit unbalanced: [Pair],
  kept: F64,
  edit sums: [Pair],
) -> F64 {
  require top.size > @steps.width,
    bottom.size > @steps.width,
    unbalanced.size >= @steps.width,
    sums.size >= @steps.width

  width = @steps.width
  sheet.subtract_springs(row, 1.0, top, edit unbalanced)
  moduli = sheet.moduli.from(row)[..width]
  steps = @steps.from(row + 1)[..width + 1]
  (above, below) = (forces.from(row)[..width], forces.from(row + 1)[..width + 1])
  bottom[0] = steps[0].widened().times(below[0])
  var sweep = Sweep(sheet, 1.0, top[0], bottom[0]), work = Pair {}
  for i in 0..width {
    next = steps[i + 1].widened().times(below[i + 1])
    bottom[i + 1] = next
    below.prefetch(i + 2 * width)
    moduli.prefetch(i + 2 * width)
    steps.prefetch(i + width)
    (upper, lower) = sweep.advance(moduli[i], top[i + 1], next, unbalanced[i], below[i])
    unbalanced[i] = lower
    work = work.plus_product(top[i], above[i].plus(upper))
    sums[i] = upper.plus_scaled(sums[i], kept)
  }

  work.total()
}

// Shares each fine node's force among the coarse nodes around it. It's the transpose of
// `interpolate`.
simd fn gather(even: [Pair], odd: [Pair], edit coarse: [Pair]) {
  require even.size >= 2 * coarse.size, odd.size >= 2 * coarse.size

  var last = Pair {}
  for i in 0..coarse.size {
    left = even[2 * i].plus_scaled(odd[2 * i], 0.5)
    right = even[2 * i + 1].plus_scaled(odd[2 * i + 1], 0.5)
    between = Pair { x: odds(left.x, right.x), y: odds(left.y, right.y) }
    coarse[i] = Pair { x: evens(left.x, right.x), y: evens(left.y, right.y) }.plus_scaled(
      between.plus(between.shifted_right(last)),
      0.5,
    )
    last = between
  }
}

// The rows of the coarser sheet that it takes to `ascend` rows `from` up to `to`.
pub fn coarse_rows_for(from: Int, to: Int) -> (Int, Int) { ((from - 1) >> 1, (to + 1) / 2 + 1) }

// Gets ready to `ascend` from `row` on.
pub fn Relaxation.start_ascent(
  self,
  sheet: Sheet,
  row: Int,
  forces: Plane<Pair>,
  coarse: Plane<Pair>,
  edit lines: Lines,
) {
  @interpolate(row - 1, forces, coarse, edit lines.bottom)
  var unused = replace(edit lines.odd, [])
  @ascend(sheet, row - 1, forces, coarse, edit lines, 0.0, edit unused)
  lines.odd = unused
}

// Adds the coarser sheet's answer to the first relaxation's, and relaxes again. The next row's
// displacements are then added to `kept` times `sums`.
pub inline fn Relaxation.ascend(
  self,
  sheet: Sheet,
  row: Int,
  forces: Plane<Pair>,
  coarse: Plane<Pair>,
  edit lines: Lines,
  kept: F64,
  edit sums: [Pair],
) {
  swap(edit lines.top, edit lines.bottom)
  @interpolate(row + 1, forces, coarse, edit lines.bottom)
  @relax_again(sheet, row, forces, lines.top, lines.bottom, edit lines.unbalanced, kept, edit sums)
}

// Adds the bilinear blend of the coarse nodes around each fine node to its first relaxation.
simd fn Relaxation.interpolate(
  self,
  row: Int,
  forces: Plane<Pair>,
  coarse: Plane<Pair>,
  edit line: [Pair],
) {
  count = (@steps.width + 1) / 2
  (steps, pushes) = (@steps.from(row)[..2 * count], forces.from(row)[..2 * count])
  above = coarse.from(row >> 1)[..count + 1]
  below = coarse.from((row + 1) >> 1)[..count + 1]
  edit out = line[..2 * count]
  var doubled = above[0].plus(below[0])
  for i in 0..count {
    next = above[i + 1].plus(below[i + 1])
    at = doubled.scaled(0.5)
    between = doubled.plus(doubled.shifted_left(next)).scaled(0.25)
    (x, y) = (interleaved(at.x, between.x), interleaved(at.y, between.y))
    out[2 * i] = Pair { x: x.0, y: y.0 }.plus_product(steps[2 * i].widened(), pushes[2 * i])
    out[2 * i + 1] =
      Pair { x: x.1, y: y.1 }.plus_product(steps[2 * i + 1].widened(), pushes[2 * i + 1])
    doubled = next
  }
}

simd fn Relaxation.relax_again(
  self,
  sheet: Sheet,
  row: Int,
  forces: Plane<Pair>,
  top: [Pair],
  bottom: [Pair],
  edit unbalanced: [Pair],
  kept: F64,
  edit sums: [Pair],
) {
  require top.size > @steps.width,
    bottom.size > @steps.width,
    unbalanced.size >= @steps.width,
    sums.size >= @steps.width

  width = @steps.width
  sheet.subtract_springs(row, 1.0, top, edit unbalanced)
  moduli = sheet.moduli.from(row)[..width]
  (steps, below) = (@steps.from(row)[..width], forces.from(row + 1)[..width])
  var sweep = Sweep(sheet, 1.0, top[0], bottom[0])
  for i in 0..width {
    (upper, lower) = sweep.advance(moduli[i], top[i + 1], bottom[i + 1], unbalanced[i], below[i])
    below.prefetch(i + width)
    steps.prefetch(i + 2 * width)
    unbalanced[i] = lower
    sums[i] = top[i].plus_product(steps[i].widened(), upper).plus_scaled(sums[i], kept)
  }
}
