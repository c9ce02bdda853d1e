part of numbering

internal proof fn next_row(row: Int, width: Int) {
  require row >= 0, starts_row(row, width)
  claim starts_row(row + width, width)
  claim every at in row + 1..row + width { not starts_row(at, width) }
}

internal proof fn rows_repeat(row: Int, further: Int, width: Int) {
  require row >= 0, starts_row(row, width)
  claim if further >= 0 {
    starts_row(row + further, width) == starts_row(further, width)
  }
}

proof fn starts_in_word(grid: Grid, first: Int, starts: u64, count: Int) {
  require first >= 0, 0 <= count <= 64
  require every k in 0..count { has_bit(starts, k) == starts_run(grid, first + k) }
  decreases count
  claim started(grid, first + count) == started(grid, first) + (starts & lowest(count)).count_ones()

  if count > 0 {
    starts_in_word(grid, first, starts, count - 1)
    bits.one_more_bit(starts, count - 1)
  }
}

proof fn start_is_marked(
  grid: Grid,
  first: Int,
  count: Int,
  empty: Words,
  rows: Words,
  outside: u64,
  starts: Words,
  i: Int,
) {
  require 0 <= i < window_size, starts[i / 64] == word_of_starts(empty, rows, outside, i / 64)
  require has_bit(outside, 63) == grid.is_pore(first - 1)
  require bit(empty, i) == (i < count and grid.is_pore(first + i))
  require if 0 < i < count { bit(empty, i - 1) == grid.is_pore(first + i - 1) }
  require if i < count { bit(rows, i) == starts_row(first + i, grid.shape.width) }
  claim bit(starts, i) == (i < count and starts_run(grid, first + i))
}

internal proof fn window_knows_runs(window: Window, grid: Grid, first: Int, count: Int) {
  require window.shows(grid, first, count), window.first_run == started(grid, first)
  claim every at in 0..count { window.run_at(at) == run_of(grid, first + at) } by {
    bits.ones_in_word(window.starts, at / 64, at % 64 + 1)
  }
}

pub proof fn started_grows(grid: Grid, from: Int, to: Int) {
  require from <= to
  claim 0 <= started(grid, to) - started(grid, from) <= to - from
}

internal proof fn cuts_are_in_order(grid: Grid, part_size: Int, part: Int, later: Int) {
  require part_size > 0, 0 <= part <= later

  spec from = cut(grid, part_size, part)
  spec to = cut(grid, part_size, later)

  claim 0 <= from <= to
  claim started(grid, from) <= started(grid, to) <= started(grid, grid.shape.voxel_count())
}

// A run doesn't reach back into the row before.
pub proof fn row_starts_its_runs(grid: Grid, row: Int, voxel: Int) {
  require starts_row(row, grid.shape.width), row <= voxel, grid.is_pore(voxel)
  decreases voxel - row
  claim run_of(grid, voxel) >= started(grid, row)

  if not starts_run(grid, voxel) { row_starts_its_runs(grid, row, voxel - 1) }
}

internal proof fn runs_are_between(grid: Grid, row: Int, end: Int) {
  require starts_row(row, grid.shape.width)
  claim every voxel in row..end {
    if grid.is_pore(voxel) {
      started(grid, row) <= run_of(grid, voxel) < started(grid, end)
    }
  } by {
    row_starts_its_runs(grid, row, voxel)
  }
}
