import ../shape { Shape }
import ../test/support/patterns { noise }

fn starts_a_run(grid: Grid, voxel: Int) -> Bool {
  at = grid.shape.position_of(voxel)
  grid.is_empty_at(at.x, at.y, at.z) and (at.x == 0 or not grid.is_empty_at(at.x - 1, at.y, at.z))
}

test "runs are numbered in scan order, through more than one block" {
  width = each(1, 3, 64, 100, 70_000)
  grid = noise(Shape(width, 70_000 / width, 1), each(60, 100), 1)
  numbering = Numbering(grid)
  var count = 0
  for voxel in 0..grid.shape.voxel_count() {
    expect numbering.runs_before(voxel) == count
    count += Int(starts_a_run(grid, voxel))
  }

  expect numbering.run_count() == count and numbering.runs_before(grid.shape.voxel_count()) == count
}

test "a window may begin and end anywhere" (first: u8, size: u16) {
  grid = noise(Shape(each(1, 7, 130), 100, 90), 70, 1)
  count = Int(size) % window_size + 1
  var window = Window(), run_count = 0
  window.read_voxels(grid, 0, window_size)  // None of this may be left over.
  window.read_voxels(grid, first, count)
  for at in 0..64 * window.word_count {
    if at % 64 == 0 { expect window.before[at / 64] == run_count }
    is_start = at < count and starts_a_run(grid, first + at)
    expect ((window.starts[at / 64] >> (at % 64)) & 1) == Int(is_start)
    expect ((window.empty[at / 64] >> (at % 64)) & 1)
      == Int(at < count and grid.is_empty(first + at))
    run_count += Int(is_start)
  }

  expect window.run_count == run_count and 64 * window.word_count >= count
}
