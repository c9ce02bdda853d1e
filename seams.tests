// A slip in these steps spoils a label only in a rare tangle, which a comparison with the flood
// fill can miss. So this checks what each step promises the next.
import random
import ./shape { Shape }
import ./slabs

fn runs_of_layer(grid: Grid, z: Int) -> List<Int> {
  var found = List<Int>()
  pieces.each_run_in_layer(grid, z * grid.shape.layer_size(), run => found.push(run))
  found
}

fn is_root(cells: [u32], voxel: Int) -> Bool { cells[voxel] >= voxel }

test "no slab is left with a stale pointer into another" (seed: Int) {
  set_time_limit(120s)
  shape = Shape(16, 6, 20)
  thickness = each(1, 3, 5)
  slab_size = thickness * shape.layer_size()
  var rng = random.new(seed), cells = List.filled(shape.voxel_count(), u32(0))
  grid = Grid.of(shape, (_, _, _) => rng.below(100) < 40)
  cells.parallel_chunks(slab_size, (base, edit slab) => slabs.link(grid, edit slab, base))
  linked = copy cells
  join_all(grid, edit cells, slab_size)
  joined = copy cells
  settle(grid, edit cells, slab_size)
  for z in 0..shape.height {
    base = z / thickness * slab_size
    is_outer_layer = z % thickness == 0 or (z + 1) % thickness == 0
    for run in runs_of_layer(grid, z) {
      if is_outer_layer { expect is_root(linked, forest.parent(linked, 0, run)) }
      if not is_root(linked, run) { expect joined[run] == linked[run] }
      if cells[run] < base { expect is_root(cells, cells[run]) }
    }
  }
}
