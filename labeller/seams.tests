// A slip in these steps spoils a label only in a rare tangle, which a comparison with the flood
// fill can miss. So this checks what each step promises the next.
import ../shape { Shape }
import ../test/support/patterns { noise }
import ./linking
import ./sizing

fn is_root(cells: [u32], run: Int) -> Bool { cells[run] >= run }

test "a run points at its slab's root, and then is within two steps of the grid's" (seed: Int) {
  set_time_limit(120s)
  shape = Shape(16, 6, 20)
  slab_size = each(1, 3, 5) * shape.layer_size()
  numbered = Numbering(noise(shape, 40, seed))
  bounds = numbered.bounds(slab_size)
  var cells = List.filled(numbered.run_count(), u32(0))
  parallel.parts(edit cells, bounds, (number, edit slab) => {
    (first, end) = (number * slab_size, min((number + 1) * slab_size, shape.voxel_count()))
    linking.link(numbered, edit slab, first, end)
    sizing.measure(numbered, edit slab, first, end)
  })

  measured = copy cells
  join_all(numbered, edit cells, slab_size)
  for run in 0..cells.size {
    expect is_root(measured, forest.parent(measured, 0, run))
    if not is_root(measured, run) { expect cells[run] == measured[run] }
    expect is_root(cells, forest.parent(cells, 0, forest.parent(cells, 0, run)))
  }
}
