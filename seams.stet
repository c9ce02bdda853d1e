// Joins the trees of slabs that have each been linked alone. A seam goes by the number of the first
// voxel below it.
//
// The only cells that joining changes are those of the slabs' own roots. Each run beside a seam is
// such a root or points straight at one, so `settle` finds them all again without keeping a list.

import ./forest
import ./grid { Grid }
import ./pieces

// Joins slabs in pairs, then those pairs in pairs, and so on. No tree reaches outside the slabs
// that have been joined so far, so the seams of one round can go to separate threads.
internal fn join_all(grid: Grid, edit cells: [u32], slab_size: Int) {
  var joined_size = slab_size
  while joined_size < cells.size {
    upper_size = joined_size
    cells.parallel_chunks(2 * upper_size, (base, edit pair) => {
      if pair.size > upper_size { join(grid, edit pair, base, base + upper_size) }
    })

    joined_size *= 2
  }
}

fn join(grid: Grid, edit cells: [u32], base: Int, seam: Int) {
  layer_size = grid.shape.layer_size()
  pieces.each_piece(grid, seam, seam + layer_size, (piece, count) => {
    pieces.each_contact(grid, piece, piece - layer_size, count, (below, above) => {
      // Starting from the runs themselves would halve their paths, and lose the way to those roots.
      root_below = forest.parent(cells, base, below)
      root_above = forest.parent(cells, base, above)
      forest.union(edit cells, base, root_below, root_above)
    })
  })
}

// Makes every pointer that leaves a slab lead straight to a root of the whole grid, so that each
// slab can then be painted without reading another.
internal fn settle(grid: Grid, edit cells: [u32], slab_size: Int) {
  for seam in slab_size..cells.size by slab_size {
    for layer in [seam - grid.shape.layer_size(), seam] {
      pieces.each_run_in_layer(grid, layer, run => {
        forest.point_at_root(edit cells, 0, forest.parent(cells, 0, run))
        forest.point_at_root(edit cells, 0, run)  // The run may be one of its slab's roots itself.
      })
    }
  }
}
