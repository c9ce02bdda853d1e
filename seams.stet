// Joins the trees of slabs that have each been linked alone. A seam goes by the number of the first
// voxel below it.

import ./forest
import ./grid { Grid }
import ./pieces

// Joins slabs in pairs, then those pairs in pairs, and so on. No tree reaches outside the slabs
// that have been joined so far, so the seams of one round can go to separate threads.
internal fn join_all(grid: Grid, edit cells: [u32], slab_size: Int) {
  var joined_size = slab_size
  while joined_size < cells.size {
    upper_size = joined_size
    cells.parallel_chunks(2 * upper_size, (base, edit pair) => {
      if pair.size > upper_size { join(grid, edit pair, base, base + upper_size) }
    })

    joined_size *= 2
  }
}

fn join(grid: Grid, edit cells: [u32], base: Int, seam: Int) {
  layer_size = grid.shape.layer_size()
  pieces.each_piece(grid, seam, seam + layer_size, (piece, count) => {
    pieces.each_contact(grid, piece, piece - layer_size, count, (below, above) => {
      forest.union(edit cells, base, below, above)
    })
  })
}
