// Walks over a grid a word at a time.
//
// Rows are cut into pieces of up to 64 voxels, so that a piece is one word. The forest's nodes are
// the runs of empty voxels in those pieces, and a run goes by the number of its first voxel.

import ./grid { Grid }
import ./runs

// Calls `visit(piece, count)` with the first voxel and the size of each piece, in scan order. The
// range has to be whole rows.
internal inline fn each_piece(grid: Grid, first: Int, end: Int, visit: fn(Int, Int)) {
  width = grid.shape.width
  for row in first..end by width {
    for piece in row..row + width by 64 { visit(piece, min(64, row + width - piece)) }
  }
}

// Calls `visit` with each run of the layer that begins at voxel `layer`.
internal inline fn each_run_in_layer(grid: Grid, layer: Int, visit: fn(Int)) {
  each_piece(grid, layer, layer + grid.shape.layer_size(), (piece, count) => {
    runs.each_run(grid.empty_bits(piece, count), (start, _) => visit(piece + start))
  })
}

// Calls `visit` with each pair of runs that touch, in two pieces that lie face to face.
internal inline fn each_contact(grid: Grid, a: Int, b: Int, count: Int, visit: fn(Int, Int)) {
  bits_a = grid.empty_bits(a, count)
  bits_b = grid.empty_bits(b, count)
  runs.each_run(bits_a & bits_b, (contact, _) => {
    visit(a + runs.start_of_run(bits_a, contact), b + runs.start_of_run(bits_b, contact))
  })
}
