// Chooses how a puck is packed. Every way makes exactly the puck that dropping one ground at a time
// would, so these choices change only the time and the memory.

import ./shape { Shape }
import ./strips { Layout }

internal type Way =
  | solid    // No grounds are dropped at all.
  | rows     // Each ground goes straight into the grid, on one thread (narrow.stet).
  | batches  // Grounds are poured into strips, on all threads (tamping.stet).

internal fn choose(shape: Shape, porosity: F64) -> Way {
  // Any grounds would end in a solid grid, but random ones take very long to hit its last pores.
  if F64(shape.voxel_count()) * porosity < 1.0 { return :solid }

  if is_narrow(shape) { :rows } else { :batches }
}

// Strips are 64 voxels wide, so they'd be over two thirds padding in a grid that's only a few
// voxels across. That doesn't matter if they're small anyway.
fn is_narrow(shape: Shape) -> Bool {
  layer_words = Layout(shape).layer_words
  64 * layer_words > 3 * shape.layer_size() and layer_words * shape.height > 1 << 16
}
