// Labels a slab, which is some whole layers of the grid. Its cells begin at voxel `base`.
//
// Until `paint`, only the first cell of each run is used.

import ./forest
import ./grid { Grid }
import ./pieces
import ./runs
import ./shape { max_voxels }

// The cell of a solid voxel. No voxel has this number.
internal const solid: u32 = max_voxels

// Makes one tree of each group of runs that are linked inside the slab. For the seams' sake, the
// runs of its first and last layers end up pointing straight at their roots.
internal fn link(grid: Grid, edit cells: [u32], base: Int) {
  width = grid.shape.width
  layer_size = grid.shape.layer_size()
  for layer in base..base + cells.size by layer_size {
    for row in layer..layer + layer_size by width {
      var left = u64(0)
      pieces.each_piece(grid, row, row + width, (piece, count) => {
        bits = grid.empty_bits(piece, count)
        runs.each_run(bits, (start, end) => {
          forest.plant(edit cells, base, piece + start, end - start)
        })

        if (bits & (left >> 63)) != 0 {
          forest.union(edit cells, base, piece, piece - 64 + runs.start_of_run(left, 63))
        }

        if row > layer {
          join_pieces(grid, edit cells, base, piece, piece - width, count)
        }

        if layer > base {
          join_pieces(grid, edit cells, base, piece, piece - layer_size, count)
        }

        left = bits
      })
    }
  }

  for layer in [base, base + cells.size - layer_size] {
    pieces.each_run_in_layer(grid, layer, run => forest.point_at_root(edit cells, base, run))
  }
}

inline fn join_pieces(grid: Grid, edit cells: [u32], base: Int, a: Int, b: Int, count: Int) {
  pieces.each_contact(
    grid,
    a,
    b,
    count,
    (run_a, run_b) => forest.union(edit cells, base, run_a, run_b),
  )
}

// Points every empty voxel straight at its root, and marks the solid ones. Roots keep their sizes.
// The seams must have been settled.
internal fn paint(grid: Grid, edit cells: [u32], base: Int) {
  pieces.each_piece(grid, base, base + cells.size, (piece, count) => {
    at = piece - base
    var done = 0
    runs.each_run(grid.empty_bits(piece, count), (start, end) => {
      // A parent in another slab is the root. One in this slab has already been painted.
      parent = forest.parent(cells, base, piece + start)
      root = if parent < base { parent } else { forest.parent(cells, base, parent) }
      cells[at + done..at + start].fill(solid)
      cells[at + start + Int(root == piece + start)..at + end].fill(u32(root))
      done = end
    })

    cells[at + done..at + count].fill(solid)
  })
}
