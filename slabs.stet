// Labels a slab, which is some whole layers of the grid. Its cells begin at voxel `base`.
//
// Rows are cut into pieces of up to 64 voxels, so that a piece is one word. The forest's nodes are
// the runs of empty voxels in those pieces, and each is kept in its first voxel's cell. The other
// cells aren't touched until `paint`.

import ./forest
import ./grid { Grid }
import ./runs
import ./shape { max_voxels }

// The cell of a solid voxel. No voxel has this number.
internal const solid: u32 = max_voxels

// Makes one tree of each group of runs that are linked inside the slab.
internal fn link(grid: Grid, edit cells: [u32], base: Int) {
  width = grid.shape.width
  layer_size = grid.shape.layer_size()
  for layer in base..base + cells.size by layer_size {
    for row in layer..layer + layer_size by width {
      var left = u64(0)
      for piece in row..row + width by 64 {
        count = min(64, row + width - piece)
        bits = grid.empty_bits(piece, count)
        runs.each_run(
          bits,
          (start, end) => forest.plant(edit cells, base, piece + start, end - start),
        )
        if (bits & (left >> 63)) != 0 {
          forest.union(edit cells, base, piece, piece - 64 + runs.start_of_run(left, 63))
        }

        if row > layer {
          join_pieces(grid, edit cells, base, piece, piece - width, count)
        }

        if layer > base {
          join_pieces(grid, edit cells, base, piece, piece - layer_size, count)
        }

        left = bits
      }
    }
  }
}

// Joins the runs that touch, in two pieces that lie face to face.
inline fn join_pieces(grid: Grid, edit cells: [u32], base: Int, a: Int, b: Int, count: Int) {
  bits_a = grid.empty_bits(a, count)
  bits_b = grid.empty_bits(b, count)
  runs.each_run(bits_a & bits_b, (contact, _) => {
    run_a = a + runs.start_of_run(bits_a, contact)
    run_b = b + runs.start_of_run(bits_b, contact)
    forest.union(edit cells, base, run_a, run_b)
  })
}

// Points every empty voxel straight at its root, and marks the solid ones. Roots keep their sizes.
internal fn paint(grid: Grid, edit cells: [u32], base: Int) {
  width = grid.shape.width
  for row in base..base + cells.size by width {
    for piece in row..row + width by 64 {
      count = min(64, row + width - piece)
      at = piece - base
      var done = 0
      runs.each_run(grid.empty_bits(piece, count), (start, end) => {
        // A parent comes before its children, so it already points at the root.
        root = forest.parent(cells, base, forest.parent(cells, base, piece + start))
        cells[at + done..at + start].fill(solid)
        cells[at + start + Int(root == piece + start)..at + end].fill(u32(root))
        done = end
      })

      cells[at + done..at + count].fill(solid)
    }
  }
}
