// The rules that compare several answers. They follow from the claims in pores.stet.

import ./labeller/proofs/paths
import ./pores { Labelling }
import ./rules { are_linked }

// Two voxels share a label exactly when a path of empty voxels links them.
pub proof fn labels_follow_paths(found: Labelling, a: Int, b: Int) {
  spec grid = found.grid()

  require 0 <= a < grid.shape.voxel_count(), 0 <= b < grid.shape.voxel_count()

  claim if found.label_of(a) returns label and found.label_of(b) returns other {
    are_linked(grid, a, b) == (label is not none and label == other)
  } by {
    paths.labels_are_shared(grid, a, b, found.label_of(a), found.label_of(b))
  }
}

// Two labellings of a grid have the same labels and regions, whatever their slabs were.
pub proof fn slabs_change_nothing(found: Labelling, again: Labelling, voxel: Int) {
  spec grid = found.grid()

  require again.grid() == grid, 0 <= voxel < grid.shape.voxel_count()

  claim if found.label_of(voxel) returns label and again.label_of(voxel) returns other {
    label == other
  } by {
    paths.label_is_unique(grid, voxel, found.label_of(voxel), again.label_of(voxel))
  }

  claim if found.regions() returns regions and again.regions() returns others {
    regions.remaining() == others.remaining()
  }
}
