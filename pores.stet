// Finds which pores join up in a three-dimensional grid of solid and empty voxels.
//
// Two voxels are neighbours if they share a face, since no water gets through an edge or a corner.
// The grid doesn't wrap around.

pub module

import ./forest
import ./grid
import ./shape
import ./slabs

pub type Side = shape.Side
pub type Shape = shape.Shape
pub type BadShape = shape.BadShape
pub type Position = shape.Position
pub type Grid = grid.Grid

// The cells are a forest in which every empty voxel is a root or points straight at one.
pub type Labelling { pub readonly shape: Shape, cells: List<u32> }

// Gives each empty voxel the name of its region, which is the number of the region's first voxel in
// scan order.
pub fn label(voxels: Grid) -> Labelling {
  var cells = List.filled(voxels.shape.voxel_count(), u32(0))
  slabs.link(voxels, edit cells, 0)
  slabs.paint(voxels, edit cells, 0)
  Labelling { shape: voxels.shape, cells }
}

// Returns the name of the region that a voxel is in, or none if the voxel is solid.
pub fn Labelling.label_at(self, x: Int, y: Int, z: Int) -> Int? {
  require @shape.has(x, y, z)

  @label_of(@shape.index_of(x, y, z))
}

// Like `label_at`, for the voxel that has this number in scan order.
pub fn Labelling.label_of(self, index: Int) -> Int? {
  require 0 <= index < @shape.voxel_count()

  if @cells[index] == slabs.solid { none } else { forest.parent(@cells, 0, index) }
}
