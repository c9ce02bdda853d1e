// Finds which pores join up in a three-dimensional grid of solid and empty voxels.
//
// Two voxels are neighbours if they share a face, since no water gets through an edge or a corner.
// The grid doesn't wrap around.

pub module

import bitset { BitSet }
import ./forest
import ./grid
import ./seams
import ./shape
import ./slabs

pub type Side = shape.Side
pub type Shape = shape.Shape
pub type BadShape = shape.BadShape
pub type Position = shape.Position
pub type Grid = grid.Grid

// A number of layers.
pub type Thickness = Int where it >= 1

// More slabs keep more threads busy, but each seam costs a little.
const default_slab_count = 16

pub data Region {
  name: Int,            // The number of its first voxel in scan order.
  size: Int,            // How many voxels it has.
  carries_water: Bool,  // Whether it touches both the top and the bottom.
}

// The cells are a forest in which every empty voxel is a root or points straight at one. Reports
// are read from the roots when they're asked for, as a list of them could be larger than the
// labels.
pub type Labelling { pub readonly shape: Shape, cells: List<u32>, wet_names: BitSet }

Labelling is Equal

// Gives each empty voxel the name of its region, which is the number of the region's first voxel in
// scan order.
//
// The grid is cut into slabs of `slab_thickness` layers, which are shared among the program's
// threads. That changes only how long it takes.
pub fn label(voxels: Grid, slab_thickness: Thickness? = none) -> Labelling {
  // No pore is lost, and no open channel is cut in two, at a seam or anywhere else.
  tested claim every index in 0..voxels.shape.voxel_count() {
    keeps_its_neighbours(voxels, result, voxels.shape.position_of(index))
  }

  height = voxels.shape.height
  thickness = min(slab_thickness else height.ceil_div(default_slab_count), height)
  slab_size = thickness * voxels.shape.layer_size()
  var cells = List.filled(voxels.shape.voxel_count(), u32(0))
  cells.parallel_chunks(slab_size, (base, edit slab) => slabs.link(voxels, edit slab, base))
  seams.join_all(voxels, edit cells, slab_size)
  seams.settle(voxels, edit cells, slab_size)
  cells.parallel_chunks(slab_size, (base, edit slab) => slabs.paint(voxels, edit slab, base))
  Labelling { shape: voxels.shape, wet_names: wet_names(cells, voxels.shape.layer_size()), cells }
}

// Returns the names of the regions that touch both the top and the bottom. Scan order starts with
// the top layer, so a region touches it exactly when its name is in it.
fn wet_names(cells: [u32], layer_size: Int) -> BitSet {
  var names = BitSet()
  for voxel in cells.size - layer_size..cells.size {
    name = forest.parent(cells, 0, voxel)
    if cells[voxel] != slabs.solid and name < layer_size { names.add(name) }
  }

  names
}

// Returns the name of the region that a voxel is in, or none if the voxel is solid.
pub fn Labelling.label_at(self, x: Int, y: Int, z: Int) -> Int? {
  require @shape.has(x, y, z)

  @label_of(@shape.index_of(x, y, z))
}

// Like `label_at`, for the voxel that has this number in scan order.
pub fn Labelling.label_of(self, index: Int) -> Int? {
  require 0 <= index < @shape.voxel_count()

  if @cells[index] == slabs.solid { none } else { forest.parent(@cells, 0, index) }
}

// Returns the region that a voxel is in, or none if the voxel is solid.
pub fn Labelling.region_at(self, x: Int, y: Int, z: Int) -> Region? {
  require @shape.has(x, y, z)

  @region(try @label_at(x, y, z))
}

// Returns the regions that touch both the top and the bottom, in order of name.
pub fn Labelling.wet_regions(self) -> List<Region> { @wet_names.iter().map(name => @region(name)) }

// Goes through all the regions in order of name, in one pass over the labels.
pub fn Labelling.regions(self) -> Regions { Regions { labelling: self, next_voxel: 0 } }

fn Labelling.region(self, name: Int) -> Region {
  Region { name, size: forest.tree_size(@cells, 0, name), carries_water: @wet_names.has(name) }
}

pub type Regions { labelling: read Labelling, next_voxel: Int }

pub Regions is Iterator {
  fn next(edit self) -> Region? {
    for voxel in @next_voxel..@labelling.cells.size {
      if @labelling.label_of(voxel) == voxel {
        @next_voxel = voxel + 1
        return @labelling.region(voxel)
      }
    }

    @next_voxel = @labelling.cells.size
    none
  }
}

// A voxel has a label exactly if it's empty, and then shares it with the empty neighbours before
// it.
spec fn keeps_its_neighbours(voxels: Grid, found: Labelling, at: Position) -> Bool {
  (x, y, z) = (at.x, at.y, at.z)
  name = found.label_at(x, y, z)
  if not voxels.is_empty_at(x, y, z) { return name is none }

  name is not none
    and (x == 0 or not voxels.is_empty_at(x - 1, y, z) or found.label_at(x - 1, y, z) == name)
    and (y == 0 or not voxels.is_empty_at(x, y - 1, z) or found.label_at(x, y - 1, z) == name)
    and (z == 0 or not voxels.is_empty_at(x, y, z - 1) or found.label_at(x, y, z - 1) == name)
}
