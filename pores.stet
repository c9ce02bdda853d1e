// Finds which pores join up in a three-dimensional grid of solid and empty voxels.
//
// Two voxels are neighbours if they share a face, since no water gets through an edge or a corner.
// The grid doesn't wrap around.

pub module

import bitset { BitSet }
import parallel
import ./census { District, district_size }
import ./contacts
import ./forest
import ./grid
import ./linking
import ./naming
import ./numbering { Numbering, starts_row }
import ./rules
import ./seams { are_slabs }
import ./shape
import ./sizing

pub type Side = shape.Side
pub type Shape = shape.Shape
pub type BadShape = shape.BadShape
pub type Position = shape.Position
pub type Grid = grid.Grid

// A number of layers.
pub type Thickness = Int where it >= 1

// More slabs keep more threads busy, but each seam costs a little.
const default_slab_count = 16

// Fewer voxels than this aren't worth a thread.
const smallest_default_slab = 1 << 13

// Each slab takes a little time and memory of its own, and no machine has threads for more.
const most_slabs = 4096

pub data Region {
  name: Int,            // The number of its first voxel in scan order.
  size: Int,            // How many voxels it has.
  carries_water: Bool,  // Whether it touches both the top and the bottom.
}

// The cells are a forest of runs, in which each root's cell is its region's name, and no run is
// more than two steps from its root.
pub type Labelling {
  pub readonly shape: Shape,
  numbering: Numbering,
  cells: List<u32>,
  districts: List<District>,
  wet_names: BitSet,
}

// The forest depends on where the seams were, but every answer depends only on the grid.
pub Labelling is Equal {
  fn equals(self, other: Labelling) -> Bool { @numbering.grid == other.numbering.grid }
}

// Gives each empty voxel the name of its region, which is the number of the region's first voxel in
// scan order.
//
// The grid is cut into slabs of `slab_thickness` layers, which are shared among the program's
// threads. That changes only how long it takes.
pub fn label(take voxels: Grid, slab_thickness: Thickness? = none) -> Labelling {
  // No pore is lost, and no open channel is cut in two, at a seam or anywhere else.
  tested claim rules.keeps_neighbours(voxels, result)

  // These two take too long to test on a large grid.
  spec is_small = (old voxels).shape.voxel_count() <= 400

  // No pores are joined through coffee, and a region's name is its first voxel.
  tested claim if is_small { rules.is_named_from_within(voxels, result) }

  // Each region is reported once, with its true size, and whether it carries water.
  tested claim if is_small { rules.is_reported(result) }

  size = voxels.shape
  slab_size = choose_slab_size(size, slab_thickness)
  numbering = Numbering(voxels)
  var cells = link_slabs(numbering, slab_size)
  seams.join_all(numbering, edit cells, slab_size)
  bounds = numbering.bounds(slab_size)
  parts = parallel.map_parts(edit cells, bounds, (number, edit slab) => {
    (first, end) = slab_ends(size, slab_size, number)
    naming.name(numbering, edit slab, first, end)
  })

  var districts = List.filled(size.voxel_count().ceil_div(district_size), District())
  for number, slab in take parts {
    for i, part in take slab {
      districts[number * slab_size / district_size + i].append(part)
    }
  }

  Labelling { shape: size, wet_names: wet_names(numbering, cells), numbering, cells, districts }
}

// Links and measures each slab by itself, and returns the cells of them all.
fn link_slabs(numbering: Numbering, slab_size: Int) -> List<u32> {
  spec voxels = numbering.grid

  proved require slab_size > 0, starts_row(slab_size, voxels.shape.layer_size())
  claim are_slabs(voxels, result, slab_size, voxels.shape.voxel_count().ceil_div(slab_size))

  bounds = numbering.bounds(slab_size)
  var cells = List.filled(numbering.run_count(), u32(0))
  parallel.parts(edit cells, bounds, (number, edit slab) => {
    invariant 0 <= number < bounds.size and are_slabs(voxels, cells, slab_size, number)

    (first, end) = slab_ends(numbering.grid.shape, slab_size, number)
    linking.link(numbering, edit slab, first, end)
    sizing.measure(numbering, edit slab, first, end)
    prove seams.is_slab(voxels, slab, first, end)
  })

  cells
}

// Returns how many voxels each slab has, which is some whole layers.
fn choose_slab_size(size: Shape, thickness: Thickness?) -> Int {
  claim result > 0 and starts_row(result, size.layer_size())

  asked = thickness
    else max(size.height.ceil_div(default_slab_count), smallest_default_slab / size.layer_size())
  layers = asked.clamp(size.height.ceil_div(most_slabs), size.height)
  proof index_splits(layers, 0, size.layer_size())
  layers * size.layer_size()
}

// Returns the number of a slab's first voxel, and of the one after its last.
inline fn slab_ends(size: Shape, slab_size: Int, number: Int) -> (Int, Int) {
  proved require slab_size > 0, starts_row(slab_size, size.layer_size())
  proved require 0 <= number < size.voxel_count().ceil_div(slab_size)
  claim result == (number * slab_size, min((number + 1) * slab_size, size.voxel_count()))
  claim 0 <= result.0 <= result.1 - size.layer_size() and starts_row(result.0, size.layer_size())

  proof contacts.slabs_are_layers(size, slab_size, number)
  (number * slab_size, min((number + 1) * slab_size, size.voxel_count()))
}

// Returns the names of the regions that touch both the top and the bottom. Scan order starts with
// the top layer, so a region touches it exactly when its name is in it.
fn wet_names(numbering: Numbering, cells: [u32]) -> BitSet {
  size = numbering.grid.shape
  var names = BitSet()
  for run in numbering.runs_before(size.voxel_count() - size.layer_size())..cells.size {
    name = name_of_run(cells, run)
    if name < size.layer_size() { names.add(name) }
  }

  names
}

inline fn name_of_run(cells: [u32], run: Int) -> Int {
  cells[forest.parent(cells, 0, forest.parent(cells, 0, run))]
}

// Returns the name of the region that a voxel is in, or none if the voxel is solid.
pub fn Labelling.label_at(self, x: Int, y: Int, z: Int) -> Int? {
  require @shape.has(x, y, z)

  @label_of(@shape.index_of(x, y, z))
}

// Like `label_at`, for the voxel that has this number in scan order.
pub fn Labelling.label_of(self, index: Int) -> Int? {
  require 0 <= index < @shape.voxel_count()

  if @numbering.grid.is_empty(index) { name_of_run(@cells, @numbering.run_at(index)) } else { none }
}

// Returns the region that a voxel is in, or none if the voxel is solid.
pub fn Labelling.region_at(self, x: Int, y: Int, z: Int) -> Region? {
  require @shape.has(x, y, z)

  @region(try @label_at(x, y, z))
}

// Returns the regions that touch both the top and the bottom, in order of name.
pub fn Labelling.wet_regions(self) -> List<Region> { @wet_names.iter().map(name => @region(name)) }

// Goes through all the regions in order of name.
pub fn Labelling.regions(self) -> Regions {
  Regions { wet_names: @wet_names, entries: census.Entries(@districts) }
}

fn Labelling.region(self, name: Int) -> Region {
  size = @districts[name / district_size].size_at(name % district_size)
  Region { name, size, carries_water: @wet_names.has(name) }
}

pub type Regions { wet_names: read BitSet, entries: census.Entries }

pub Regions is Iterator {
  inline fn next(edit self) -> Region? {
    (name, size) = try @entries.next()
    Region { name, size, carries_water: @wet_names.has(name) }
  }
}
