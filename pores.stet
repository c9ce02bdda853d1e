// Finds which pores join up in a three-dimensional grid of solid and empty voxels.
//
// Two voxels are neighbours if they share a face, since no water gets through an edge or a corner.
// The grid doesn't wrap around.

pub module

part proofs/pores

import bitset { BitSet }
import parallel
import ./grid
import ./labeller/census { District, Entry, Named, district_size }
import ./labeller/contacts
import ./labeller/forest { root_of }
import ./labeller/linking
import ./labeller/naming { are_districts, is_named, roots_in }
import ./labeller/numbering { Numbering, cut, run_of, started, starts_row, starts_run }
import ./labeller/proofs/paths
import ./labeller/seams { are_slabs, is_slab }
import ./labeller/sizing
import ./rules { are_linked, is_label, is_name, region_named, regions_from }
import ./shape as shapes

pub type Side = shapes.Side
pub type Shape = shapes.Shape
pub type BadShape = shapes.BadShape
pub type Position = shapes.Position
pub type Grid = grid.Grid

// A number of layers.
pub type Thickness = Int where it >= 1

// More slabs keep more threads busy, but each seam costs a little.
const default_slab_count = 16

// Fewer voxels than this aren't worth a thread.
const smallest_default_slab = 1 << 13

// Each slab takes a little time and memory of its own, and no machine has threads for more.
const most_slabs = 4096

pub data Region {
  name: Int,            // The number of its first voxel in scan order.
  size: Int,            // How many voxels it has.
  carries_water: Bool,  // Whether it touches both the top and the bottom.
}

// The cells are a forest of runs, in which each root's cell is its region's name, and no run is
// more than two steps from its root.
pub type Labelling {
  pub readonly shape: Shape,
  numbering: Numbering,
  cells: List<u32>,
  districts: List<District>,
  wet_names: BitSet,
}
  claim @shape == @numbering.grid.shape
  claim has_names(@numbering.grid, @cells)
  claim has_entries(@numbering.grid, @districts)
  claim has_wet_names(@numbering.grid, @wet_names)

// The grid that was labelled.
pub spec fn Labelling.grid(self) -> Grid { @numbering.grid }

// The forest depends on where the seams were, but every answer depends only on the grid.
pub Labelling is Equal {
  fn equals(self, other: Labelling) -> Bool { @numbering.grid == other.numbering.grid }
}

// Gives each empty voxel the name of its region, which is the number of the region's first voxel in
// scan order.
//
// The grid is cut into slabs of `slab_thickness` layers, which are shared among the program's
// threads. That changes only how long it takes.
pub fn label(take voxels: Grid, slab_thickness: Thickness? = none) -> Labelling {
  // The claims on a Labelling's methods say what it answers for its grid.
  claim result.grid() == voxels
  claim never panics except [root_is_too_far]
  claim terminates

  shape = voxels.shape
  slab_size = choose_slab_size(shape, slab_thickness)
  numbering = Numbering(voxels)
  var cells = link_slabs(numbering, slab_size)
  seams.join_all(numbering, edit cells, slab_size)
  spec sized = cells
  proof sizes_fit(numbering.grid, sized)
  districts = name_slabs(numbering, edit cells, slab_size)
  proof roots_give_names(numbering.grid, sized, cells)
  proof roots_give_entries(numbering.grid, sized, districts)
  Labelling { shape, wet_names: wet_names(numbering, cells), numbering, cells, districts }
}

// Links and measures each slab by itself, and returns the cells of them all.
fn link_slabs(numbering: Numbering, slab_size: Int) -> List<u32> {
  spec voxels = numbering.grid

  proved require 0 < slab_size <= voxels.shape.voxel_count(),
    starts_row(slab_size, voxels.shape.layer_size())
  claim never panics
  claim terminates
  claim are_slabs(voxels, result, slab_size, voxels.shape.voxel_count().ceil_div(slab_size))

  bounds = numbering.bounds(slab_size)
  var cells = List.filled(numbering.run_count(), u32(0))
  parallel.parts(edit cells, bounds, (number, edit slab) => {
    // The proof takes the slabs in order, and each leaves the earlier ones as they were.
    invariant 0 <= number < bounds.size and are_slabs(voxels, cells, slab_size, number)

    (first, end) = slab_ends(numbering.grid.shape, slab_size, number)
    spec earlier = cells
    linking.link(numbering, edit slab, first, end)
    sizing.measure(numbering, edit slab, first, end)
    proof seams.one_more_slab(voxels, earlier, slab, slab_size, number)
  })

  cells
}

// Names the roots in each slab, and returns the districts of the whole grid.
fn name_slabs(numbering: Numbering, edit cells: [u32], slab_size: Int) -> List<District> {
  spec voxels = numbering.grid
  spec sized = old cells

  proved require 0 < slab_size <= voxels.shape.voxel_count(),
    starts_row(slab_size, voxels.shape.layer_size())
  proved require cells.size == started(voxels, voxels.shape.voxel_count())
  proved require every run, cell in cells { cell - run < u32.max_value() }
  claim never panics
  claim terminates
  claim is_named(voxels, cells, sized, 0, cells.size)
  claim are_gathered(voxels, result, sized, voxels.shape.voxel_count())

  shape = numbering.grid.shape
  bounds = numbering.bounds(slab_size)
  parts = parallel.map_parts(edit cells, bounds, (number, edit slab) => {
    invariant 0 <= number < bounds.size and is_named(voxels, cells, sized, 0, bounds[number])

    (first, end) = slab_ends(shape, slab_size, number)
    prove slab == sized[bounds[number]..bounds[number + 1]]
    own = naming.name(numbering, edit slab, first, end)
    proof slab_has_its_roots(voxels, own, sized, first, end)
    prove are_parts(voxels, own, sized, slab_size, number)
    own
  })

  prove every number, slab in parts { are_parts(voxels, slab, sized, slab_size, number) }
  var districts = List.filled(shape.voxel_count().ceil_div(district_size), District())
  for number, slab in take parts {
    invariant are_gathered(voxels, districts, sized, cut(voxels, slab_size, number))

    first = number * slab_size
    spec end = cut(voxels, slab_size, number + 1)
    proof contacts.slabs_are_layers(shape, slab_size, number)
    spec own = slab
    prove are_districts(voxels, own, sized, 0, first, end)
    for i, part in take slab {
      invariant are_gathered(voxels, districts, sized, reach(first, end, i))

      spec earlier = districts
      districts[first / district_size + i].append(part)
      proof part_is_gathered(voxels, earlier, districts, sized, own, first, end, i)
    }
  }

  districts
}

// Returns how many voxels each slab has, which is some whole layers.
fn choose_slab_size(shape: Shape, thickness: Thickness?) -> Int {
  claim 0 < result <= shape.voxel_count() and starts_row(result, shape.layer_size())
  claim never panics

  asked = thickness
    else max(shape.height.ceil_div(default_slab_count), smallest_default_slab / shape.layer_size())
  layers = asked.clamp(shape.height.ceil_div(most_slabs), shape.height)
  layers * shape.layer_size()
}

// Returns the number of a slab's first voxel, and of the one after its last.
inline fn slab_ends(shape: Shape, slab_size: Int, number: Int) -> (Int, Int) {
  proved require slab_size > 0, starts_row(slab_size, shape.layer_size())
  proved require 0 <= number < shape.voxel_count().ceil_div(slab_size)
  claim result == (number * slab_size, min((number + 1) * slab_size, shape.voxel_count()))
  claim 0 <= result.0 <= result.1 - shape.layer_size() and starts_row(result.0, shape.layer_size())

  proof contacts.slabs_are_layers(shape, slab_size, number)
  (number * slab_size, min((number + 1) * slab_size, shape.voxel_count()))
}

// Returns the names of the regions that touch both the top and the bottom. Scan order starts with
// the top layer, so a region touches it exactly when its name is in it.
fn wet_names(numbering: Numbering, cells: [u32]) -> BitSet {
  proved require has_names(numbering.grid, cells)
  claim has_wet_names(numbering.grid, result)

  shape = numbering.grid.shape
  bottom = numbering.runs_before(shape.voxel_count() - shape.layer_size())
  var names = BitSet()
  for run in bottom..cells.size {
    invariant every name: Int {
      names.has(name) == (name < shape.layer_size() and names_a_run(cells, name, bottom, run))
    }

    name = name_of_run(cells, run)
    if name < shape.layer_size() { names.add(name) }
  }

  proof bottom_runs_are_wet(numbering.grid, cells)
  names
}

inline fn name_of_run(cells: [u32], run: Int) -> Int {
  claim cells.get(root_of(cells, run)) is some(name) and result == name

  root = forest.parent(cells, 0, forest.parent(cells, 0, run))
  if cells[root] < root { root_is_too_far() }
  cells[root]
}

// This is the one panic that the claims allow, since it isn't proved that `seams.join_all` leaves
// the paths so short.
fn root_is_too_far() -> never { panic("a run is more than two steps from its root") }

// Returns the name of the region that a voxel is in, or none if the voxel is solid.
pub fn Labelling.label_at(self, x: Int, y: Int, z: Int) -> Int? {
  require @shape.has(x, y, z)
  claim is_label(@grid(), @shape.index_of(x, y, z), result)

  @label_of(@shape.index_of(x, y, z))
}

// Like `label_at`, for the voxel that has this number in scan order.
pub fn Labelling.label_of(self, index: Int) -> Int? {
  require 0 <= index < @shape.voxel_count()
  claim is_label(@grid(), index, result)
  claim never panics except [root_is_too_far]

  if @numbering.grid.is_empty(index) { name_of_run(@cells, @numbering.run_at(index)) } else { none }
}

// Returns the region that a voxel is in, or none if the voxel is solid.
pub fn Labelling.region_at(self, x: Int, y: Int, z: Int) -> Region? {
  require @shape.has(x, y, z)
  claim is_label(@grid(), @shape.index_of(x, y, z), result?.name)
  claim if result is some(region) { region == region_named(@grid(), region.name) }
  claim never panics except [root_is_too_far]

  @region(try @label_at(x, y, z))
}

// Returns the regions that touch both the top and the bottom, in order of name.
pub fn Labelling.wet_regions(self) -> List<Region> {
  claim every region in result {
    is_name(@grid(), region.name)
      and region == region_named(@grid(), region.name)
      and region.carries_water
  }

  claim every name in 0..@shape.voxel_count() {
    if is_name(@grid(), name) and rules.carries_water(@grid(), name) {
      any region in result { region.name == name }
    }
  }

  claim every i in 1..result.size { result[i - 1].name < result[i].name }
  claim never panics

  @wet_names.list().map(name => @region(name))
}

// Goes through all the regions in order of name.
pub fn Labelling.regions(self) -> Regions {
  claim result.remaining() == regions_from(@grid(), 0)
  claim never panics

  proof districts_have_regions(@grid(), @districts, @wet_names, 0)
  Regions { wet_names: @wet_names, entries: census.Entries(@districts) }
}

fn Labelling.region(self, name: Int) -> Region {
  proved require is_name(@grid(), name)
  claim result == region_named(@grid(), name)
  claim never panics

  proof name_has_an_entry(@grid(), @districts, name)
  size = @districts[name / district_size].size_at(name % district_size)
  Region { name, size, carries_water: @wet_names.has(name) }
}

pub type Regions { wet_names: read BitSet, entries: census.Entries }

// The regions that are still to come.
pub spec fn Regions.remaining(self) -> [Region] { with_water(@entries.remaining(), @wet_names) }

pub Regions is Iterator {
  inline fn next(edit self) -> Region? {
    claim if result is some(region) {
      (old self).remaining() == [region] + @remaining()
    } else {
      (old self).remaining().size == 0 and @remaining().size == 0
    }

    claim never panics

    (name, size) = try @entries.next()
    Region { name, size, carries_water: @wet_names.has(name) }
  }
}
