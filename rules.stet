// What a grid's labels and regions have to be, from rules 1 to 3 of NOTES.md. The claims in
// pores.stet say that the package gives exactly these. Voxels go by their numbers in scan order.

import ./pores { Grid, Region, Shape }

// Two voxels are neighbours if they share a face.
pub spec fn are_neighbours(shape: Shape, a: Int, b: Int) -> Bool {
  opaque
  if not (0 <= a < shape.voxel_count() and 0 <= b < shape.voxel_count()) { return false }

  (p, q) = (shape.position_of(a), shape.position_of(b))
  (p.x - q.x).abs() + (p.y - q.y).abs() + (p.z - q.z).abs() == 1
}

pub spec data Trail { voxels: List<Int> }

// The trail goes from `a` to `b` through empty voxels, each a neighbour of the one before.
pub spec fn Trail.leads(self, grid: Grid, a: Int, b: Int) -> Bool {
  @voxels.first() == a
    and @voxels.last() == b
    and (every voxel in @voxels { grid.is_pore(voxel) })
    and every i in 1..@voxels.size { are_neighbours(grid.shape, @voxels[i - 1], @voxels[i]) }
}

pub spec fn are_linked(grid: Grid, a: Int, b: Int) -> Bool {
  opaque
  any trail: Trail { trail.leads(grid, a, b) }
}

// A region is named after its first voxel.
pub spec fn is_name(grid: Grid, voxel: Int) -> Bool {
  grid.is_pore(voxel) and every earlier in 0..voxel { not are_linked(grid, earlier, voxel) }
}

// A solid voxel has no label, and an empty one has the name that it's linked to.
pub spec fn is_label(grid: Grid, voxel: Int, label: Int?) -> Bool {
  if label is some(name) {
    is_name(grid, name) and are_linked(grid, name, voxel)
  } else {
    not grid.is_pore(voxel)
  }
}

// How many voxels are linked to this one.
pub spec fn size_of(grid: Grid, name: Int) -> Int {
  range_list(0, grid.shape.voxel_count()).count(voxel => are_linked(grid, name, voxel))
}

pub spec fn touches_layer(grid: Grid, name: Int, z: Int) -> Bool {
  any voxel in 0..grid.shape.voxel_count() {
    are_linked(grid, name, voxel) and grid.shape.position_of(voxel).z == z
  }
}

pub spec fn carries_water(grid: Grid, name: Int) -> Bool {
  opaque
  touches_layer(grid, name, 0) and touches_layer(grid, name, grid.shape.height - 1)
}

pub spec fn region_named(grid: Grid, name: Int) -> Region {
  require 0 <= name < grid.shape.voxel_count()

  Region { name, size: size_of(grid, name), carries_water: carries_water(grid, name) }
}

// Every region whose name is this or more, in order of name.
pub spec fn regions_from(grid: Grid, name: Int) -> [Region] {
  decreases grid.shape.voxel_count() - name

  if not (0 <= name < grid.shape.voxel_count()) { return [] }

  later = regions_from(grid, name + 1)
  if is_name(grid, name) { [region_named(grid, name)] + later } else { later }
}
