// The size of a grid, and the scan order that numbers its voxels.

// A region may have every voxel, and its size has to fit in 32 bits, as its label does.
pub const max_voxels = 0xffff_ffff

pub type Side = Int where 1 <= it <= max_voxels

// The layer with z = 0 is the top.
pub data Position { x: Int, y: Int, z: Int }

pub type Shape { pub readonly width: Side, pub readonly depth: Side, pub readonly height: Side }
  where width <= max_voxels / height / depth

Shape is Equal

pub type BadShape = no_voxels | too_many_voxels

pub BadShape is Shown {
  fn text(self) -> Text {
    match self {
      :no_voxels => "each side of a grid must be at least 1"
      :too_many_voxels => "32-bit labels can't name more than {max_voxels.with_commas()} voxels"
    }
  }
}

// Width is along x, depth along y, and height along z.
pub fn Shape.new(width: Int, depth: Int, height: Int) -> Shape fails BadShape {
  claim succeeds == (min(width, min(depth, height)) >= 1 and width * depth * height <= max_voxels)
  claim if succeeds {
    result.width == width and result.depth == depth and result.height == height
  }

  if width < 1 or depth < 1 or height < 1 { fail :no_voxels }
  if width > max_voxels / height / depth { fail :too_many_voxels }
  Shape { width, depth, height }
}

pub fn Shape.layer_size(self) -> Int { @width * @depth }

pub fn Shape.voxel_count(self) -> Int { @layer_size() * @height }

pub fn Shape.has(self, x: Int, y: Int, z: Int) -> Bool {
  0 <= x < @width and 0 <= y < @depth and 0 <= z < @height
}

// Returns a voxel's number in scan order, in which x changes fastest and z slowest.
pub fn Shape.index_of(self, x: Int, y: Int, z: Int) -> Int {
  require @has(x, y, z)
  claim 0 <= result < @voxel_count()

  (z * @depth + y) * @width + x
}

// Returns the voxel that has this number in scan order, such as the one that names a region.
pub fn Shape.position_of(self, index: Int) -> Position {
  require 0 <= index < @voxel_count()
  claim @has(result.x, result.y, result.z) and @index_of(result.x, result.y, result.z) == index

  row = index / @width
  Position { x: index % @width, y: row % @depth, z: row / @depth }
}
