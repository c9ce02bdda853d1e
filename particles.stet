// Finds how wide a grid's pores are, and which particles get through them.

pub module

import ./clearance
import ./descent { Step, are_in_order }
import ./pores { Grid, Labelling, Shape, Side, Thickness }

// A particle's, in micrometres if a voxel size was given, or else in voxels. It needn't be whole.
pub type Diameter = F64 where 0.0 < it <= F64.max_value()

// The length of a voxel's edge, in micrometres.
pub type VoxelSize = F64 where 0.001 <= it <= 1_000_000.0

// The width of every voxel in a grid.
pub type Widths {
  pub readonly shape: Shape,
  pub readonly voxel_size: VoxelSize,
  clearances: List<u32>,
} where clearances.size == shape.voxel_count()

// Measures a grid once, for any number of questions. Everything beyond its four sides counts as
// solid, and the space above the top and below the bottom doesn't.
//
// With a voxel size, widths, the profile's figures and particles' diameters are all in micrometres.
pub fn measure(grid: Grid, voxel_size: VoxelSize = 1.0) -> Widths {
  Widths { shape: grid.shape, voxel_size, clearances: clearance.of_grid(grid) }
}

// Returns twice the distance from a voxel's centre to the nearest solid voxel's, less one, times
// the voxel size. Returns none if the voxel is solid.
pub fn Widths.width_at(self, x: Int, y: Int, z: Int) -> F64? {
  require @shape.has(x, y, z)

  room = @clearances[@shape.index_of(x, y, z)]
  if room == 0 { none } else { width_of(room, @voxel_size) }
}

// Labels the grid in which only the voxels where a particle fits are empty. So a region "carries
// water" if the particle gets through it.
pub fn Widths.label(self, diameter: Diameter, slab_thickness: Thickness? = none) -> Labelling {
  // The claims on a Labelling's methods say what it answers for its grid.
  claim result.grid().shape == @shape
  claim every voxel in 0..@shape.voxel_count() {
    at = @shape.position_of(voxel)
    result.grid().is_pore(voxel)
      == (@width_at(at.x, at.y, at.z) is some(width) and width >= diameter)
  }

  fitting = Grid.of_cells(@shape, @clearances, room => fits(diameter, room, @voxel_size))
  pores.label(fitting, slab_thickness)
}

// The largest diameter that can reach each layer from the top.
pub type Profile {
  pub readonly height: Side,
  pub readonly voxel_size: VoxelSize,
  steps: List<Step>,
}
  claim are_in_order(@steps, @height)

// Works out the profile, which then answers for any layer or diameter at once.
pub fn Widths.profile(self) -> Profile {
  Profile {
    height: @shape.height,
    voxel_size: @voxel_size,
    steps: descent.steps(@shape, @clearances),
  }
}

// Returns the largest diameter that can reach a layer, or none if even water can't.
pub fn Profile.at(self, z: Int) -> F64? {
  require 0 <= z < @height

  step = try @steps.get(@steps.partition_point(it => it.layers <= z))
  width_of(step.room, @voxel_size)
}

// Returns the largest diameter that gets through, or none if even water doesn't.
pub fn Profile.throat(self) -> F64? { @at(@height - 1) }

// Returns the deepest layer that a particle can reach, or none if it can't enter.
pub fn Profile.depth_reached(self, diameter: Diameter) -> Int? {
  claim if result is some(depth) { 0 <= depth < @height }
  claim every z in 0..@height {
    (result is some(depth) and z <= depth) == (@at(z) is some(figure) and diameter <= figure)
  } by {
    // Rounding never puts two widths out of order.
    prove every a in @steps {
      every b in @steps {
        if a.room < b.room {
          width_of(a.room, @voxel_size) < width_of(b.room, @voxel_size)
        }
      }
    }
  }

  step = try @steps.last_where(it => fits(diameter, it.room, @voxel_size))
  step.layers - 1
}

// Goes through each layer's figure, top first.
pub fn Profile.layers(self) -> Layers { Layers { profile: self, z: 0 } }

pub type Layers { profile: read Profile, z: Size }

pub Layers is Iterator {
  fn next(edit self) -> F64?? {
    if @z >= @profile.height { return none }

    @z += 1
    some(@profile.at(@z - 1))
  }
}

// This compares with the very number that's reported. Squaring the diameter, or dividing it by the
// voxel size, would round another way, and then a particle might not fit at a voxel whose width it
// was given.
fn fits(diameter: Diameter, room: u32, voxel_size: VoxelSize) -> Bool {
  diameter <= width_of(room, voxel_size)
}

fn width_of(room: u32, voxel_size: VoxelSize) -> F64 {
  claim if room == 0 { result < 0.0 }  // So nothing fits at a solid voxel.

  (2.0 * F64(room).sqrt() - 1.0) * voxel_size
}
