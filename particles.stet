// Finds how wide a grid's pores are, and which particles get through them.

pub module

import ./particles/clearance { clearances_of }
import ./particles/descent { Step, are_in_order }
import ./particles/scaling { Written }
import ./pores { Grid, Labelling, Shape, Side, Thickness }

// A particle's diameter, which may be any finite number above 0. It's in micrometres if a voxel
// size was given, or else in voxels, unlike a `puck.Diameter`, which is always in voxels and is at
// least 1.
pub type Diameter = F64 where 0.0 < it <= F64.max_value()

// The length of a voxel's edge, in micrometres.
pub type VoxelSize = F64 where 0.001 <= it <= 1_000_000.0

// The width of every voxel in a grid.
pub type Widths {
  pub readonly shape: Shape,
  pub readonly voxel_size: VoxelSize,
  written: Written,
  clearances: List<u32>,
} where clearances.size == shape.voxel_count() and scaling.is_written(voxel_size, written)

// Measures a grid once, for any number of questions. Everything beyond its four sides counts as
// solid, and the space above the top and below the bottom doesn't.
//
// With a voxel size, widths, the profile's figures and particles' diameters are all in micrometres.
// If it has at most nine significant digits, a width of a whole number of voxels is never less than
// that number times the size, written as a decimal.
pub fn measure(grid: Grid, voxel_size: VoxelSize = 1.0) -> Widths {
  clearances = clearances_of(grid)
  Widths { shape: grid.shape, voxel_size, written: scaling.as_written(voxel_size), clearances }
}

// Returns twice the distance from a voxel's centre to the nearest solid voxel's, less one, times
// the voxel size. Returns none if the voxel is solid.
pub fn Widths.width_at(self, x: Int, y: Int, z: Int) -> F64? {
  require @shape.has(x, y, z)

  clearance = @clearances[@shape.index_of(x, y, z)]
  if clearance == 0 { none } else { @width_of(clearance) }
}

fn Widths.width_of(self, clearance: u32) -> F64 {
  scaling.width_of(clearance, @voxel_size, @written)
}

// Labels the grid in which only the voxels where a particle fits are empty. So a region "carries
// water" if the particle gets through it.
pub fn Widths.label(self, diameter: Diameter, slab_thickness: Thickness? = none) -> Labelling {
  // The claims on a Labelling's methods say what it answers for its grid.
  claim result.grid().shape == @shape
  claim every voxel in 0..@shape.voxel_count() {
    at = @shape.position_of(voxel)
    result.grid().is_pore(voxel)
      == (@width_at(at.x, at.y, at.z) is some(width) and width >= diameter)
  }

  too_small = scaling.largest_too_small(diameter, @voxel_size, @written)
  pores.label(
    Grid.of_cells(@shape, @clearances, clearance => clearance > too_small),
    slab_thickness,
  )
}

// The largest diameter that can reach each layer from the top.
pub type Profile {
  pub readonly height: Side,
  pub readonly voxel_size: VoxelSize,
  figures: List<Figure>,
}
  claim every figure in @figures { 1 <= figure.layers <= @height }
  claim every i, figure in @figures {
    every k in 0..i {
      @figures[k].width > figure.width and @figures[k].layers < figure.layers
    }
  }

// A particle this wide reaches this many layers, and any wider one reaches fewer.
data Figure { width: F64, layers: Int }

// Works out the profile, which then answers for any layer or diameter at once.
pub fn Widths.profile(self) -> Profile { @profile_of(descent.steps(@shape, @clearances)) }

fn Widths.profile_of(self, steps: [Step]) -> Profile {
  proved require are_in_order(steps, @shape.height)
  claim result.height == @shape.height and result.voxel_size == @voxel_size

  prove every a in steps {
    every b in steps {
      if a.clearance < b.clearance { @width_of(a.clearance) < @width_of(b.clearance) }
    }
  } by {
    scaling.widths_are_in_order(a.clearance, b.clearance, @voxel_size, @written)
  }

  figures = steps.map(step => Figure { width: @width_of(step.clearance), layers: step.layers })
  Profile { height: @shape.height, voxel_size: @voxel_size, figures }
}

// Returns the largest diameter that can reach a layer, or none if even water can't.
pub fn Profile.at(self, z: Int) -> F64? {
  require 0 <= z < @height

  @figures.get(@figures.partition_point(it => it.layers <= z))?.width
}

// Returns the largest diameter that gets through, or none if even water doesn't.
pub fn Profile.throat(self) -> F64? { @at(@height - 1) }

// Returns the deepest layer that a particle can reach, or none if it can't enter.
pub fn Profile.depth_reached(self, diameter: Diameter) -> Int? {
  claim if result is some(depth) { 0 <= depth < @height }
  claim every z in 0..@height {
    (result is some(depth) and z <= depth) == (@at(z) is some(figure) and diameter <= figure)
  }

  figure = try @figures.last_where(it => diameter <= it.width)
  figure.layers - 1
}

// Goes through each layer's figure, top first.
pub fn Profile.layers(self) -> Layers { Layers { profile: self, z: 0 } }

pub type Layers { profile: read Profile, z: Size }

pub Layers is Iterator {
  fn next(edit self) -> F64?? {
    if @z >= @profile.height { return none }

    @z += 1
    some(@profile.at(@z - 1))
  }
}
