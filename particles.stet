// Finds how wide a grid's pores are, and which particles get through them.

pub module

import ./clearance
import ./descent { Step, are_in_order }
import ./pores { Grid, Labelling, Shape, Side, Thickness }

// A particle's, in micrometres if a voxel size was given, or else in voxels. It needn't be whole.
pub type Diameter = F64 where 0.0 < it <= F64.max_value()

// The length of a voxel's edge, in micrometres.
pub type VoxelSize = F64 where 0.001 <= it <= 1_000_000.0

// The width of every voxel in a grid.
pub type Widths {
  pub readonly shape: Shape,
  pub readonly voxel_size: VoxelSize,
  ruler: Ruler,
  clearances: List<u32>,
} where clearances.size == shape.voxel_count()

// Measures a grid once, for any number of questions. Everything beyond its four sides counts as
// solid, and the space above the top and below the bottom doesn't.
//
// With a voxel size, widths, the profile's figures and particles' diameters are all in micrometres.
// If it has at most nine significant digits, a width of a whole number of voxels is never less than
// that number times the size, written as a decimal.
pub fn measure(grid: Grid, voxel_size: VoxelSize = 1.0) -> Widths {
  clearances = clearance.of_grid(grid)
  Widths { shape: grid.shape, voxel_size, ruler: Ruler(voxel_size), clearances }
}

// Returns twice the distance from a voxel's centre to the nearest solid voxel's, less one, times
// the voxel size. Returns none if the voxel is solid.
pub fn Widths.width_at(self, x: Int, y: Int, z: Int) -> F64? {
  require @shape.has(x, y, z)

  room = @clearances[@shape.index_of(x, y, z)]
  if room == 0 { none } else { width_of(room, @ruler) }
}

// Labels the grid in which only the voxels where a particle fits are empty. So a region "carries
// water" if the particle gets through it.
pub fn Widths.label(self, diameter: Diameter, slab_thickness: Thickness? = none) -> Labelling {
  // The claims on a Labelling's methods say what it answers for its grid.
  claim result.grid().shape == @shape
  claim every voxel in 0..@shape.voxel_count() {
    at = @shape.position_of(voxel)
    result.grid().is_pore(voxel)
      == (@width_at(at.x, at.y, at.z) is some(width) and width >= diameter)
  }

  too_small = most_room_too_small(diameter, @ruler)
  pores.label(Grid.of_cells(@shape, @clearances, room => room > too_small), slab_thickness)
}

// The largest diameter that can reach each layer from the top.
pub type Profile {
  pub readonly height: Side,
  pub readonly voxel_size: VoxelSize,
  ruler: Ruler,
  steps: List<Step>,
}
  claim are_in_order(@steps, @height)

// Works out the profile, which then answers for any layer or diameter at once.
pub fn Widths.profile(self) -> Profile {
  Profile {
    height: @shape.height,
    voxel_size: @voxel_size,
    ruler: @ruler,
    steps: descent.steps(@shape, @clearances),
  }
}

// Returns the largest diameter that can reach a layer, or none if even water can't.
pub fn Profile.at(self, z: Int) -> F64? {
  require 0 <= z < @height

  step = try @steps.get(@steps.partition_point(it => it.layers <= z))
  width_of(step.room, @ruler)
}

// Returns the largest diameter that gets through, or none if even water doesn't.
pub fn Profile.throat(self) -> F64? { @at(@height - 1) }

// Returns the deepest layer that a particle can reach, or none if it can't enter.
pub fn Profile.depth_reached(self, diameter: Diameter) -> Int? {
  claim if result is some(depth) { 0 <= depth < @height }
  claim every z in 0..@height {
    (result is some(depth) and z <= depth) == (@at(z) is some(figure) and diameter <= figure)
  } by {
    prove every a in @steps {
      every b in @steps {
        if a.room < b.room { width_of(a.room, @ruler) < width_of(b.room, @ruler) }
      }
    } by {
      widths_are_in_order(a.room, b.room, @ruler)
    }
  }

  step = try @steps.last_where(it => fits(diameter, it.room, @ruler))
  step.layers - 1
}

// Goes through each layer's figure, top first.
pub fn Profile.layers(self) -> Layers { Layers { profile: self, z: 0 } }

pub type Layers { profile: read Profile, z: Size }

pub Layers is Iterator {
  fn next(edit self) -> F64?? {
    if @z >= @profile.height { return none }

    @z += 1
    some(@profile.at(@z - 1))
  }
}

// Returns the largest clearance at which a particle doesn't fit. Comparing with that saves working
// out each voxel's width.
fn most_room_too_small(diameter: Diameter, ruler: Ruler) -> u32 {
  claim every room: u32 { fits(diameter, room, ruler) == (room > result) } by {
    widths_are_in_order(room, result, ruler)
    if result < u32.max_value() { widths_are_in_order(result + 1, room, ruler) }
  }

  var too_small = 0, enough = 1 << 32
  while enough - too_small > 1 {
    invariant 0 <= too_small < enough <= 1 << 32 and not fits(diameter, u32(too_small), ruler)
    invariant enough == 1 << 32 or fits(diameter, u32(enough), ruler)

    middle = (too_small + enough) / 2
    if fits(diameter, u32(middle), ruler) { enough = middle } else { too_small = middle }
  }

  u32(too_small)
}

// This compares with the very number that's reported. Squaring the diameter, or dividing it by the
// voxel size, would round another way, and then a particle might not fit at a voxel whose width it
// was given.
fn fits(diameter: Diameter, room: u32, ruler: Ruler) -> Bool { diameter <= width_of(room, ruler) }

fn width_of(room: u32, ruler: Ruler) -> F64 {
  claim if room == 0 { result < 0.0 }  // So nothing fits at a solid voxel.
  claim result >= in_voxels(room) * ruler.size

  voxels = in_voxels(room)
  multiplied = voxels * ruler.size
  if ruler.scale == 1.0 or voxels != voxels.floor() { return multiplied }

  // A caller may multiply a diameter out or type it, and either can be the larger: 3 * 0.1 is over
  // 0.3, and 3 * 0.3 is under 0.9.
  typed = voxels * ruler.digits / ruler.scale
  if typed > multiplied { typed } else { multiplied }
}

fn in_voxels(room: u32) -> F64 { 2.0 * F64(room).sqrt() - 1.0 }

// Rounding never puts two widths out of order.
proof fn widths_are_in_order(a: u32, b: u32, ruler: Ruler) {
  claim if a < b { width_of(a, ruler) < width_of(b, ruler) }

  if a < b {
    prove in_voxels(a) + 1e-5 < in_voxels(b)
    prove in_voxels(a) * ruler.size + 1e-6 * ruler.size < in_voxels(b) * ruler.size
    prove in_voxels(a) * ruler.digits / ruler.scale <= in_voxels(a) * ruler.size + 1e-6 * ruler.size
  }
}

// A voxel size, and the same as a decimal fraction, such as 12 / 10 for 1.2. Its digits times a
// whole width are exact, so the division rounds just as reading that width's decimal would.
type Ruler { size: VoxelSize, digits: F64, scale: F64 }
  where 1.0 <= scale <= 1e11 and 0.001 <= digits <= 1e9 and digits / scale == size

// A size that's whole, or has over nine significant digits, is left as itself over 1.
fn Ruler.new(size: VoxelSize) -> Ruler {
  (digits, exponent) = size.decimal_digits() else panic("a voxel size is finite")
  if exponent >= 0 or digits >= 1_000_000_000 { return Ruler { size, digits: size, scale: 1.0 } }

  Ruler { size, digits: F64(digits), scale: F64.from_decimal(1, -exponent) }
}
