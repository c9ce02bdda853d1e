// Makes up an espresso puck: round grounds in a round basket.
//
// Grounds are dropped at random places until little enough room is left. They may overlap, which
// stands in for the way that tamping crushes them together.

pub module

import random
import ./pores { Grid, Shape }
import ./shape { max_voxels }

// From one voxel up to the longest side that a grid can have.
pub type Diameter = F64 where 1.0 <= it <= F64(max_voxels)
pub type Share = F64 where 0.0 <= it <= 1.0

pub data Recipe {
  grind: Diameter = 16.0,  // The diameter of a typical ground, in voxels.
  fines: Share = 0.15,     // The share of the coffee that's dust, a quarter of that size.
  porosity: Share = 0.2,   // The share of the basket that's left empty. Tamping harder lowers it.
  seed: Int = 0,
}

// Returns a grid whose basket just fits inside its sides. All that's outside the basket is solid.
//
// The porosity only says when to stop. So lowering it closes some of the same puck's pores, and
// never opens any.
pub fn pack(shape: Shape, recipe: Recipe = Recipe {}) -> Grid {
  var grid = empty_basket(shape), rng = random.new(recipe.seed)
  var room = grid.empty_count()
  wanted_room = F64(room) * recipe.porosity
  fine_diameter = max(recipe.grind / 4.0, 1.0)
  fine_chance = share_by_count(recipe.fines, recipe.grind / fine_diameter)
  while F64(room) > wanted_room {
    diameter = if rng.float() < fine_chance { fine_diameter } else { recipe.grind }
    room -= add_ground(edit grid, random_ground(edit rng, shape, diameter))
  }

  grid
}

// Turns the fines' share of the volume into their share of the grounds.
fn share_by_count(fines: Share, size_ratio: F64) -> F64 {
  fine_count = fines * size_ratio * size_ratio * size_ratio
  fine_count / (fine_count + (1.0 - fines))
}

fn empty_basket(shape: Shape) -> Grid {
  var grid = Grid(shape)
  half_width = F64(shape.width) / 2.0
  for z in 0..shape.height {
    for y in 0..shape.depth {
      across = (2.0 * F64(y) + 1.0) / F64(shape.depth) - 1.0
      (first, end) = span(half_width, half_width * (1.0 - across * across).sqrt(), shape.width)
      row = shape.index_of(0, y, z)
      _ = grid.set_range(row + first, row + end, true)
    }
  }

  grid
}

// A ball. The voxel at (0, 0, 0) has its centre at (0.5, 0.5, 0.5).
data Ground { x: F64, y: F64, z: F64, radius: F64 }

// A ground's centre may be outside the grid, or the puck would be looser near its faces.
fn random_ground(edit rng: random.Rng, shape: Shape, typical_diameter: F64) -> Ground {
  radius = typical_diameter / 2.0 * (0.7 + 0.6 * rng.float())
  x = rng.float() * (F64(shape.width) + 2.0 * radius) - radius
  y = rng.float() * (F64(shape.depth) + 2.0 * radius) - radius
  z = rng.float() * (F64(shape.height) + 2.0 * radius) - radius
  Ground { x, y, z, radius }
}

// Fills each voxel whose centre is in the ground, and returns how many of those were empty.
fn add_ground(edit grid: Grid, ground: Ground) -> Int {
  shape = grid.shape
  var filled = 0
  (first_z, end_z) = span(ground.z, ground.radius, shape.height)
  (first_y, end_y) = span(ground.y, ground.radius, shape.depth)
  for z in first_z..end_z {
    dz = F64(z) + 0.5 - ground.z
    for y in first_y..end_y {
      dy = F64(y) + 0.5 - ground.y
      reach_squared = ground.radius * ground.radius - dz * dz - dy * dy
      if reach_squared < 0.0 { continue }

      (first_x, end_x) = span(ground.x, reach_squared.sqrt(), shape.width)
      row = shape.index_of(0, y, z)
      filled += grid.set_range(row + first_x, row + end_x, false)
    }
  }

  filled
}

// Returns the range of voxels along one side whose centres are within `reach` of `middle`.
fn span(middle: F64, reach: F64, side: Int) -> (Int, Int) {
  ((middle - reach + 0.5).to_int_clamped(0, side), (middle + reach + 0.5).to_int_clamped(0, side))
}
