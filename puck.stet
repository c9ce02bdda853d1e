// Makes up an espresso puck: round grounds in a round basket.
//
// Grounds are dropped at random places until little enough room is left. They may overlap, which
// stands in for the way that tamping crushes them together.

pub module

import random
import ./grounds { Ground, Mix, span }
import ./pores { Grid, Shape }
import ./shape { max_voxels }
import ./strips { Layout }
import ./tamping

// From one voxel up to the longest side that a grid can have.
pub type Diameter = F64 where 1.0 <= it <= F64(max_voxels)
pub type Share = F64 where 0.0 <= it <= 1.0

// A puck that's only a few grounds thick or wide gets more dust than `fines` says.
pub data Recipe {
  grind: Diameter = 16.0,  // The diameter of a typical ground, in voxels.
  fines: Share = 0.15,     // The share of the coffee that's dust, a quarter of that size.
  porosity: Share = 0.2,   // The share of the basket that's left empty. Tamping harder lowers it.
  seed: Int = 0,
}

// Returns the diameter of a typical fine, which is at least one voxel.
pub fn Recipe.fine_diameter(self) -> Diameter { grounds.typical_fine(@grind) }

// Returns a grid whose basket just fits inside its sides. All that's outside the basket is solid.
//
// The porosity only says when to stop. So lowering it closes some of the same puck's pores, and
// never opens any.
pub fn pack(shape: Shape, recipe: Recipe = Recipe {}) -> Grid {
  // Any grounds would end in a solid grid, but random ones take very long to hit its last pores.
  if F64(shape.voxel_count()) * recipe.porosity < 1.0 { return Grid(shape) }

  mix = Mix(shape, recipe.grind, recipe.fines)
  layout = Layout(shape)
  if layout.is_wasteful() { return pack_rows(mix, recipe) }

  tamping.tamp(mix, layout, recipe.porosity, recipe.seed)
}

// Packs a grid in place, a row at a time.
fn pack_rows(mix: Mix, recipe: Recipe) -> Grid {
  var grid = empty_basket(mix.shape), rng = random.new(recipe.seed)
  var room = grid.empty_count()
  wanted_room = F64(room) * recipe.porosity
  while F64(room) > wanted_room { room -= add_ground(edit grid, mix.draw(edit rng)) }
  grid
}

fn empty_basket(shape: Shape) -> Grid {
  var grid = Grid(shape)
  for z in 0..shape.height {
    for y in 0..shape.depth {
      (first, end) = grounds.basket_row(shape, y)
      row = shape.index_of(0, y, z)
      _ = grid.set_range(row + first, row + end, true)
    }
  }

  grid
}

// Fills each voxel whose centre is in the ground, and returns how many of those were empty.
fn add_ground(edit grid: Grid, ground: Ground) -> Int {
  shape = grid.shape
  var filled = 0
  (first_z, end_z) = span(ground.z, ground.radius, shape.height)
  (first_y, end_y) = span(ground.y, ground.radius, shape.depth)
  for z in first_z..end_z {
    dz = F64(z) + 0.5 - ground.z
    for y in first_y..end_y {
      dy = F64(y) + 0.5 - ground.y
      reach_squared = ground.radius * ground.radius - dz * dz - dy * dy
      if reach_squared < 0.0 { continue }

      (first_x, end_x) = span(ground.x, reach_squared.sqrt(), shape.width)
      row = shape.index_of(0, y, z)
      filled += grid.set_range(row + first_x, row + end_x, false)
    }
  }

  filled
}
