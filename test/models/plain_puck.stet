// Packs a puck one ground and one voxel at a time, for the tests to compare the package with. It
// defines the puck that each recipe makes, and must share no packing code with the package.

import random
import ../../pores { Grid, Shape }
import ../../puck { Recipe }

pub fn plain_pack(shape: Shape, recipe: Recipe) -> Grid {
  var grid = empty_basket(shape), rng = random.new(recipe.seed)
  var empty = grid.empty_count()
  wanted_empty = F64(empty) * recipe.porosity
  fine_diameter = max(recipe.grind / 4.0, 1.0)
  fine_chance = share_by_count(recipe.fines, recipe.grind / fine_diameter)
  while F64(empty) > wanted_empty {
    diameter = if rng.float() < fine_chance { fine_diameter } else { recipe.grind }
    empty -= add_ground(edit grid, random_ground(edit rng, shape, diameter))
  }

  grid
}

fn share_by_count(fines: F64, size_ratio: F64) -> F64 {
  fine_count = fines * size_ratio * size_ratio * size_ratio
  fine_count / (fine_count + (1.0 - fines))
}

fn empty_basket(shape: Shape) -> Grid {
  var grid = Grid(shape)
  half_width = F64(shape.width) / 2.0
  for z in 0..shape.height {
    for y in 0..shape.depth {
      across = (2.0 * F64(y) + 1.0) / F64(shape.depth) - 1.0
      (first, end) = span(half_width, half_width * (1.0 - across * across).sqrt(), shape.width)
      for x in first..end { grid.set(x, y, z, true) }
    }
  }

  grid
}

data Ground { x: F64, y: F64, z: F64, radius: F64 }

fn random_ground(edit rng: random.Rng, shape: Shape, typical_diameter: F64) -> Ground {
  radius = typical_diameter / 2.0 * (0.7 + 0.6 * rng.float())
  x = rng.float() * (F64(shape.width) + 2.0 * radius) - radius
  y = rng.float() * (F64(shape.depth) + 2.0 * radius) - radius
  z = rng.float() * (F64(shape.height) + 2.0 * radius) - radius
  Ground { x, y, z, radius }
}

fn add_ground(edit grid: Grid, ground: Ground) -> Int {
  shape = grid.shape
  var filled = 0
  (first_z, end_z) = span(ground.z, ground.radius, shape.height)
  (first_y, end_y) = span(ground.y, ground.radius, shape.depth)
  for z in first_z..end_z {
    dz = F64(z) + 0.5 - ground.z
    for y in first_y..end_y {
      dy = F64(y) + 0.5 - ground.y
      reach_squared = ground.radius * ground.radius - dz * dz - dy * dy
      if reach_squared < 0.0 { continue }

      (first_x, end_x) = span(ground.x, reach_squared.sqrt(), shape.width)
      for x in first_x..end_x {
        filled += Int(grid.is_empty_at(x, y, z))
        grid.set(x, y, z, false)
      }
    }
  }

  filled
}

fn span(middle: F64, reach: F64, side: Int) -> (Int, Int) {
  ((middle - reach + 0.5).to_int_clamped(0, side), (middle + reach + 0.5).to_int_clamped(0, side))
}
