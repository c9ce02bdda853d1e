// Packs a grid in place, one ground and one row at a time. That's slow, but takes no more memory
// than the grid, however narrow it is.

import random
import ../grid { Grid }
import ../shape { Shape }
import ./grounds { Ground, Mix, span }

pub fn pack(mix: Mix, porosity: F64, seed: Int) -> Grid {
  var grid = empty_basket(mix.shape), rng = random.new(seed)
  var empty = grid.empty_count()
  wanted_empty = F64(empty) * porosity
  while F64(empty) > wanted_empty { empty -= add_ground(edit grid, mix.draw(edit rng)) }
  grid
}

fn empty_basket(shape: Shape) -> Grid {
  var grid = Grid(shape)
  for z in 0..shape.height {
    for y in 0..shape.depth {
      (first, end) = grounds.basket_row(shape, y)
      row = shape.index_of(0, y, z)
      _ = grid.set_range(row + first, row + end, true)
    }
  }

  grid
}

// Fills each voxel whose centre is in the ground, and returns how many of those were empty.
fn add_ground(edit grid: Grid, ground: Ground) -> Int {
  shape = grid.shape
  var filled = 0
  (first_z, end_z) = span(ground.z, ground.radius, shape.height)
  (first_y, end_y) = span(ground.y, ground.radius, shape.depth)
  for z in first_z..end_z {
    dz = F64(z) + 0.5 - ground.z
    for y in first_y..end_y {
      dy = F64(y) + 0.5 - ground.y
      reach_squared = ground.radius * ground.radius - dz * dz - dy * dy
      if reach_squared < 0.0 { continue }

      (first_x, end_x) = span(ground.x, reach_squared.sqrt(), shape.width)
      row = shape.index_of(0, y, z)
      filled += grid.set_range(row + first_x, row + end_x, false)
    }
  }

  filled
}
