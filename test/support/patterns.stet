// Grids of any size for the tests, each of which is hard in its own way.

import random
import ../../pores { Grid, Shape }
import ../../puck { Recipe }
import ../models/plain_puck { plain_pack }

pub type Pattern =
  | puck
  | fine_puck
  | coarse_puck
  | noise
  | checkerboard
  | snake
  | combs
  | open
  | cavern
  | maze

// With `is_plain`, a puck is made by the plain packer.
pub fn make_grid(pattern: Pattern, shape: Shape, is_plain: Bool = false) -> Grid {
  var rng = random.new(1)
  match pattern {
    :puck => pack(shape, Recipe {}, is_plain)
    :fine_puck => pack(shape, Recipe { grind: 8.0, porosity: 0.1, seed: 1 }, is_plain)
    :coarse_puck => pack(shape, Recipe { grind: 26.0, porosity: 0.05, seed: 2 }, is_plain)
    :noise => noise(shape, 33, 1)  // Regions are most tangled here.
    :checkerboard => Grid.of(shape, (x, y, z) => (x + y + z) % 2 == 0)  // The most regions.
    :snake => Grid.of(shape, (x, y, z) => is_on_snake(shape, x, y, z))
    :combs => Grid.of(shape, is_on_comb)
    :open => Grid.of(shape, (_, _, _) => true)

    // These two have a solid floor, so a flood from the top can't stop early. A cavern has the most
    // widths to go through, and a maze is one path.
    :cavern => Grid.of(shape, (_, _, z) => z < shape.height - 1 and rng.below(10_000) > 0)
    :maze => Grid.of(shape, (x, y, z) => is_in_maze(shape, x, y, z))
  }
}

// Each voxel is empty by chance, whatever its neighbours are.
pub fn noise(shape: Shape, percent_empty: Int, seed: Int) -> Grid {
  var rng = random.new(seed)
  Grid.of(shape, (_, _, _) => rng.below(100) < percent_empty)
}

fn pack(shape: Shape, recipe: Recipe, is_plain: Bool) -> Grid {
  if is_plain { plain_pack(shape, recipe) } else { puck.pack(shape, recipe) }
}

// Every other upright slice has one path, which winds from top to bottom and back all along x.
fn is_on_snake(shape: Shape, x: Int, y: Int, z: Int) -> Bool {
  y % 2 == 0 and (x % 2 == 0 or z == if x % 4 == 1 { shape.height - 1 } else { 0 })
}

// The snake, under a lid that has one hole, and over a floor.
fn is_in_maze(shape: Shape, x: Int, y: Int, z: Int) -> Bool {
  if z == 0 { return x == 0 }

  turn = if x % 4 == 1 { shape.height - 2 } else { 1 }
  y % 2 == 0 and z < shape.height - 1 and (x % 2 == 0 or z == turn)
}

// Two combs whose teeth alternate along x. Each tooth is first joined only to the next of its own
// comb, which makes two long paths in the forest, and then the combs are joined at every tooth.
fn is_on_comb(x: Int, y: Int, z: Int) -> Bool {
  at = x % 8
  match (y % 4, z % 5) {
    (0, 0) => at % 4 != 3                                  // The teeth of both.
    (1, 0) => at < 3                                       // The first comb's go on along y,
    (2, 0) => at != 1                                      // to be joined.
    (0, 1) => 4 <= at < 7                                  // The second's go down,
    (0, 2) => at != 5                                      // to be joined.
    (2, 1) | (2, 2) | (0, 3) | (1, 3) | (2, 3) => at == 4  // The combs meet.
    else => false
  }
}
