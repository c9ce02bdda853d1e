import random
import ./puck
import ./test/support/plain_particles { plain_width }

// The width at a squared distance.
fn root(squared: Int) -> F64 { 2.0 * F64(squared).sqrt() - 1.0 }

fn open(size: Shape) -> Grid { Grid.of(size, (_, _, _) => true) }

// Layer 3 is solid, but for any hole in its middle.
fn plate(has_hole: Bool) -> Grid {
  Grid.of(Shape(5, 5, 7), (x, y, z) => z != 3 or (has_hole and x == 2 and y == 2))
}

fn cavity_behind_neck() -> Grid {
  Grid.of(Shape(7, 7, 9), (x, y, z) => z > 1 or (x == 3 and y == 3))
}

fn noise(size: Shape, percent_empty: Int, seed: Int) -> Grid {
  var rng = random.new(seed)
  Grid.of(size, (_, _, _) => rng.below(100) < percent_empty)
}

fn expect_plain_answers(grid: Grid) {
  widths = measure(grid)
  for index in 0..grid.shape.voxel_count() {
    at = grid.shape.position_of(index)
    expect widths.width_at(at.x, at.y, at.z) == plain_width(grid, at.x, at.y, at.z)
  }
}

test "the sides count as solid, and the top and the bottom don't" {
  widths = measure(open(Shape(5, 5, 3)))
  expect widths.width_at(0, 0, 0) == 1.0
  expect widths.width_at(1, 2, 1) == 3.0
  expect widths.width_at(2, 2, 0) == 5.0
  expect measure(cavity_behind_neck()).width_at(3, 3, 8) == 7.0
}

test "distances are in a straight line, and a solid voxel has no width" {
  widths = measure(Grid.of(Shape(9, 9, 2), (x, y, z) => (x, y, z) != (3, 3, 0)))
  expect widths.width_at(4, 4, 0) == root(2) and widths.width_at(4, 4, 1) == root(3)
  expect measure(plate(false)).width_at(2, 2, 3) is none
}

test "a straight channel an even number of voxels across reads one narrower" {
  across = each(1..9)
  widths = measure(open(Shape(across, across, 2)))
  expect widths.width_at(across / 2, across / 2, 1) == F64(across - Int(across % 2 == 0))
}

test "a solid voxel may be farther above or below than a squared distance could count" {
  widths = measure(Grid.of(Shape(3, 3, 66_000), (_, _, z) => z > 0))
  expect widths.width_at(1, 1, each(2, 65_536, 65_999)) == 3.0
}

test "changing a grid doesn't change what was measured in it" {
  var grid = open(Shape(3, 3, 1))
  widths = measure(grid)
  grid.set(0, 1, 0, false)
  expect widths.width_at(1, 1, 0) == 3.0 and measure(grid).width_at(1, 1, 0) == 1.0
}

type SmallSide = Int where 1 <= it <= 11

// Pores are only wide where very few voxels are solid.
test "noise has the plain answers" (
  width: SmallSide,
  depth: SmallSide,
  height: SmallSide,
  seed: Int,
) {
  set_time_limit(120s)
  for percent in [40, 90, 98] {
    expect_plain_answers(noise(Shape(width, depth, height), percent, seed))
  }
}

test "wide pores, and grids that are long or have many parts, have the plain answers" {
  set_time_limit(120s)
  size = each(Shape(25, 24, 3), Shape(150, 7, 2), Shape(7, 150, 2), Shape(5, 6, 600))
  expect_plain_answers(noise(size, 99, 1))
}

test "a puck has the plain answers" {
  set_time_limit(120s)
  recipe = puck.Recipe { grind: 6.0, porosity: each(0.3, 0.8) }
  expect_plain_answers(puck.pack(Shape(24, 20, 12), recipe))
}
