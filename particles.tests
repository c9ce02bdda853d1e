import random
import sim
import tasks
import ./puck
import ./test/models/plain_particles {
  distinct, plain_depth, plain_fitting, plain_profile, plain_widths,
}
import ./test/support/patterns { noise }

// The width at a squared distance.
fn root(squared: Int) -> F64 { 2.0 * F64(squared).sqrt() - 1.0 }

fn open(size: Shape) -> Grid { Grid.of(size, (_, _, _) => true) }

// Layer 3 is solid, but for any hole in its middle.
fn plate(has_hole: Bool) -> Grid {
  Grid.of(Shape(5, 5, 7), (x, y, z) => z != 3 or (has_hole and x == 2 and y == 2))
}

fn cavity_behind_neck() -> Grid {
  Grid.of(Shape(7, 7, 9), (x, y, z) => z > 1 or (x == 3 and y == 3))
}

fn pit_and_shaft() -> Grid {
  Grid.of(Shape(9, 3, 4), (x, y, z) => (x < 3 and z < 3) or (x == 6 and y == 1))
}

fn one_solid_voxel() -> Grid { Grid.of(Shape(5, 5, 1), (x, y, _) => (x, y) != (1, 1)) }

// Each region's name and size, and whether the particle gets through it.
fn regions(grid: Grid, diameter: Diameter, voxel_size: VoxelSize = 1.0) -> List<(Int, Int, Bool)> {
  found = measure(grid, voxel_size).label(diameter)
  found.regions().map(it => (it.name, it.size, it.carries_water))
}

fn figures(grid: Grid, voxel_size: VoxelSize = 1.0) -> List<F64?> {
  measure(grid, voxel_size).profile().layers().list()
}

fn throat_of(grid: Grid, voxel_size: VoxelSize) -> F64? {
  measure(grid, voxel_size).profile().throat()
}

fn depth_of(grid: Grid, diameter: Diameter, voxel_size: VoxelSize = 1.0) -> Int? {
  measure(grid, voxel_size).profile().depth_reached(diameter)
}

// Tries each width that the grid has as a diameter, and the next number above it.
fn expect_plain_answers(grid: Grid, voxel_size: VoxelSize = 1.0) {
  size = grid.shape
  (widths, expected) = (measure(grid, voxel_size), plain_widths(grid, voxel_size))
  for index, width in expected {
    at = size.position_of(index)
    expect widths.width_at(at.x, at.y, at.z) == width
  }

  profile = widths.profile()
  expect profile.layers().list() == plain_profile(size, expected)
  for width in distinct(expected) {
    for diameter in [width, just_over(width)] {
      (found, fitting) = (widths.label(diameter), plain_fitting(size, expected, diameter))
      expect found == pores.label(fitting)
      expect profile.depth_reached(diameter) == plain_depth(fitting)
      expect found.wet_regions().is_empty() == not (profile.throat() is some(it) and diameter <= it)
    }
  }
}

fn just_over(width: F64) -> F64 { width.nextafter(F64.infinity()) }

test "the sides count as solid, and the top and the bottom don't" {
  widths = measure(open(Shape(5, 5, 3)))
  expect widths.width_at(0, 0, 0) == 1.0
  expect widths.width_at(1, 2, 1) == 3.0
  expect widths.width_at(2, 2, 0) == 5.0
  expect measure(cavity_behind_neck()).width_at(3, 3, 8) == 7.0
}

test "distances are in a straight line, and a solid voxel has no width" {
  widths = measure(Grid.of(Shape(9, 9, 2), (x, y, z) => (x, y, z) != (3, 3, 0)))
  expect widths.width_at(4, 4, 0) == root(2) and widths.width_at(4, 4, 1) == root(3)
  expect measure(plate(false)).width_at(2, 2, 3) is none
}

test "a straight channel an even number of voxels across reads one narrower" {
  across = each(1..9)
  widths = measure(open(Shape(across, across, 2)))
  expect widths.width_at(across / 2, across / 2, 1) == F64(across - Int(across % 2 == 0))
}

test "a solid voxel may be farther above or below than a squared distance could count" {
  widths = measure(Grid.of(Shape(3, 3, 66_000), (_, _, z) => z > 0))
  expect widths.width_at(1, 1, each(2, 65_536, 65_999)) == 3.0
}

test "changing a grid doesn't change what was measured in it" {
  var grid = open(Shape(3, 3, 1))
  widths = measure(grid)
  grid.set(0, 1, 0, false)
  expect widths.width_at(1, 1, 0) == 3.0 and measure(grid).width_at(1, 1, 0) == 1.0
}

test "a particle's regions are of the voxels where it fits" {
  grid = open(Shape(5, 5, 3))
  expect regions(grid, each(0.5, 1.0)) == [(0, 75, true)]
  expect regions(grid, 3.0) == [(6, 27, true)]
  expect regions(grid, 5.0) == [(12, 3, true)]
  expect regions(grid, 5.01) == []
  expect regions(one_solid_voxel(), 1.8) == [(8, 6, true)]
  expect regions(one_solid_voxel(), 3.0) == [(8, 5, true)]
}

test "a neck parts the regions of a particle that's too wide for it" {
  expect regions(plate(true), 1.5) == [(6, 19, false), (112, 19, false)]
  expect regions(plate(true), 3.0) == [(6, 18, false), (131, 18, false)]
  expect regions(plate(true), 4.0) == [(12, 1, false), (162, 1, false)]
  expect regions(cavity_behind_neck(), 3.0) == [(155, 150, false)]
  expect regions(pit_and_shaft(), 1.0) == [(0, 27, false), (15, 4, true)]
  expect regions(pit_and_shaft(), 3.0) == [(10, 2, false)]
}

test "a diameter of 1 or less gives water's answers, with any thickness of slab" {
  grid = noise(Shape(each(7, 64, 65), 4, 6), 40, 1)
  found = measure(grid).label(each(F64.from_bits(1), 0.5, 1.0), each(1, 4, 7))
  expect found == pores.label(grid)
  expect found.regions().list() == pores.label(grid).regions().list()
}

test "the largest diameter fits nowhere" {
  expect regions(open(Shape(5, 5, 3)), F64.max_value()) == []
}

test "a diameter that isn't a finite number above 0 is the caller's mistake" {
  sim.allow_panics(2)
  diameter = each(0.0, -1.0, F64.infinity(), F64.nan())
  widths = measure(open(Shape(5, 5, 3)))
  expect Diameter.of(diameter) is none
  expect tasks.isolated(() => widths.label(diameter).shape) fails tasks.StopReport { .. }
  expect tasks.isolated(() => widths.profile().depth_reached(diameter)) fails tasks.StopReport {
    ..,
  }
}

test "a particle that enters an open grid gets through it" {
  grid = open(Shape(5, 5, 3))
  expect figures(grid) == [5.0, 5.0, 5.0]
  expect depth_of(grid, each(0.5, 1.0, 3.0, 5.0)) == 2
  expect depth_of(grid, 5.01) is none
}

test "the throat is the narrowest place on the widest way through" {
  expect figures(plate(true)) == [5.0, root(5), root(2), 1.0, 1.0, 1.0, 1.0]
  expect measure(plate(true)).profile().throat() == 1.0
  expect depth_of(plate(true), 1.5) == 2
  expect depth_of(plate(true), 3.0) == 1
  expect depth_of(plate(true), 4.0) == 0
}

test "a layer that water can't reach has no figure" {
  expect figures(plate(false)) == [5.0, 3.0, 1.0, none, none, none, none]
  expect measure(plate(false)).profile().throat() is none
  expect depth_of(plate(false), 1.0) == 2
  expect figures(Grid(Shape(3, 3, 2))) == [none, none]
  expect depth_of(Grid(Shape(3, 3, 2)), 0.5) is none
}

test "a wide cavity behind a narrow neck counts only as the neck" {
  expect figures(cavity_behind_neck()) == List<F64?>.filled(9, 1.0)
  expect depth_of(cavity_behind_neck(), 3.0) is none
}

test "each layer has its own widest way down" {
  expect figures(pit_and_shaft()) == [3.0, 3.0, 1.0, 1.0]
  expect depth_of(pit_and_shaft(), 1.0) == 3
  expect depth_of(pit_and_shaft(), 3.0) == 1
}

test "a single layer's throat is its widest voxel" {
  expect measure(one_solid_voxel()).profile().throat() == 3.0
  expect depth_of(one_solid_voxel(), each(1.8, 3.0)) == 0
}

test "a particle may go up to get further down" {
  // A way that's three voxels wide, and a crack beside it.
  way = [".#####.", ".#...#.", ".#.#.#.", "...#.#.", "####.#."]
  grid = Grid.of(Shape(19, 3, 15), (x, _, z) => way[z / 3][x / 3] == '.')
  expect measure(grid).profile().throat() == 3.0
  expect_plain_answers(grid)
}

test "every small grid has the plain answers" {
  set_time_limit(120s)
  size = each(Shape(3, 1, 3), Shape(1, 3, 3), Shape(2, 2, 2))
  for bits in 0..1 << size.voxel_count() {
    expect_plain_answers(Grid.of(size, (x, y, z) => ((bits >> size.index_of(x, y, z)) & 1) == 1))
  }
}

type SmallSide = Int where 1 <= it <= 11

// Pores are only wide where very few voxels are solid.
test "noise has the plain answers" (
  width: SmallSide,
  depth: SmallSide,
  height: SmallSide,
  seed: Int,
) {
  set_time_limit(120s)
  for percent in [40, 90, 98] {
    expect_plain_answers(noise(Shape(width, depth, height), percent, seed))
  }
}

test "wide pores, and grids that are long or have many parts, have the plain answers" {
  set_time_limit(120s)
  size = each(Shape(25, 24, 3), Shape(150, 7, 2), Shape(7, 150, 2), Shape(5, 6, 600))
  expect_plain_answers(noise(size, 99, 1))
}

test "a puck has the plain answers" {
  set_time_limit(120s)
  recipe = puck.Recipe { grind: 6.0, porosity: each(0.3, 0.8) }
  expect_plain_answers(puck.pack(Shape(24, 20, 12), recipe))
}

test "with a voxel size, widths, figures and diameters are in micrometres" {
  grid = open(Shape(5, 5, 3))
  widths = measure(grid, voxel_size: 10.0)
  expect widths.voxel_size == 10.0 and widths.profile().voxel_size == 10.0
  expect widths.width_at(0, 0, 0) == 10.0
  expect widths.width_at(1, 2, 1) == 30.0
  expect widths.width_at(2, 2, 0) == 50.0
  expect figures(grid, 10.0) == [50.0, 50.0, 50.0]
  expect regions(grid, 3.0, 10.0) == [(0, 75, true)]
  expect regions(grid, 25.0, 10.0) == [(6, 27, true)]
  expect regions(grid, 45.0, 10.0) == [(12, 3, true)]
  expect depth_of(grid, each(3.0, 25.0, 45.0), 10.0) == 2
  expect regions(grid, 60.0, 10.0) == [] and depth_of(grid, 60.0, 10.0) is none
}

test "a neck in micrometres stops the particles that are too wide for it" {
  grid = plate(true)
  expect figures(grid, 20.0) == [100.0, root(5) * 20.0, root(2) * 20.0, 20.0, 20.0, 20.0, 20.0]
  expect figures(grid, 20.0)[1..3].map(it => it?.to_fixed(2)) == ["69.44", "36.57"]
  expect measure(grid, 20.0).profile().throat() == 20.0
  expect regions(grid, 15.0, 20.0) == [(0, 151, true)]
  expect regions(grid, 30.0, 20.0) == [(6, 19, false), (112, 19, false)]
  expect regions(grid, 80.0, 20.0) == [(12, 1, false), (162, 1, false)]
  expect [15.0, 30.0, 80.0].map(diameter => depth_of(grid, diameter, 20.0)) == [6, 2, 0]
}

test "what has no width or figure in voxels has none in micrometres" {
  grid = plate(false)
  expect measure(grid, 0.5).width_at(2, 2, 3) is none
  expect figures(grid, 0.5) == [2.5, 1.5, 0.5, none, none, none, none]
  expect measure(grid, 0.5).profile().throat() is none
  expect regions(grid, 0.4, 0.5) == [(0, 75, false), (100, 75, false)]
  expect regions(grid, 1.0, 0.5) == [(6, 18, false), (131, 18, false)]
  expect depth_of(grid, 0.4, 0.5) == 2 and depth_of(grid, 1.0, 0.5) == 1
}

test "a voxel size may be at either end of its range, and is 1 if none is given" {
  grid = open(Shape(1, 1, 1))
  expect measure(grid, 0.001).width_at(0, 0, 0) == 0.001
  expect measure(grid, 1_000_000.0).width_at(0, 0, 0) == 1_000_000.0
  expect measure(grid).width_at(0, 0, 0) == 1.0
  expect measure(grid).voxel_size == 1.0 and measure(grid).profile().voxel_size == 1.0
}

test "a voxel size outside its range is the caller's mistake" {
  sim.allow_panics(1)
  voxel_size = each(0.0, -1.0, 0.0009, 1_000_001.0, F64.infinity(), F64.nan())
  grid = open(Shape(1, 1, 1))
  expect VoxelSize.of(voxel_size) is none
  expect tasks.isolated(() => measure(grid, voxel_size).shape) fails tasks.StopReport { .. }
}

test "a diameter is allowed even if it's too small or too large to give in voxels" {
  (grid, voxel_size) = (plate(false), each(0.001, 1_000_000.0))
  expect regions(grid, F64.from_bits(1), voxel_size) == [(0, 75, false), (100, 75, false)]
  expect depth_of(grid, F64.from_bits(1), voxel_size) == 2
  expect regions(grid, F64.max_value(), voxel_size) == []
  expect depth_of(grid, F64.max_value(), voxel_size) is none
}

test "a reported throat gets through, though dividing it by the voxel size makes it too large" {
  grid = open(Shape(3, 3, 2))
  throat = measure(grid, 0.1).profile().throat() else panic("the grid is open")
  expect throat / 0.1 > 3.0
  expect regions(grid, throat, 0.1) == [(4, 2, true)] and depth_of(grid, throat, 0.1) == 1
}

test "nothing over the reported throat gets through, though dividing it gives the width in voxels" {
  grid = open(Shape(3, 3, 2))
  diameter = just_over(0.96)
  expect throat_of(grid, 0.32) == 0.96
  expect diameter / 0.32 == 3.0
  expect regions(grid, diameter, 0.32) == [] and depth_of(grid, diameter, 0.32) is none
}

test "a puck has the plain answers with voxel sizes whose products round" {
  set_time_limit(120s)
  grid = puck.pack(Shape(20, 18, 8), puck.Recipe { grind: 6.0, porosity: 0.8 })
  expect_plain_answers(grid, each(0.001, 0.1, 0.3, 0.7, 10.0, 1_000_000.0))
}

test "but for rounding, a diameter gets the answers of its quotient by the voxel size" (
  voxel_size: VoxelSize,
  seed: Int,
) {
  set_time_limit(120s)
  grid = noise(Shape(7, 7, 5), 95, seed)
  for width in distinct(plain_widths(grid, voxel_size)) {
    for diameter in [width * (1.0 - 1e-15), width * (1.0 + 1e-15)] {
      expect regions(grid, diameter, voxel_size) == regions(grid, diameter / voxel_size)
      expect depth_of(grid, diameter, voxel_size) == depth_of(grid, diameter / voxel_size)
    }
  }
}

test "a particle that exactly fits the demo's first puck gets through it" {
  set_time_limit(120s)
  widths = measure(puck.pack(Shape(200, 200, 60), puck.Recipe { grind: 12.0, porosity: 0.3 }), 1.2)
  profile = widths.profile()
  expect profile.throat() == 3.6
  expect profile.depth_reached(3.6) == 59 and profile.depth_reached(3.61) == 30
  expect widths.label(3.6).wet_regions().map(it => (it.name, it.size)) == [(36_309, 8219)]
  expect widths.label(3.61).wet_regions().is_empty()
}

test "a particle that exactly fits a channel gets through it, and a wider one can't enter" {
  (across, voxel_size, exact, throat, wider) = each(
    (3, 0.3, 0.9, 0.9, 0.9000001),
    (3, 0.1, 0.3, 0.30000000000000004, 0.3000001),
    (3, 25.0, 75.0, 75.0, 75.00000000000001),
    (7, 0.7, 4.9, 4.9, 4.9000001),
  )

  grid = open(Shape(across, across, 2))
  expect throat_of(grid, voxel_size) == throat
  for diameter in [exact, throat] {
    expect regions(grid, diameter, voxel_size) == [(if across == 3 { 4 } else { 24 }, 2, true)]
    expect depth_of(grid, diameter, voxel_size) == 1
  }

  expect regions(grid, wider, voxel_size) == [] and depth_of(grid, wider, voxel_size) is none
}

// Reads a number as a person would type it.
fn typed(digits: Int, exponent: Int) -> F64 {
  "{digits}e{exponent}".to_float() else panic("it's a number")
}

// A single voxel that's given a whole width, since a real grid has to be huge for a wide one.
fn channel(across: Int, voxel_size: VoxelSize) -> (Widths, Profile) {
  widths = measure(open(Shape(1, 1, 1)), voxel_size)
  room = u32(across.ceil_div(2).pow(2))
  profile = widths.profile_of([Step { room, layers: 1 }])
  (Widths { ..widths, clearances: [room] }, profile)
}

// A caller may type the diameter or multiply it out, and the width is no more than those need.
fn expect_exact_fit(across: Int, digits: Int, exponent: Int) {
  voxel_size = typed(digits, exponent)
  (written, multiplied) = (typed(across * digits, exponent), F64(across) * voxel_size)
  (widths, profile) = channel(across, voxel_size)
  for diameter in [written, multiplied] {
    expect profile.depth_reached(diameter) == 0 and widths.label(diameter).wet_regions().size == 1
  }

  width = max(written, multiplied)
  expect widths.width_at(0, 0, 0) == width and profile.throat() == width
  expect profile.depth_reached(just_over(width)) is none
  expect widths.label(just_over(width)).regions().count() == 0
}

test "a round diameter fits the whole width that it equals" {
  set_time_limit(120s)
  for tenths in 1..=500 {
    for across in [1, 3, 5, 7, 9, 65_535] { expect_exact_fit(across, tenths, -1) }
  }
}

test "any whole width fits its decimal, for a voxel size of up to nine digits" (seed: Int) {
  set_time_limit(120s)
  var rng = random.new(seed)
  for length in 1..=9 {
    digits = rng.between(10.pow(length - 1), 10.pow(length) - 1)
    across = 2 * rng.below(1 << rng.between(0, 15)) + 1
    for leading_place in -3..6 { expect_exact_fit(across, digits, leading_place + 1 - length) }
  }
}

test "a voxel size of over nine digits gives just the product" {
  grid = open(Shape(3, 3, 2))
  expect 3.0 * 1.00000009 < 3.00000027 and throat_of(grid, 1.00000009) == 3.00000027
  expect 3.0 * 1.000000002 < 3.000000006 and throat_of(grid, 1.000000002) == 3.0 * 1.000000002
}

test "a place or a layer outside the grid is the caller's mistake" {
  sim.allow_panics(2)
  widths = measure(open(Shape(3, 3, 2)))
  profile = widths.profile()
  (x, z) = (widths.shape.width, each(-1, 2))
  expect profile.at(1) == 3.0
  expect tasks.isolated(() => widths.width_at(x, 0, 0)) fails tasks.StopReport { .. }
  expect tasks.isolated(() => profile.at(z)) fails tasks.StopReport { .. }
}

test "a square hole in micrometres lets through just the particles that fit it" {
  grid = Grid.of(Shape(7, 7, 4), (x, y, z) => z != 2 or (2 <= x <= 4 and 2 <= y <= 4))
  expect figures(grid, 2.5).map(it => it?.to_fixed(2)) == ["11.64", "8.68", "7.50", "7.50"]
  expect throat_of(grid, 2.5) == 7.5
  expect regions(grid, 7.5, 2.5) == [(8, 28, true)] and depth_of(grid, 7.5, 2.5) == 3
  expect regions(grid, 7.6, 2.5) == [(16, 10, false), (171, 1, false)]
  expect depth_of(grid, 7.6, 2.5) == 1
  expect regions(grid, 12.5, 2.5) == [] and depth_of(grid, 12.5, 2.5) is none
}
