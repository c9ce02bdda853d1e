// Each call's answers. particles/scaling.tests has the close calls, where rounding decides.
import sim
import tasks
import ./puck
import ./test/support/asking {
  cavity_behind_neck, depth_of, expect_plain_answers, figures, one_solid_voxel, open, pit_and_shaft,
  plate, regions, throat_of,
}
import ./test/support/patterns { noise }

type SmallSide = Int where 1 <= it <= 11

// The width at a squared distance.
fn root(squared: Int) -> F64 { 2.0 * F64(squared).sqrt() - 1.0 }

// A single voxel that's given a whole width, since a real grid has to be huge for a wide one.
// It needs the private fields, so it's here, though scaling.tests is what uses it.
internal fn channel(across: Int, voxel_size: VoxelSize) -> (Widths, Profile) {
  widths = measure(open(Shape(1, 1, 1)), voxel_size)
  clearance = u32(across.ceil_div(2).pow(2))
  profile = widths.profile_of([Step { clearance, layers: 1 }])
  (Widths { ..widths, clearances: [clearance] }, profile)
}

// Widths.

test "the sides count as solid, and the top and the bottom don't" {
  widths = measure(open(Shape(5, 5, 3)))
  expect widths.width_at(0, 0, 0) == 1.0
  expect widths.width_at(1, 2, 1) == 3.0
  expect widths.width_at(2, 2, 0) == 5.0
  expect measure(cavity_behind_neck()).width_at(3, 3, 8) == 7.0
}

test "distances are in a straight line, and a solid voxel has no width" {
  widths = measure(Grid.of(Shape(9, 9, 2), (x, y, z) => (x, y, z) != (3, 3, 0)))
  expect widths.width_at(4, 4, 0) == root(2) and widths.width_at(4, 4, 1) == root(3)
  expect measure(plate(false)).width_at(2, 2, 3) is none
}

test "a straight channel an even number of voxels across reads one narrower" {
  across = each(1..9)
  widths = measure(open(Shape(across, across, 2)))
  expect widths.width_at(across / 2, across / 2, 1) == F64(across - Int(across % 2 == 0))
}

test "a solid voxel may be farther above or below than a squared distance could count" {
  widths = measure(Grid.of(Shape(3, 3, 66_000), (_, _, z) => z > 0))
  expect widths.width_at(1, 1, each(2, 65_536, 65_999)) == 3.0
}

test "changing a grid doesn't change what was measured in it" {
  var grid = open(Shape(3, 3, 1))
  widths = measure(grid)
  grid.set(0, 1, 0, false)
  expect widths.width_at(1, 1, 0) == 3.0 and measure(grid).width_at(1, 1, 0) == 1.0
}

// A particle's labelling.

test "a particle's regions are of the voxels where it fits" {
  grid = open(Shape(5, 5, 3))
  expect regions(grid, each(0.5, 1.0)) == [(0, 75, true)]
  expect regions(grid, 3.0) == [(6, 27, true)]
  expect regions(grid, 5.0) == [(12, 3, true)]
  expect regions(grid, 5.01) == []
  expect regions(one_solid_voxel(), 1.8) == [(8, 6, true)]
  expect regions(one_solid_voxel(), 3.0) == [(8, 5, true)]
}

test "a neck parts the regions of a particle that's too wide for it" {
  expect regions(plate(true), 1.5) == [(6, 19, false), (112, 19, false)]
  expect regions(plate(true), 3.0) == [(6, 18, false), (131, 18, false)]
  expect regions(plate(true), 4.0) == [(12, 1, false), (162, 1, false)]
  expect regions(cavity_behind_neck(), 3.0) == [(155, 150, false)]
  expect regions(pit_and_shaft(), 1.0) == [(0, 27, false), (15, 4, true)]
  expect regions(pit_and_shaft(), 3.0) == [(10, 2, false)]
}

test "a diameter of 1 or less gives water's answers, with any thickness of slab" {
  grid = noise(Shape(each(7, 64, 65), 4, 6), 40, 1)
  found = measure(grid).label(each(F64.from_bits(1), 0.5, 1.0), each(1, 4, 7))
  expect found == pores.label(grid)
  expect found.regions().list() == pores.label(grid).regions().list()
}

test "the largest diameter fits nowhere" {
  expect regions(open(Shape(5, 5, 3)), F64.max_value()) == []
}

// The profile.

test "a particle that enters an open grid gets through it" {
  grid = open(Shape(5, 5, 3))
  expect figures(grid) == [5.0, 5.0, 5.0]
  expect depth_of(grid, each(0.5, 1.0, 3.0, 5.0)) == 2
  expect depth_of(grid, 5.01) is none
}

test "the throat is the narrowest place on the widest way through" {
  expect figures(plate(true)) == [5.0, root(5), root(2), 1.0, 1.0, 1.0, 1.0]
  expect measure(plate(true)).profile().throat() == 1.0
  expect depth_of(plate(true), 1.5) == 2
  expect depth_of(plate(true), 3.0) == 1
  expect depth_of(plate(true), 4.0) == 0
}

test "a layer that water can't reach has no figure" {
  expect figures(plate(false)) == [5.0, 3.0, 1.0, none, none, none, none]
  expect measure(plate(false)).profile().throat() is none
  expect depth_of(plate(false), 1.0) == 2
  expect figures(Grid(Shape(3, 3, 2))) == [none, none]
  expect depth_of(Grid(Shape(3, 3, 2)), 0.5) is none
}

test "a wide cavity behind a narrow neck counts only as the neck" {
  expect figures(cavity_behind_neck()) == List<F64?>.filled(9, 1.0)
  expect depth_of(cavity_behind_neck(), 3.0) is none
}

test "each layer has its own widest way down" {
  expect figures(pit_and_shaft()) == [3.0, 3.0, 1.0, 1.0]
  expect depth_of(pit_and_shaft(), 1.0) == 3
  expect depth_of(pit_and_shaft(), 3.0) == 1
}

test "a single layer's throat is its widest voxel" {
  expect measure(one_solid_voxel()).profile().throat() == 3.0
  expect depth_of(one_solid_voxel(), each(1.8, 3.0)) == 0
}

test "a particle may go up to get further down" {
  // A way that's three voxels wide, and a crack beside it.
  way = [".#####.", ".#...#.", ".#.#.#.", "...#.#.", "####.#."]
  grid = Grid.of(Shape(19, 3, 15), (x, _, z) => way[z / 3][x / 3] == '.')
  expect measure(grid).profile().throat() == 3.0
  expect_plain_answers(grid)
}

// Voxel sizes.

test "with a voxel shape, widths, figures and diameters are in micrometres" {
  grid = open(Shape(5, 5, 3))
  widths = measure(grid, voxel_size: 10.0)
  expect widths.voxel_size == 10.0 and widths.profile().voxel_size == 10.0
  expect widths.width_at(0, 0, 0) == 10.0
  expect widths.width_at(1, 2, 1) == 30.0
  expect widths.width_at(2, 2, 0) == 50.0
  expect figures(grid, 10.0) == [50.0, 50.0, 50.0]
  expect regions(grid, 3.0, 10.0) == [(0, 75, true)]
  expect regions(grid, 25.0, 10.0) == [(6, 27, true)]
  expect regions(grid, 45.0, 10.0) == [(12, 3, true)]
  expect depth_of(grid, each(3.0, 25.0, 45.0), 10.0) == 2
  expect regions(grid, 60.0, 10.0) == [] and depth_of(grid, 60.0, 10.0) is none
}

test "a neck in micrometres stops the particles that are too wide for it" {
  grid = plate(true)
  expect figures(grid, 20.0) == [100.0, root(5) * 20.0, root(2) * 20.0, 20.0, 20.0, 20.0, 20.0]
  expect figures(grid, 20.0)[1..3].map(it => it?.to_fixed(2)) == ["69.44", "36.57"]
  expect measure(grid, 20.0).profile().throat() == 20.0
  expect regions(grid, 15.0, 20.0) == [(0, 151, true)]
  expect regions(grid, 30.0, 20.0) == [(6, 19, false), (112, 19, false)]
  expect regions(grid, 80.0, 20.0) == [(12, 1, false), (162, 1, false)]
  expect [15.0, 30.0, 80.0].map(diameter => depth_of(grid, diameter, 20.0)) == [6, 2, 0]
}

test "a square hole in micrometres lets through just the particles that fit it" {
  grid = Grid.of(Shape(7, 7, 4), (x, y, z) => z != 2 or (2 <= x <= 4 and 2 <= y <= 4))
  expect figures(grid, 2.5).map(it => it?.to_fixed(2)) == ["11.64", "8.68", "7.50", "7.50"]
  expect throat_of(grid, 2.5) == 7.5
  expect regions(grid, 7.5, 2.5) == [(8, 28, true)] and depth_of(grid, 7.5, 2.5) == 3
  expect regions(grid, 7.6, 2.5) == [(16, 10, false), (171, 1, false)]
  expect depth_of(grid, 7.6, 2.5) == 1
  expect regions(grid, 12.5, 2.5) == [] and depth_of(grid, 12.5, 2.5) is none
}

test "what has no width or figure in voxels has none in micrometres" {
  grid = plate(false)
  expect measure(grid, 0.5).width_at(2, 2, 3) is none
  expect figures(grid, 0.5) == [2.5, 1.5, 0.5, none, none, none, none]
  expect measure(grid, 0.5).profile().throat() is none
  expect regions(grid, 0.4, 0.5) == [(0, 75, false), (100, 75, false)]
  expect regions(grid, 1.0, 0.5) == [(6, 18, false), (131, 18, false)]
  expect depth_of(grid, 0.4, 0.5) == 2 and depth_of(grid, 1.0, 0.5) == 1
}

test "a voxel shape may be at either end of its range, and is 1 if none is given" {
  grid = open(Shape(1, 1, 1))
  expect measure(grid, 0.001).width_at(0, 0, 0) == 0.001
  expect measure(grid, 1_000_000.0).width_at(0, 0, 0) == 1_000_000.0
  expect measure(grid).width_at(0, 0, 0) == 1.0
  expect measure(grid).voxel_size == 1.0 and measure(grid).profile().voxel_size == 1.0
}

test "a diameter is allowed even if it's too small or too large to give in voxels" {
  (grid, voxel_size) = (plate(false), each(0.001, 1_000_000.0))
  expect regions(grid, F64.from_bits(1), voxel_size) == [(0, 75, false), (100, 75, false)]
  expect depth_of(grid, F64.from_bits(1), voxel_size) == 2
  expect regions(grid, F64.max_value(), voxel_size) == []
  expect depth_of(grid, F64.max_value(), voxel_size) is none
}

// A caller's mistakes.

test "a place or a layer outside the grid is the caller's mistake" {
  sim.allow_panics(2)
  widths = measure(open(Shape(3, 3, 2)))
  profile = widths.profile()
  (x, z) = (widths.shape.width, each(-1, 2))
  expect profile.at(1) == 3.0
  expect tasks.isolated(() => widths.width_at(x, 0, 0)) fails tasks.StopReport { .. }
  expect tasks.isolated(() => profile.at(z)) fails tasks.StopReport { .. }
}

test "a diameter that isn't a finite number above 0 is the caller's mistake" {
  sim.allow_panics(2)
  diameter = each(0.0, -1.0, F64.infinity(), F64.nan())
  widths = measure(open(Shape(5, 5, 3)))
  expect Diameter.of(diameter) is none
  expect tasks.isolated(() => widths.label(diameter).shape) fails tasks.StopReport { .. }
  expect tasks.isolated(() => widths.profile().depth_reached(diameter)) fails tasks.StopReport {
    ..,
  }
}

test "a voxel shape outside its range is the caller's mistake" {
  sim.allow_panics(1)
  voxel_size = each(0.0, -1.0, 0.0009, 1_000_001.0, F64.infinity(), F64.nan())
  grid = open(Shape(1, 1, 1))
  expect VoxelSize.of(voxel_size) is none
  expect tasks.isolated(() => measure(grid, voxel_size).shape) fails tasks.StopReport { .. }
}

// Comparisons with the plain model.

test "every small grid has the plain answers" {
  set_time_limit(120s)
  shape = each(Shape(3, 1, 3), Shape(1, 3, 3), Shape(2, 2, 2))
  for bits in 0..1 << shape.voxel_count() {
    expect_plain_answers(Grid.of(shape, (x, y, z) => ((bits >> shape.index_of(x, y, z)) & 1) == 1))
  }
}

// Pores are only wide where very few voxels are solid.
test "noise has the plain answers" (
  width: SmallSide,
  depth: SmallSide,
  height: SmallSide,
  seed: Int,
) {
  set_time_limit(120s)
  for percent in [40, 90, 98] {
    expect_plain_answers(noise(Shape(width, depth, height), percent, seed))
  }
}

test "wide pores, and grids that are long or have many parts, have the plain answers" {
  set_time_limit(120s)
  shape = each(Shape(25, 24, 3), Shape(150, 7, 2), Shape(7, 150, 2), Shape(5, 6, 600))
  expect_plain_answers(noise(shape, 99, 1))
}

test "a puck has the plain answers" {
  set_time_limit(120s)
  recipe = puck.Recipe { grind: 6.0, porosity: each(0.3, 0.8) }
  expect_plain_answers(puck.pack(Shape(24, 20, 12), recipe))
}
