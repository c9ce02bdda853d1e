import sim
import tasks
import ./puck
import ./test/support/comparing { Expected }
import ./test/support/patterns { make_grid, noise }

// Each string is a layer, from the top down, with a space between its rows. A dot is empty.
fn drawn(layers: [Str]) -> Grid {
  rows = layers.map(layer => layer.split(' ').list())
  shape = Shape(rows[0][0].size, rows[0].size, rows.size)
  Grid.of(shape, (x, y, z) => rows[z][y][x] == '.')
}

fn with_solid(take voxels: Grid, x: Int, y: Int, z: Int) -> Grid {
  voxels.set(x, y, z, false)
  voxels
}

fn all_labels(found: Labelling) -> List<Int?> {
  List.filled_by(found.shape.voxel_count(), index => found.label_of(index))
}

// Tries every thickness of slab.
fn expect_flood_fill(voxels: Grid) {
  expect_flood_fill_with(voxels, List.filled_by(voxels.shape.height, i => i + 1))
}

fn expect_flood_fill_with(voxels: Grid, thicknesses: [Int?]) {
  expected = Expected.of(voxels)
  for thickness in thicknesses { expect expected.mistake_in(label(voxels, thickness)) is none }
}

test "a region is named after its first voxel, and a solid voxel has no label" {
  found = label(drawn(["#.#.", "..#."]))
  expect all_labels(found) == [none, 1, none, 3, 1, 1, none, 3]
  expect found.label_at(0, 0, 1) == 1 and found.label_at(2, 0, 1) is none
}

test "edges and corners don't link voxels" {
  expect all_labels(label(drawn([".# #.", "#. ##"]))) == [0, none, none, 3, none, 5, none, none]
  expect all_labels(label(drawn([".# ##", "## #."]))).last() == some(7)
}

test "the end of a row or a layer isn't linked to the start of the next" {
  expect label(drawn(["#. .#"])).label_at(0, 1, 0) == 2
  expect label(drawn(["# .", ". #"])).label_at(0, 0, 1) == 2
}

test "only a region that touches both the top and the bottom carries water" {
  found = label(drawn([".#.####", ".#.#.#.", ".####.."]))
  channel = Region { name: 0, size: 3, carries_water: true }
  dead_end = Region { name: 2, size: 2, carries_water: false }
  sealed = Region { name: 11, size: 1, carries_water: false }
  drain = Region { name: 13, size: 3, carries_water: false }
  expect found.regions().list() == [channel, dead_end, sealed, drain]
  expect found.wet_regions() == [channel]
  expect found.region_at(5, 0, 2) == drain and found.region_at(1, 0, 0) is none
}

test "a single layer is both the top and the bottom" {
  expect label(drawn([".#.."])).wet_regions().map(region => region.name) == [0, 2]
  expect label(drawn(["."])).wet_regions() == [Region { name: 0, size: 1, carries_water: true }]
  expect label(drawn(["#"])).regions().count() == 0
}

test "every small grid agrees with a flood fill" {
  set_time_limit(120s)
  shape = each(Shape(3, 2, 2), Shape(2, 2, 3), Shape(1, 3, 4), Shape(3, 1, 4))
  for bits in 0..1 << 12 {
    expect_flood_fill(Grid.of(shape, (x, y, z) => ((bits >> shape.index_of(x, y, z)) & 1) == 1))
  }
}

type Width = Int where 1 <= it <= 140
type SmallSide = Int where 1 <= it <= 9

// Pores begin to join up at about 31% empty, which is where regions are most tangled.
test "noise agrees with a flood fill" (
  width: Width,
  depth: SmallSide,
  height: SmallSide,
  seed: Int,
) {
  set_time_limit(120s)
  for percent in [33, 50, 90] {
    expect_flood_fill(noise(Shape(width, depth, height), percent, seed))
  }
}

test "rows that end near a word's end agree with a flood fill" {
  shape = Shape(each(63, 64, 65, 127, 128, 129, 192, 193), 3, 4)
  expect_flood_fill(noise(shape, each(0, 40, 70, 98, 100), 1))
}

test "a path that crosses every seam many times is one region" {
  snake = drawn([".#...#...", ".#.#.#.#.", ".#.#.#.#.", ".#.#.#.#.", "...#...#."])
  found = label(snake, each(1..6))
  expect found.regions().list() == [Region { name: 0, size: 29, carries_water: true }]
  expect_flood_fill(snake)
}

test "combs whose teeth alternate agree with a flood fill" {
  expect_flood_fill(make_grid(:combs, Shape(200, 4, 5)))
}

test "tall noise, with many rounds of seams, agrees with a flood fill" (seed: Int) {
  set_time_limit(120s)
  expect_flood_fill(noise(Shape(9, 2, 19), 60, seed))
}

test "a puck agrees with a flood fill" {
  recipe = puck.Recipe { grind: 5.0, porosity: each(0.05, 0.15) }
  expect_flood_fill(puck.pack(Shape(70, 20, 12), recipe))
}

test "a grid with many windows and districts agrees with a flood fill" {
  set_time_limit(120s)
  shape = each(Shape(131, 97, 11), Shape(9001, 3, 5), Shape(2, 3, 12_000), Shape(1, 150, 500))
  expect_flood_fill_with(noise(shape, each(33, 60, 99), 1), [none, 1, 3])
}

test "a run may be longer than a window or a district" {
  found = label(Grid.of(Shape(140_000, 1, 2), (x, _, z) => x > 0 and (z == 0 or x != 70_000)), 1)
  expect found.regions().list() == [Region { name: 1, size: 279_997, carries_water: true }]
  expect found.label_at(139_999, 0, 1) == 1
}

test "a slab may be thicker than the grid, or be left to the package" {
  expect_flood_fill_with(noise(Shape(5, 5, 37), 40, 1), [38, Int.max_value(), none])
}

test "labellings are equal if their grids are, wherever the seams were" {
  voxels = noise(Shape(5, 5, 37), 40, 1)
  expect label(voxels, each(1, 38, Int.max_value())) == label(voxels, 37)
  expect label(voxels) == label(voxels, 37)
  expect label(voxels) != label(noise(voxels.shape, 40, 2))
}

test "changing a grid doesn't change what was found in it" {
  var voxels = drawn([".#."])
  found = label(voxels)
  voxels.set(1, 0, 0, true)
  expect all_labels(found) == [0, none, 2] and all_labels(label(voxels)) == [0, 0, 0]
}

test "a place outside the grid is the caller's mistake" {
  sim.allow_panics(5)
  voxels = Grid.of(Shape(3, 3, 2), (_, _, _) => true)
  found = label(voxels)
  (x, index) = (voxels.shape.width, voxels.shape.voxel_count())
  expect found.label_of(17) == 0
  expect tasks.isolated(() => voxels.is_empty_at(x, 0, 0)) fails tasks.StopReport { .. }
  expect tasks.isolated(() => with_solid(voxels, x, 0, 0)) fails tasks.StopReport { .. }
  expect tasks.isolated(() => found.label_at(x, 0, 0)) fails tasks.StopReport { .. }
  expect tasks.isolated(() => found.region_at(x, 0, 0)) fails tasks.StopReport { .. }
  expect tasks.isolated(() => found.label_of(index)) fails tasks.StopReport { .. }
}

test "a slab thickness below 1 is the caller's mistake" {
  sim.allow_panics(1)
  (voxels, thickness) = (drawn(["."]), each(0, -1))
  expect tasks.isolated(() => label(copy voxels, thickness).shape) fails tasks.StopReport { .. }
}
