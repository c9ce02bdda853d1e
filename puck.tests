import random
import sim
import tasks
import ./test/models/plain_puck { plain_pack }

fn porosity_of(grid: Grid) -> F64 {
  F64(grid.empty_count()) / F64(plain_pack(grid.shape, Recipe { porosity: 1.0 }).empty_count())
}

fn top_layer(grid: Grid) -> List<Text> {
  List.filled_by(grid.shape.depth, y => {
    List
      .filled_by(grid.shape.width, x => if grid.is_empty_at(x, y, 0) { "." } else { "#" })
      .join("")
  })
}

// How many voxels are empty, how many regions they make, and each wet one's name and size.
fn pores_of(grid: Grid) -> (Int, Int, List<(Int, Int)>) {
  found = pores.label(copy grid)
  (grid.empty_count(), found.regions().count(), found.wet_regions().map(it => (it.name, it.size)))
}

test "the basket is round, and fills the grid's sides" {
  expect top_layer(pack(Shape(8, 6, 1), Recipe { porosity: 1.0 }))
    == ["##....##", "#......#", "........", "........", "#......#", "##....##"]
}

test "a typical fine is a quarter of the grind, and at least one voxel" {
  expect Recipe { grind: 10.0 }.fine_diameter() == 2.5
  expect Recipe { grind: each(1.0, 3.0, 4.0) }.fine_diameter() == 1.0
}

test "a puck has the porosity that was asked for" {
  porosity = each(0.05, 0.3, 0.9)
  recipe = Recipe { grind: each(1.0, 5.0), fines: each(0.0, 0.2, 1.0), porosity }
  expect porosity - 0.01 < porosity_of(pack(Shape(40, 30, 20), recipe)) <= porosity
}

test "packing ends for a puck with no pores, whatever the grind" {
  shape = each(Shape(1, 1, 1), Shape(1, 1, 50), Shape(7, 6, 5))
  grind = each(1.0, 16.0, F64(max_voxels))
  recipe = Recipe { grind, porosity: 0.0 }
  mix = Mix(shape, grind, recipe.fines)
  expect pack(shape, recipe).empty_count() == 0
  expect narrow.pack(mix, 0.0, recipe.seed).empty_count() == 0
  expect tamping.tamp(mix, 0.0, recipe.seed).empty_count() == 0
}

test "a porosity of about one voxel makes the plain packer's puck" {
  shape = each(Shape(1, 1, 1), Shape(1, 1, 64), Shape(7, 6, 5))
  porosity = min(each(0.5, 0.999, 1.0, 1.001, 1.5) / F64(shape.voxel_count()), 1.0)
  recipe = Recipe { grind: each(1.0, 3.0), porosity }
  expect pack(shape, recipe) == plain_pack(shape, recipe)
}

test "a recipe always makes the same puck, and another seed makes another" {
  shape = Shape(12, 6, 3)
  grid = pack(shape, Recipe { grind: 3.0, porosity: 0.5, seed: 1 })
  expect top_layer(grid) == [
    "####.###.###",
    "###..###...#",
    "####..#..###",
    ".###...##...",
    "#.........##",
    "###..#..####",
  ]

  expect grid != pack(shape, Recipe { grind: 3.0, porosity: 0.5, seed: 2 })
}

test "tamping harder never opens a pore" (seed: Int) {
  shape = Shape(12, 12, 6)
  loose = pack(shape, Recipe { grind: 4.0, porosity: 0.5, seed })
  tight = pack(shape, Recipe { grind: 4.0, porosity: 0.2, seed })
  expect tight
    == Grid.of(shape, (x, y, z) => tight.is_empty_at(x, y, z) and loose.is_empty_at(x, y, z))
}

type SmallSide = Int where 1 <= it <= 12

test "any recipe makes the plain packer's puck" (
  width: u8,
  depth: SmallSide,
  height: SmallSide,
  seed: Int,
) {
  set_time_limit(120s)
  var rng = random.new(seed)
  shape = Shape(Int(width) + 1, depth, height)
  grind = 1.0 + 40.0 * rng.float().powi(3)
  recipe = Recipe { grind, fines: rng.float(), porosity: 0.2 + 0.8 * rng.float(), seed }
  expected = plain_pack(shape, recipe)
  expect pack(shape, recipe) == expected
  expect narrow.pack(Mix(shape, grind, recipe.fines), recipe.porosity, seed) == expected
}

test "grids of unusual shapes make the plain packer's puck" {
  shape = each(Shape(2, 3, 7000), Shape(700, 40, 1), Shape(1, 17_000, 1), Shape(130, 70, 16))
  recipe = Recipe { grind: each(9.0, 150.0), porosity: 0.6 }
  expect pack(shape, recipe) == plain_pack(shape, recipe)
}

test "pucks on each side of sixteen layers have their known pores" {
  set_time_limit(120s)
  recipe = Recipe { grind: 1.0, fines: 0.15, porosity: 0.35, seed: -1 }
  expect pores_of(pack(Shape(400, 400, 15), recipe))
    == (659_799, 74_765, [(187, 465_484), (20_067, 309)])
  expect pores_of(pack(Shape(400, 400, 16), recipe))
    == (703_785, 78_976, [(191, 500_664), (4544, 341), (85_301, 119)])
}

test "a narrow puck has its known pores" {
  recipe = Recipe { grind: 6.0, fines: 0.15, porosity: 0.3, seed: 2 }
  expect pores_of(pack(Shape(8, 300, 250), recipe)) == (143_400, 1856, [(203, 137_862)])
}

test "the ends of the seed and of the fines give their known pores" {
  shape = Shape(64, 48, 32)
  coarse = Recipe { grind: 8.0, fines: 0.0, porosity: 0.2, seed: Int.min_value() }
  dusty = Recipe { ..coarse, fines: 1.0, seed: Int.max_value() }
  expect pores_of(pack(shape, coarse)) == (15_331, 121, [(207, 14_845)])
  expect pores_of(pack(shape, dusty)) == (15_385, 2644, [])
}

test "a recipe's number outside its range is the caller's mistake" {
  sim.allow_panics(1)
  (grind, fines, porosity) =
    each((0.99, 0.15, 0.2), (16.0, 1.01, 0.2), (16.0, 0.15, -0.01), (16.0, 0.15, 1.01))
  shape = Shape(3, 3, 2)
  expect tasks.isolated(() => pack(shape, Recipe {
    grind,
    fines,
    porosity,
  })) fails tasks.StopReport { .. }
}
