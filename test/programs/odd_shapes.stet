// Compares the package with the flood fill and the plain packer, on many grids of odd shapes.
import cli
import pores { Grid, Shape, Thickness }
import random
import ../../puck { Recipe }
import ../models/plain_puck { plain_pack }
import ../support/comparing { Expected }
import ../support/patterns { make_grid }

// Tries one grid for each seed, and fails at the first that comes out wrong.
data Options { first_seed: Int, count: Int }

Options is cli.Cli { first_seed as "FIRST_SEED", count as "COUNT" }

const most_voxels = 600_000

// Sides at which a row or a layer ends near the end of a vector, a word, a window or a district.
const edges = [1, 2, 3, 8, 16, 32, 64, 128, 256, 1024, 8192, 65_536]

fn main() -> u8 {
  options = cli.read<Options>("odd_shapes") catch e { return cli.report(e) }
  for seed in options.first_seed..options.first_seed + options.count {
    var rng = random.new(seed)
    shape = odd_shape(edit rng)
    if mistake(shape, edit rng) is some(what) {
      Console.print("seed {seed}, {shape.width} x {shape.depth} x {shape.height}: wrong {what}")
      return 1
    }
  }

  0
}

fn odd_shape(edit rng: random.Rng) -> Shape {
  var sides = [1; 3], longest = most_voxels
  for edit side in sides {
    near_edge = edges[rng.below(edges.size)] + rng.between(-1, 1)
    side = if rng.chance(0.5) and 1 <= near_edge <= longest {
      near_edge
    } else {
      F64(longest).pow(rng.float().sqrt()).to_int_clamped(1, longest)
    }

    longest /= side
  }

  rng.shuffle(edit sides)
  Shape(sides[0], sides[1], sides[2])
}

fn mistake(shape: Shape, edit rng: random.Rng) -> Text? {
  grind = 1.5 + 40.0 * rng.float().powi(3)
  porosity = 0.05 + 0.9 * rng.float()
  recipe = Recipe { grind, fines: rng.float().powi(2), porosity, seed: rng.below(1 << 32) }
  packed = puck.pack(shape, recipe)
  if packed != plain_pack(shape, recipe) { return "puck" }

  percent_empty = [5, 33, 60, 90, 99][rng.below(5)]
  grid = match rng.below(8) {
    0 | 1 => packed
    2 => make_grid(if rng.chance(0.5) { :snake } else { :combs }, shape)
    else => Grid.of(shape, (_, _, _) => rng.below(100) < percent_empty)
  }

  expected = Expected.of(grid)
  thicknesses = [none, Thickness(rng.between(1, 3)), rng.between(1, shape.height)]
  for thickness in thicknesses {
    if expected.mistake_in(pores.label(copy grid, thickness)) is some(what) { return what }
  }

  none
}
