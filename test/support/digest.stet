// Labels a large grid and prints a digest of all its labels and reports, so that scripts can
// compare runs with each other and with the flood fill. The time that labelling took goes to the
// log.
import cli
import pores { Grid, Shape, Thickness }
import random
import ../../puck { Recipe }
import ./flood { flood }
import ./plain_puck { plain_pack }

type Pattern = puck | fine_puck | coarse_puck | noise | checkerboard | snake | open

// Prints a digest of a grid's labels and reports.
data Options {
  pattern: Pattern,
  width: Int,
  depth: Int,
  height: Int,
  slab: Thickness?,  // layers in a slab
  flood: Bool,       // use the plain packer and the flood fill, and not the package
}

Options is cli.Cli {
  pattern as "PATTERN", width as "WIDTH", depth as "DEPTH", height as "HEIGHT"
}

fn main() -> u8 {
  options = cli.read<Options>("digest") catch e { return cli.report(e) }
  shape = Shape(options.width, options.depth, options.height)
  grid = make_grid(options.pattern, shape, options.flood)
  digest = if options.flood { flood_digest(grid) } else { package_digest(grid, options.slab) }
  Console.print("{digest.regions} regions, {digest.wet} wet, digest {digest.hash.hex(16)}")
  0
}

fn make_grid(pattern: Pattern, shape: Shape, is_plain: Bool) -> Grid {
  var rng = random.new(1)
  match pattern {
    :puck => pack(shape, Recipe {}, is_plain)
    :fine_puck => pack(shape, Recipe { grind: 8.0, porosity: 0.1, seed: 1 }, is_plain)
    :coarse_puck => pack(shape, Recipe { grind: 26.0, porosity: 0.05, seed: 2 }, is_plain)
    :noise => Grid.of(shape, (_, _, _) => rng.below(100) < 33)  // Regions are most tangled here.
    :checkerboard => Grid.of(shape, (x, y, z) => (x + y + z) % 2 == 0)  // The most regions.
    :snake => Grid.of(shape, (x, y, z) => is_on_snake(shape, x, y, z))
    :open => Grid.of(shape, (_, _, _) => true)
  }
}

fn pack(shape: Shape, recipe: Recipe, is_plain: Bool) -> Grid {
  if is_plain { plain_pack(shape, recipe) } else { puck.pack(shape, recipe) }
}

// Every other upright slice has one path, which winds from top to bottom and back all along x.
fn is_on_snake(shape: Shape, x: Int, y: Int, z: Int) -> Bool {
  y % 2 == 0 and (x % 2 == 0 or z == if x % 4 == 1 { shape.height - 1 } else { 0 })
}

fn package_digest(grid: Grid, thickness: Thickness?) -> Digest {
  start = Clock.monotonic()
  found = pores.label(grid, thickness)
  Log.line("labelled in {Clock.monotonic() - start}")
  var digest = Digest {}
  for index in 0..grid.shape.voxel_count() { digest.add(found.label_of(index) else -1) }
  for region in found.regions() {
    digest.add_region(region.name, region.size, region.carries_water)
  }

  digest
}

fn flood_digest(grid: Grid) -> Digest {
  shape = grid.shape
  found = flood(shape.width, shape.depth, shape.height, (x, y, z) => grid.is_empty_at(x, y, z))
  var digest = Digest {}
  for label in found.labels { digest.add(label.map(name => Int(name)) else -1) }
  for pool in found.pools {
    digest.add_region(pool.first, pool.size, pool.touches_top and pool.touches_bottom)
  }

  digest
}

type Digest { hash: u64 = 1, regions: Int = 0, wet: Int = 0 }

// Each step can be undone, so one wrong number always changes the hash.
fn Digest.add(edit self, number: Int) {
  @hash = ((@hash ^ u64.wrap(number)) *% 0x9e37_79b9_7f4a_7c15).rotate_left(29)
}

fn Digest.add_region(edit self, name: Int, size: Int, is_wet: Bool) {
  for number in [name, size, Int(is_wet)] { @add(number) }
  @regions += 1
  @wet += Int(is_wet)
}
