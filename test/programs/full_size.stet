// Labels a large grid and prints a digest of all its labels and reports, so that scripts can
// compare runs with each other and with the flood fill. The time that labelling took goes to the
// log.
import cli
import pores { Grid, Region, Thickness }
import ../support/comparing { flood_grid, region_of }
import ../support/hashing { Hash }
import ../support/samples { Sample }

// Prints a digest of a grid's labels and reports.
data Options {
  sample: Sample,
  slab: Thickness?,  // layers in a slab
  flood: Bool,       // use the plain packer and the flood fill, and not the package
}

Options is cli.Cli { sample as "GRID" }

fn main() -> u8 {
  options = cli.read<Options>("full_size") catch e { return cli.report(e) }
  grid = options.sample.grid(is_plain: options.flood)
  digest = if options.flood { flood_digest(grid) } else { package_digest(grid, options.slab) }
  Console.print("{digest.regions} regions, {digest.wet} wet, digest {digest.hash.bits.hex(16)}")
  0
}

fn package_digest(grid: Grid, thickness: Thickness?) -> Digest {
  start = Clock.monotonic()
  found = pores.label(grid, thickness)
  Log.line("labelled in {Clock.monotonic() - start}")
  var digest = Digest {}
  for index in 0..grid.shape.voxel_count() { digest.add(found.label_of(index) else -1) }
  for region in found.regions() { digest.add_region(region) }
  digest
}

fn flood_digest(grid: Grid) -> Digest {
  found = flood_grid(grid)
  var digest = Digest {}
  for label in found.labels { digest.add(label.map(name => Int(name)) else -1) }
  for pool in found.pools { digest.add_region(region_of(pool)) }
  digest
}

type Digest { hash: Hash = Hash {}, regions: Int = 0, wet: Int = 0 }

fn Digest.add(edit self, number: Int) { @hash.add(u64.wrap(number)) }

fn Digest.add_region(edit self, region: Region) {
  for number in [region.name, region.size, Int(region.carries_water)] { @add(number) }
  @regions += 1
  @wet += Int(region.carries_water)
}
