// Checks the widths and the profile of a large grid, and prints a digest of them, so that scripts
// can compare runs with each other.
import cli
import pores { Grid, Labelling }
import random
import ../../particles { Profile, VoxelSize, Widths }
import ../models/plain_particles { plain_scaled, plain_width }
import ../support/hashing { Hash }
import ../support/samples { Sample }

// Fails if a grid's widths or its profile are wrong.
data Options {
  sample: Sample,
  probes: Int,  // how many voxels to compare with the plain search
  voxel_size: VoxelSize = 1.0,
}

Options is cli.Cli { sample as "GRID" }

fn main() -> u8 {
  options = cli.read<Options>("widths") catch e { return cli.report(e) }
  grid = options.sample.grid()
  widths = particles.measure(grid, options.voxel_size)
  profile = widths.profile()
  if (width_mistake(grid, widths, options.probes) else profile_mistake(widths, profile))
      is some(what) {
    Log.line("wrong {what}")
    return 1
  }

  Console.print("digest {digest(widths, profile).hex(16)}")
  0
}

fn width_mistake(grid: Grid, widths: Widths, probes: Int) -> Text? {
  var rng = random.new(2)
  for _ in 0..probes {
    at = grid.shape.position_of(rng.below(grid.shape.voxel_count()))
    expected = plain_width(grid, at.x, at.y, at.z).map(it => plain_scaled(it, widths.voxel_size))
    if widths.width_at(at.x, at.y, at.z) != expected { return "width at ({at.x}, {at.y}, {at.z})" }
  }

  if widths.label(widths.voxel_size) != pores.label(copy grid) { return "labelling for water" }
  none
}

// The labeller shares nothing with the profile's flood. It has to find that each figure reaches the
// last layer that has it, and that nothing larger reaches the first.
fn profile_mistake(widths: Widths, profile: Profile) -> Text? {
  for z in 0..profile.height {
    figure = profile.at(z)
    if z == 0 or profile.at(z - 1) != figure {
      larger = (figure else 0.0).nextafter(F64.infinity())
      if reaches(widths.label(larger), z) { return "figure for layer {z}, which is too small" }
      if (profile.depth_reached(larger) else -1) != z - 1 { return "depth above layer {z}" }
    }

    if figure is some(diameter) and (z == profile.height - 1 or profile.at(z + 1) != figure) {
      found = widths.label(diameter, 1 + z % 7)
      if not reaches(found, z) { return "figure for layer {z}, which is too large" }
      if profile.depth_reached(diameter) != z { return "depth for layer {z}" }
    }
  }

  none
}

// A region touches the top exactly when its first voxel is there.
fn reaches(found: Labelling, z: Int) -> Bool {
  layer_size = found.shape.layer_size()
  for index in z * layer_size..(z + 1) * layer_size {
    if found.label_of(index) is some(name) and name < layer_size { return true }
  }

  false
}

fn digest(widths: Widths, profile: Profile) -> u64 {
  var hash = Hash {}
  for z in 0..widths.shape.height {
    hash.add((profile.at(z) else 0.0).bits())
    for y in 0..widths.shape.depth {
      for x in 0..widths.shape.width { hash.add((widths.width_at(x, y, z) else 0.0).bits()) }
    }
  }

  hash.bits
}
