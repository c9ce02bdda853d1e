// Checks the widths and the profile of a large grid, and prints a digest of them, so that scripts
// can compare runs with each other.
import cli
import pores { Grid, Labelling, Shape }
import random
import ../../particles { Profile, VoxelSize, Widths }
import ./patterns { Pattern, make_grid }
import ./plain_particles { plain_scaled, plain_width }

// Fails if a grid's widths or its profile are wrong.
data Options {
  pattern: Pattern,
  width: Int,
  depth: Int,
  height: Int,
  samples: Int,  // how many voxels to compare with the plain search
  voxel_size: VoxelSize = 1.0,
}

Options is cli.Cli {
  pattern as "PATTERN", width as "WIDTH", depth as "DEPTH", height as "HEIGHT"
}

fn main() -> u8 {
  options = cli.read<Options>("sieving") catch e { return cli.report(e) }
  grid = make_grid(options.pattern, Shape(options.width, options.depth, options.height))
  widths = particles.measure(grid, options.voxel_size)
  profile = widths.profile()
  if (width_mistake(grid, widths, options.samples) else profile_mistake(widths, profile))
      is some(what) {
    Log.line("wrong {what}")
    return 1
  }

  Console.print("digest {digest(widths, profile).hex(16)}")
  0
}

fn width_mistake(grid: Grid, widths: Widths, samples: Int) -> Text? {
  var rng = random.new(2)
  for _ in 0..samples {
    at = grid.shape.position_of(rng.below(grid.shape.voxel_count()))
    expected = plain_width(grid, at.x, at.y, at.z).map(it => plain_scaled(it, widths.voxel_size))
    if widths.width_at(at.x, at.y, at.z) != expected { return "width at ({at.x}, {at.y}, {at.z})" }
  }

  if widths.label(widths.voxel_size) != pores.label(copy grid) { return "labelling for water" }
  none
}

// The labeller shares nothing with the profile's flood. It has to find that each figure reaches the
// last layer that has it, and that nothing larger reaches the first.
fn profile_mistake(widths: Widths, profile: Profile) -> Text? {
  for z in 0..profile.height {
    figure = profile.at(z)
    if z == 0 or profile.at(z - 1) != figure {
      larger = (figure else 0.0).nextafter(F64.infinity())
      if reaches(widths.label(larger), z) { return "figure for layer {z}, which is too small" }
      if (profile.depth_reached(larger) else -1) != z - 1 { return "depth above layer {z}" }
    }

    if figure is some(diameter) and (z == profile.height - 1 or profile.at(z + 1) != figure) {
      found = widths.label(diameter, 1 + z % 7)
      if not reaches(found, z) { return "figure for layer {z}, which is too large" }
      if profile.depth_reached(diameter) != z { return "depth for layer {z}" }
    }
  }

  none
}

// A region touches the top exactly when its first voxel is there.
fn reaches(found: Labelling, z: Int) -> Bool {
  layer_size = found.shape.layer_size()
  for index in z * layer_size..(z + 1) * layer_size {
    if found.label_of(index) is some(name) and name < layer_size { return true }
  }

  false
}

fn digest(widths: Widths, profile: Profile) -> u64 {
  var hash = u64(1)
  for z in 0..widths.shape.height {
    hash = mixed(hash, profile.at(z))
    for y in 0..widths.shape.depth {
      for x in 0..widths.shape.width { hash = mixed(hash, widths.width_at(x, y, z)) }
    }
  }

  hash
}

fn mixed(hash: u64, width: F64?) -> u64 {
  ((hash ^ (width else 0.0).bits()) *% 0x9e37_79b9_7f4a_7c15).rotate_left(29)
}
