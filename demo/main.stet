// A program that uses the package. It tamps one puck harder and harder, until no water gets
// through.
import cli
import pores { Labelling, Shape }
import ../particles { Profile, VoxelSize }
import ../puck { Diameter, Recipe }

// Tamps a made-up espresso puck, and shows which pores carry water.
data Options {
  width: Int = 200,        // voxels across the basket
  height: Int = 60,        // voxels from top to bottom
  grind: Diameter = 12.0,  // voxels across a typical ground
  seed: Int = 0,           // picks the puck
  voxel_size: VoxelSize?,  // micrometres along a voxel's edge, to give the throat in those
}

Options is cli.Cli

const percents_empty = [30, 20, 10, 5, 3, 1]
const pictured_percent = 10

fn main() -> u8 {
  options = cli.read<Options>("demo") catch e { return cli.report(e) }
  shape = Shape(options.width, options.width, options.height)
  basket = puck.pack(shape, Recipe { porosity: 1.0 }).empty_count()
  var picture = "", pictured_porosity = ""
  throat = if options.voxel_size is none { "throat" } else { "throat (um)" }
  print_row(["porosity", "regions", "largest", "wet regions", "wet pores", throat, "fine depth"])
  for percent in percents_empty {
    recipe = Recipe { grind: options.grind, porosity: F64(percent) / 100.0, seed: options.seed }
    grid = puck.pack(shape, recipe)

    // Packing stops at the first ground that reaches the recipe's porosity, which may overshoot it.
    porosity = percentage(grid.empty_count(), basket)
    profile = particles.measure(grid).profile()
    found = pores.label(grid)
    print_summary(porosity, found, profile, recipe.fine_diameter(), options.voxel_size else 1.0)
    if percent == pictured_percent {
      (picture, pictured_porosity) = (cross_section(found), porosity)
    }
  }

  Console.print("\nA cut through the middle, at {pictured_porosity} porosity.")
  Console.print("Wet pores are #, dry ones are o, and coffee is blank.{picture}")
  0
}

// The profile is in voxels, as the fine is, and only the throat is converted. Converting the fine
// would round it, which could change its depth.
fn print_summary(
  porosity: Str,
  found: Labelling,
  profile: Profile,
  fine: Diameter,
  voxel_size: VoxelSize,
) {
  var count = 0, largest = 0, empty = 0
  for region in found.regions() {
    count += 1
    largest = max(largest, region.size)
    empty += region.size
  }

  wet = found.wet_regions()
  print_row([
    porosity,
    count.with_commas(),
    largest.with_commas(),
    wet.size.with_commas(),
    percentage(wet.sum(it => it.size), empty),
    profile.throat().map(throat => (throat * voxel_size).to_fixed(2)) else "-",
    profile.depth_reached(fine).map(depth => depth.with_commas()) else "-",
  ])
}

fn percentage(part: Int, whole: Int) -> Text {
  percent = if whole == 0 { 0.0 } else { 100.0 * F64(part) / F64(whole) }
  "{percent.to_fixed(1)}%"
}

fn print_row(cells: [Str]) {
  Console.print(cells.map(cell => cell.pad_start(13)).join(""))
}

// Draws a vertical cut through the middle of the puck, shrunk to fit a terminal.
fn cross_section(found: Labelling) -> Text {
  shape = found.shape
  step = shape.width.ceil_div(100)
  var picture = ""
  for z in 0..shape.height by 2 * step {  // A character is twice as tall as it's wide.
    picture.add("\n|")
    for x in 0..shape.width by step {
      picture.add(match found.region_at(x, shape.depth / 2, z) {
        some(region) => if region.carries_water { "#" } else { "o" }
        none => " "
      })
    }

    picture.add("|")
  }

  picture
}
