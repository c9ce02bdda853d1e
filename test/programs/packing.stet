// Packs one puck, and makes whichever checks a script asks for. The times go to the log.
//
// It's run by flat-pucks.sh, large-pucks.sh and packing-time.sh in test/, and by flat-pucks.sh and
// recipes.sh in slow/.
import cli
import pores { Grid, Shape }
import tasks
import ../../puck { Diameter, Recipe, Share }
import ../models/plain_puck { plain_pack }

// Packs a puck on all threads, and times it by the clock.
data Options {
  width: Int,
  depth: Int,
  height: Int,
  grind: Diameter,
  fines: Share,
  porosity: Share,
  seed: Int = 0,
  seconds: Int?,      // fail if it takes longer, which needs a quiet machine
  cpu_seconds: Int?,  // pack it on one thread too, within this much of the processor's time
  plain: Bool,        // compare it with the plain packer's
  pores: Bool,        // print how many pores it has
}

Options is cli.Cli {
  width as "WIDTH", depth as "DEPTH", height as "HEIGHT"
  grind as "GRIND", fines as "FINES", porosity as "POROSITY"
}

fn main() -> u8 {
  options = cli.read<Options>("packing") catch e { return cli.report(e) }
  shape = Shape(options.width, options.depth, options.height)
  recipe = Recipe {
    grind: options.grind,
    fines: options.fines,
    porosity: options.porosity,
    seed: options.seed,
  }

  // This comes first, so that two pucks are never held at once.
  empty_on_one = options.cpu_seconds.map(limit => count_on_one_thread(shape, recipe, limit))
  start = Clock.monotonic()
  grid = puck.pack(shape, recipe)
  time = Clock.monotonic() - start
  Log.line("{shape.width} x {shape.depth} x {shape.height} packed in {time}")
  if options.seconds is some(limit) and time > Duration.from_seconds(limit) { return 1 }

  if (empty_on_one is some(empty) and empty != grid.empty_count())
      or (options.plain and grid != plain_pack(shape, recipe)) {
    Log.line("the pucks differ")
    return 1
  }

  if options.pores { print_pores(grid) }
  0
}

// Work that has limits is done on one thread. This returns the puck's number of empty voxels.
fn count_on_one_thread(shape: Shape, recipe: Recipe, seconds: Int) -> Int {
  limits = tasks.Limits { cpu: :total(Duration.from_seconds(seconds)) }
  start = Clock.monotonic()
  empty = tasks.isolated(limits: limits, () => puck.pack(shape, recipe).empty_count())
  Log.line("{empty} empty voxels, packed on one thread in {Clock.monotonic() - start}")
  empty
}

fn print_pores(take grid: Grid) {
  empty = grid.empty_count()
  found = pores.label(grid)
  Console.print("{empty} empty, {found.regions().count()} regions, {found.wet_regions().size} wet")
}
