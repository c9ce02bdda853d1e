// Packs one puck on one thread, and fails if that takes more than it's allowed.
import cli
import pores { Shape }
import tasks
import ../../puck { Diameter, Recipe, Share }
import ./plain_puck { plain_pack }

// Packs a puck, within a limit on time.
data Options {
  width: Int,
  depth: Int,
  height: Int,
  grind: Diameter,
  fines: Share,
  porosity: Share,
  seconds: Int,  // of the processor's time
  plain: Bool,   // compare it with the plain packer's too
}

Options is cli.Cli {
  width as "WIDTH", depth as "DEPTH", height as "HEIGHT"
  grind as "GRIND", fines as "FINES", porosity as "POROSITY"
}

fn main() -> u8 {
  options = cli.read<Options>("packing") catch e { return cli.report(e) }
  shape = Shape(options.width, options.depth, options.height)
  recipe = Recipe { grind: options.grind, fines: options.fines, porosity: options.porosity }
  limits = tasks.Limits { cpu: :total(Duration.from_seconds(options.seconds)) }
  start = Clock.monotonic()
  empty = tasks.isolated(limits: limits, () => puck.pack(shape, recipe).empty_count())
  Console.print("{empty} empty voxels, packed in {Clock.monotonic() - start}")

  // Work that has limits is done on one thread, so it's done again to compare with all of them.
  grid = puck.pack(shape, recipe)
  if grid.empty_count() != empty or (options.plain and grid != plain_pack(shape, recipe)) {
    Log.line("the pucks differ")
    return 1
  }

  0
}
