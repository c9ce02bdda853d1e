// Packs one puck on all threads, and prints what's in it. The time that it took goes to the log.
import cli
import pores { Shape }
import ../../puck { Diameter, Recipe, Share }

// Packs a puck with a seed of 1, and times it by the clock.
data Options {
  width: Int,
  depth: Int,
  height: Int,
  grind: Diameter,
  porosity: Share,
  seconds: Int?,  // fail if it takes longer, which needs a quiet machine
}

Options is cli.Cli {
  width as "WIDTH", depth as "DEPTH", height as "HEIGHT", grind as "GRIND", porosity as "POROSITY"
}

fn main() -> u8 {
  options = cli.read<Options>("timed_puck") catch e { return cli.report(e) }
  shape = Shape(options.width, options.depth, options.height)
  start = Clock.monotonic()
  grid = puck.pack(shape, Recipe { grind: options.grind, porosity: options.porosity, seed: 1 })
  time = Clock.monotonic() - start
  Log.line("{shape.width} x {shape.depth} x {shape.height} packed in {time}")
  if options.seconds is some(limit) and time > Duration.from_seconds(limit) { return 1 }

  empty = grid.empty_count()
  found = pores.label(grid)
  Console.print("{empty} empty, {found.regions().count()} regions, {found.wet_regions().size} wet")
  0
}
