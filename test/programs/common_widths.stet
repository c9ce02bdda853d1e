// Fails if a grid takes over half as long again to measure as one that's two voxels narrower.
import cli
import pores { Grid, Shape }
import ../../particles
import ../support/samples { Sample }

// Compares the times to measure two grids, and prints the wider one's throat.
data Options { sample: Sample }

Options is cli.Cli { sample as "GRID" }

const most_slowdown = 1.5

// Other work only ever slows a run, so each grid's best time counts.
const tries = 3

fn main() -> u8 {
  options = cli.read<Options>("common_widths") catch e { return cli.report(e) }
  (sample, shape) = (options.sample, options.sample.shape)
  wide = sample.grid()
  narrow = Sample { ..sample, shape: Shape(shape.width - 2, shape.depth, shape.height) }.grid()
  var wide_time = forever, narrow_time = forever
  for _ in 0..tries {
    wide_time = min(wide_time, time_to_measure(wide))
    narrow_time = min(narrow_time, time_to_measure(narrow))
  }

  Log.line("{sample}: {wide_time}, against {narrow_time}")
  if wide_time.float_seconds() > most_slowdown * narrow_time.float_seconds() { return 1 }

  Console.print("{particles.measure(wide).profile().throat() else 0.0}")
  0
}

fn time_to_measure(grid: Grid) -> Duration {
  start = Clock.monotonic()
  _ = particles.measure(grid)
  Clock.monotonic() - start
}
