// Asks each question about particles on one thread, and fails if any takes more than it's allowed.
import cli
import tasks
import ../../particles
import ../support/samples { Sample }

// Measures a grid, and then finds its profile or labels it, within limits on time and memory.
data Options {
  sample: Sample,
  seconds: Int,  // of the processor's time, for each answer
}

Options is cli.Cli { sample as "GRID" }

// Two labels, and half a byte.
const bits_per_voxel = 68

fn main() -> u8 {
  options = cli.read<Options>("particle_budget") catch e { return cli.report(e) }
  grid = options.sample.grid()
  limits = tasks.Limits {
    cpu: :total(Duration.from_seconds(options.seconds)),
    memory: grid.shape.voxel_count() * bits_per_voxel / 8,
  }

  // Each answer has the grid measured again, so that the widths count against its limits.
  start = Clock.monotonic()
  depth = tasks.isolated(limits: limits, () => particles.measure(grid).profile().depth_reached(1.0))
  profiled = Clock.monotonic()
  count = tasks.isolated(limits: limits, () => particles.measure(grid).label(1.0).regions().count())
  labelled = Clock.monotonic()
  Console.print(
    "depth {depth else -1} in {profiled - start}, {count} regions in {labelled - profiled}"
  )

  // Work that has limits is done on one thread, so it's done again to compare with all of them.
  if particles.measure(grid).label(1.0).regions().count() == count { 0 } else { 1 }
}
