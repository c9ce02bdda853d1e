// Makes a grid and labels it on one thread, and fails if either takes more than it's allowed.
import cli
import pores { Shape }
import tasks
import ./patterns { Pattern, make_grid }

// Makes and labels a grid, within limits on time and memory.
data Options {
  pattern: Pattern,
  width: Int,
  depth: Int,
  height: Int,
  seconds: Int,    // of the processor's time, for each of the two
  megabytes: Int,  // that each of the two may allocate
}

Options is cli.Cli {
  pattern as "PATTERN", width as "WIDTH", depth as "DEPTH", height as "HEIGHT"
}

fn main() -> u8 {
  options = cli.read<Options>("budget") catch e { return cli.report(e) }
  shape = Shape(options.width, options.depth, options.height)
  limits = tasks.Limits {
    cpu: :total(Duration.from_seconds(options.seconds)),
    memory: options.megabytes * 1_000_000,
  }

  start = Clock.monotonic()
  grid = tasks.isolated(limits: limits, () => make_grid(options.pattern, shape))
  made = Clock.monotonic()
  count = tasks.isolated(limits: limits, () => pores.label(grid).regions().count())
  labelled = Clock.monotonic()
  Console.print("{count} regions, made in {made - start}, labelled in {labelled - made}")

  // Work that has limits is done on one thread, so it's done again to compare with all of them.
  if pores.label(make_grid(options.pattern, shape)).regions().count() == count { 0 } else { 1 }
}
