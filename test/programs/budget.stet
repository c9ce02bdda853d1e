// Makes a grid and labels it on one thread, and fails if either takes more than it's allowed.
import cli
import pores
import tasks
import ../support/samples { Sample }

// Makes and labels a grid, within limits on time and memory.
data Options {
  sample: Sample,
  seconds: Int,    // of the processor's time, for each of the two
  megabytes: Int,  // that each of the two may allocate
}

Options is cli.Cli { sample as "GRID" }

fn main() -> u8 {
  options = cli.read<Options>("budget") catch e { return cli.report(e) }
  limits = tasks.Limits {
    cpu: :total(Duration.from_seconds(options.seconds)),
    memory: options.megabytes * 1_000_000,
  }

  start = Clock.monotonic()
  grid = tasks.isolated(limits: limits, () => options.sample.grid())
  made = Clock.monotonic()
  count = tasks.isolated(limits: limits, () => pores.label(grid).regions().count())
  labelled = Clock.monotonic()
  Console.print("{count} regions, made in {made - start}, labelled in {labelled - made}")

  // Work that has limits is done on one thread, so it's done again to compare with all of them.
  if pores.label(options.sample.grid()).regions().count() == count { 0 } else { 1 }
}
