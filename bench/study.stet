// Times a study of grind and tamping, written as an ordinary caller would write it. What it finds
// goes to standard output, so that two builds can be compared, and the times go to the log.
import cli
import pores { Grid, Labelling, Shape }
import random
import ../puck { Recipe }

type Part = pucks | scans

// Times one part of a study of grind and tamping.
data Options { part: Part }

Options is cli.Cli { part as "PART" }

const grinds = [8.0, 16.0, 24.0]
const porosities = [0.35, 0.2, 0.1, 0.05]
const scan_count = 20

fn main() -> u8 {
  options = cli.read<Options>("study") catch e { return cli.report(e) }
  shape = Shape(640, 640, 250)
  times = match options.part {
    :pucks => study_pucks(shape)
    :scans => study_scans(shape, List.filled_by(scan_count, number => take_scan(shape, number)))
  }

  Log.line("making grids {times.making}, labelling {times.labelling}, reading {times.reading}")
  Log.line("in all {times.making + times.labelling + times.reading}")
  0
}

type Times { making: Duration = 0s, labelling: Duration = 0s, reading: Duration = 0s }

fn study_pucks(shape: Shape) -> Times {
  var times = Times {}
  for grind in grinds {
    for porosity in porosities {
      recipe = Recipe { grind, porosity }
      study(edit times, () => puck.pack(shape, recipe), found => summary(found))
    }
  }

  times
}

fn study_scans(shape: Shape, scans: [List<u8>]) -> Times {
  var times = Times {}
  for scan in scans {
    study(
      edit times,
      () => Grid.of(shape, (x, y, z) => scan[shape.index_of(x, y, z)] == 0),
      found => "{summary(found)}, {picture(found).count(shade => shade == 2)} wet in the cut",
    )
  }

  times
}

fn study(edit times: Times, make: fn() -> Grid, report: fn(Labelling) -> Text) {
  start = Clock.monotonic()
  grid = make()
  made = Clock.monotonic()
  found = pores.label(grid)
  labelled = Clock.monotonic()
  Console.print(report(found))
  times.making += made - start
  times.labelling += labelled - made
  times.reading += Clock.monotonic() - labelled
}

// A byte for each voxel, which is 0 if it's empty. Every other scan is of a puck.
fn take_scan(shape: Shape, number: Int) -> List<u8> {
  var rng = random.new(number)
  if number % 2 == 1 {
    return List.filled_by(shape.voxel_count(), _ => u8(rng.below(3)))
  }

  recipe = Recipe { grind: grinds[number / 2 % 3], porosity: porosities[number / 2 % 4], seed: 1 }
  grid = puck.pack(shape, recipe)
  var scan = List<u8>()
  scan.reserve_exact(shape.voxel_count())
  for z in 0..shape.height {
    for y in 0..shape.depth {
      for x in 0..shape.width {
        scan.push(if grid.is_empty_at(x, y, z) { 0 } else { 1 })
      }
    }
  }

  scan
}

fn summary(found: Labelling) -> Text {
  var count = 0, largest = 0, empty = 0, last = 0
  for region in found.regions() {
    count += 1
    largest = max(largest, region.size)
    empty += region.size
    last = region.name
  }

  wet = found.wet_regions()
  "{count} regions up to {last}, {empty} voxels, largest {largest}, "
    + "{wet.size} wet with {wet.sum(region => region.size)} voxels"
}

// An upright cut through the middle, with 0 for coffee, 1 for a dry pore and 2 for a wet one.
fn picture(found: Labelling) -> List<u8> {
  shape = found.shape
  var shades = List<u8>()
  for z in 0..shape.height {
    for x in 0..shape.width {
      shades.push(match found.region_at(x, shape.depth / 2, z) {
        some(region) => if region.carries_water { 2 } else { 1 }
        none => 0
      })
    }
  }

  shades
}
