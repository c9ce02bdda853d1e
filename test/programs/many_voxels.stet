// Checks a grid that's too large for the flood fill, so that voxels, runs and sizes pass 2^31.
//
// The grid is a small one, stretched. That has one empty slice and then noise, and the empty slice
// is repeated along the longest side. So a flood fill of the small grid gives all the answers.
//
// It's run by test/many-voxels.sh, test/many-runs.sh and slow/most-runs.sh.
import cli
import pores { Grid, Position, Region, Shape }
import random
import ../support/comparing { Expected }

// Labels a grid that's all empty but for its far end, and fails if an answer is wrong.
data Options { width: Int, depth: Int, height: Int }

Options is cli.Cli { width as "WIDTH", depth as "DEPTH", height as "HEIGHT" }

const noisy_voxels = 1 << 22

fn main() -> u8 {
  options = cli.read<Options>("many_voxels") catch e { return cli.report(e) }
  stretch = Stretch(Shape(options.width, options.depth, options.height))
  small = stretch.small
  var rng = random.new(1), grid = Grid.of(stretch.large, (_, _, _) => true)

  // Regions are most tangled at about a third empty, or at three fifths in a flat grid.
  percent_empty = if min(small.width, min(small.depth, small.height)) > 2 { 33 } else { 60 }
  model = Grid.of(small, (x, y, z) => {
    stretch.is_repeated(Position { x, y, z }) or rng.below(100) < percent_empty
  })

  for index in 0..small.voxel_count() {
    (from, to) = (small.position_of(index), stretch.large.position_of(stretch.index(index)))
    grid.set(to.x, to.y, to.z, model.is_empty_at(from.x, from.y, from.z))
  }

  expected = stretch.answers(Expected.of(model))
  what = expected.mistake_in(pores.label(grid, 1)) else return 0
  Log.line("wrong {what}")
  1
}

type Stretch { small: Shape, large: Shape }

fn Stretch.new(large: Shape) -> Stretch {
  var sides = [Int(large.width), large.depth, large.height]
  longest = sides.find_max_by(side => side) else panic("a shape has three sides")
  sides[longest] = noisy_voxels / (large.voxel_count() / sides[longest])
  Stretch { small: Shape(sides[0], sides[1], sides[2]), large }
}

fn Stretch.is_repeated(self, at: Position) -> Bool {
  (at.x == 0 and @small.width < @large.width)
    or (at.y == 0 and @small.depth < @large.depth)
    or (at.z == 0 and @small.height < @large.height)
}

// Turns the small grid's answers into the large one's. The repeated slice is in the first region.
fn Stretch.answers(self, small: Expected) -> Expected {
  added = @large.voxel_count() - @small.voxel_count()
  labels = small.labels.map(((voxel, label)) => (@index(voxel), label.map(name => @index(name))))
  regions = small.regions.map(region => Region {
    ..region,
    name: @index(region.name),
    size: region.size + if region.name == 0 { added } else { 0 },
  })

  Expected { shape: @large, labels, regions }
}

// Returns the number in the large grid of the first voxel that stands for one of the small grid's.
fn Stretch.index(self, small_index: Int) -> Int {
  at = @small.position_of(small_index)
  x = if at.x == 0 { 0 } else { at.x + @large.width - @small.width }
  y = if at.y == 0 { 0 } else { at.y + @large.depth - @small.depth }
  z = if at.z == 0 { 0 } else { at.z + @large.height - @small.height }
  (z * @large.depth + y) * @large.width + x
}
