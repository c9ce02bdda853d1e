// Adds a batch of a recipe's grounds to a puck, on all threads. The order of grounds doesn't matter
// to the result, so they're sorted into bands of layers, and each band is filled by one thread.

import hint
import parallel
import random
import cpu/simd512
import ./dice { Dice, lanes }
import ./grounds { Ground, Mix, centre, draws_per_ground, span }
import ./strips { Layout }

const band_count = 16
const scoop_count = 16

// A thread makes this many grounds at a time.
const scoop_size = 1 << 14

// The grounds that a scoop has for one band.
type Bin { grounds: List<Ground> = [] }

// The bins are kept from one batch to the next, for their memory.
internal type Pourer { mix: Mix, layout: Layout, band_layers: Int, scoops: List<List<Bin>> = [] }

internal fn Pourer.new(mix: Mix, layout: Layout) -> Pourer {
  Pourer { mix, layout, band_layers: mix.shape.height.ceil_div(band_count) }
}

internal fn Pourer.largest_batch(self) -> Int { scoop_count * scoop_size }

// Adds the next `count` grounds of `rng`, and returns how many empty voxels they filled.
internal fn Pourer.pour(edit self, edit words: [u64], edit rng: random.Rng, count: Int) -> Int {
  require count % lanes == 0, count > 0

  (mix, layout, band_layers, start) = (@mix, @layout, @band_layers, copy rng)
  bands = mix.shape.height.ceil_div(band_layers)
  used = count.ceil_div(scoop_size)
  @scoops.grow_to(used, List.filled(bands, Bin {}))
  @scoops[..used].parallel_each((number, edit bins) => {
    turns = min(scoop_size, count - number * scoop_size) / lanes
    dice = Dice(start, number * scoop_size * draws_per_ground, turns * draws_per_ground)
    scoop(mix, band_layers, dice, turns, edit bins)
  })

  rng = Dice(start, count * draws_per_ground, 0).first()
  scoops = @scoops[..used]
  var filled = List.filled(bands, 0)
  parallel.each_index(bands, band => {
    edit part = words.chunk_up_to(band, band_layers * layout.layer_words)
    filled[band] = fill_band(layout, edit part, band * band_layers, scoops, band)
  })

  filled.sum()
}

fn fill_band(layout: Layout, edit words: [u64], top: Int, scoops: [List<Bin>], band: Int) -> Int {
  var filled = 0
  for bins in scoops {
    filled += layout.add_grounds(edit words, top, bins[band].grounds)
  }

  filled
}

const handful_size = 64

// Some grounds, with each field side by side.
type Handful {
  x: [F64; handful_size] = [0.0; handful_size],
  y: [F64; handful_size] = [0.0; handful_size],
  z: [F64; handful_size] = [0.0; handful_size],
  radius: [F64; handful_size] = [0.0; handful_size],
}

// Sorts the grounds of `turns` throws of the dice into the bins, in place of what they held.
simd fn scoop(mix: Mix, band_layers: Int, start: Dice, turns: Int, edit bins: [Bin]) {
  for edit bin in bins { bin.grounds.clear() }
  var handful = Handful {}, dice = copy start
  for done in 0..turns * lanes by handful_size {
    count = min(handful_size, turns * lanes - done)
    var left = handful.draw(mix, edit dice, count)
    while left != 0 {
      i = left.trailing_zeros()
      left &= left - 1
      ground = Ground {
        x: handful.x[i],
        y: handful.y[i],
        z: handful.z[i],
        radius: handful.radius[i],
      }

      (first_z, end_z) = span(ground.z, ground.radius, mix.shape.height)
      var band = Int(u32(first_z) / u32(band_layers))
      while band * band_layers < end_z {
        bins[band].grounds.push(ground)
        band += 1
      }
    }
  }
}

// Makes `count` grounds, and returns a bit for each of them that may reach into the basket.
simd fn Handful.draw(edit self, mix: Mix, edit dice: Dice, count: Int) -> u64 {
  require 0 <= count <= handful_size

  simd512.enable()
  hint.no_inline()
  (width, depth, height) = (F64(mix.shape.width), F64(mix.shape.depth), F64(mix.shape.height))
  (per_width, per_depth) = (2.0 / width, 2.0 / depth)
  var thrown = copy dice, may_reach = u64(0)
  for at in 0..count - (lanes - 1) by lanes {
    (kind, size) = (thrown.floats(), thrown.floats())
    (x, y, z) = (thrown.floats(), thrown.floats(), thrown.floats())
    var reaches = u32(0)
    for k in 0..lanes {
      radius = mix.radius(kind[k], size[k])
      (centre_x, centre_y) = (centre(x[k], width, radius), centre(y[k], depth, radius))
      (@x[at + k], @y[at + k]) = (centre_x, centre_y)
      (@z[at + k], @radius[at + k]) = (centre(z[k], height, radius), radius)
      (across, along) =
        (outward(centre_x, radius, width) * per_width, outward(centre_y, radius, depth) * per_depth)
      reaches |= if across * across + along * along < 1.0 { u32(1) << k } else { 0 }
    }

    may_reach |= u64(reaches) <<% at
  }

  dice = thrown
  may_reach
}

// Returns how close a ground comes to the middle of a side, less a voxel to allow for rounding.
inline fn outward(centre_at: F64, radius: F64, side: F64) -> F64 {
  gap = (centre_at - side / 2.0).abs() - radius - 1.0
  if gap > 0.0 { gap } else { 0.0 }
}
