// Adds a batch of a recipe's grounds to a puck, on all threads. The order of grounds doesn't matter
// to the result, so each thread makes its own scoops of them. ways.stet says whether those go into
// bands or into copies.

import masks
import parallel
import random
import ./balls
import ./dice { Dice, lanes }
import ./grounds { Ground, Handful, Mix, centre, draws_per_ground, handful_size, span }
import ./specks { Speck }
import ./strips { Bands, Layout }
import ./ways { Batch, Plan }

const band_count = 16
const copy_count = 4

// A thread makes this many grounds at a time.
const scoop_size = 1 << 13

// The grounds that a scoop has for one band.
type Bin { grounds: List<Ground> = [], specks: List<Speck> = [] }

// The bins are kept from one batch to the next, for their memory.
internal type Pourer { plan: Plan, scoops: List<List<Bin>> = [] }

internal fn Pourer.new(plan: Plan) -> Pourer { Pourer { plan } }

// Adds the next grounds of `rng`, and returns how many empty voxels they filled.
internal fn Pourer.pour(edit self, edit words: [u64], edit rng: random.Rng, batch: Batch) -> Int {
  require batch.count % lanes == 0, batch.count > 0

  start = copy rng
  rng = Dice(start, batch.count * draws_per_ground, 0).first()
  match batch.sharing {
    :bands => @fill_bands(edit words, start, batch.count)
    :copies => fill_copies(@plan, edit words, start, batch.count)
  }
}

// Every scoop is sorted into bins first, and then each band is filled by one thread.
fn Pourer.fill_bands(edit self, edit words: [u64], start: random.Rng, count: Int) -> Int {
  (plan, bands) = (@plan, Bands(@plan.layout, band_count))
  var filled = List.filled(plan.mix.shape.height.ceil_div(bands.layers), 0)
  used = count.ceil_div(scoop_size)
  @scoops.grow_to(used, List.filled(filled.size, Bin {}))
  @scoops[..used].parallel_each((number, edit bins) => {
    take_scoop(plan, bands, start, count, number, edit bins)
  })

  scoops = @scoops[..used]
  parallel.each_index(filled.size, band => {
    edit part = words.chunk_up_to(band, bands.layers * bands.layout.layer_words)
    filled[band] = fill_band(bands.layout, edit part, band * bands.layers, scoops, band)
  })

  filled.sum()
}

fn fill_band(layout: Layout, edit words: [u64], top: Int, scoops: [List<Bin>], band: Int) -> Int {
  before = empty_count(words)  // This also fetches the band, faster than the grounds would.
  for bins in scoops {
    specks.add(layout, edit words, bins[band].specks)
    balls.add(layout, edit words, top, bins[band].grounds)
  }

  before - empty_count(words)
}

// A voxel stays empty if it does in every copy.
fn fill_copies(plan: Plan, edit words: [u64], start: random.Rng, count: Int) -> Int {
  copies = parallel.filled_by(copy_count, first => fill_copy(plan, words, start, count, first))
  before = empty_count(words)
  for own in copies {
    for i, edit word in words { word &= own[i] }
  }

  before - empty_count(words)
}

// Returns a copy of the puck, with one thread's share of the scoops added to it.
fn fill_copy(plan: Plan, words: [u64], start: random.Rng, count: Int, first: Int) -> List<u64> {
  // No other thread has any of the copy, so it's all one band.
  (layout, whole) = (plan.layout, Bands(plan.layout, 1))
  var own = copy words, bins = [Bin {}]
  for number in first..count.ceil_div(scoop_size) by copy_count {
    take_scoop(plan, whole, start, count, number, edit bins)
    specks.add(layout, edit own, bins[0].specks)

    // A copy is too large for the nearer caches, so these grounds wait for memory together.
    for group in bins[0].grounds.chunks(32) {
      for ground in group { layout.prefetch(own, ground) }
      balls.add(layout, edit own, 0, group)
    }
  }

  own
}

simd fn empty_count(words: [u64]) -> Int { words.sum(word => word.count_ones()) }

// Takes one of the scoops of the `count` grounds from `start` on.
fn take_scoop(
  plan: Plan,
  bands: Bands,
  start: random.Rng,
  count: Int,
  number: Int,
  edit bins: [Bin],
) {
  turns = min(scoop_size, count - number * scoop_size) / lanes
  dice = Dice(start, number * scoop_size * draws_per_ground, turns * draws_per_ground)
  scoop(plan, bands, dice, turns, edit bins)
}

// Sorts the grounds of `turns` throws of the dice into the bins, in place of what they held.
simd fn scoop(plan: Plan, bands: Bands, start: Dice, turns: Int, edit bins: [Bin]) {
  for edit bin in bins {
    bin.grounds.clear()
    bin.specks.clear()
  }

  var handful = Handful {}, found = specks.Found(), dice = copy start
  mix = plan.mix
  for done in 0..turns * lanes by handful_size {
    var drawn = draw(mix, edit dice, min(handful_size, turns * lanes - done), edit handful)
    if plan.is_flat { drawn &= may_fill(handful, mix.shape.height) }
    if plan.has_specks { found.find(handful, bands) }
    each_bit(drawn & found.whole, i => bins[found.bands[i]].specks.push(found.specks[i]))
    each_bit(drawn & found.cut, i => {
      (upper, lower) = specks.split(found.specks[i], bands)
      bins[found.bands[i]].specks.push(upper)
      bins[found.bands[i] + 1].specks.push(lower)
    })

    each_bit(drawn & ~(found.whole | found.cut), i => {
      ground = handful.ground(i)
      (first_z, end_z) = span(ground.z, ground.radius, mix.shape.height)
      var band = Int(u32(first_z) / u32(bands.layers))
      while band * bands.layers < end_z {
        bins[band].grounds.push(ground)
        band += 1
      }
    })
  }
}

inline fn each_bit(bits: u64, visit: fn(Int)) {
  var left = bits
  while left != 0 {
    visit(left.trailing_zeros())
    left &= left - 1
  }
}

// Makes `count` grounds, and returns a bit for each of them that may reach into the basket.
simd fn draw(mix: Mix, edit dice: Dice, count: Int, edit handful: Handful) -> u64 {
  require 0 <= count <= handful_size

  (width, depth, height) = (F64(mix.shape.width), F64(mix.shape.depth), F64(mix.shape.height))
  (per_width, per_depth) = (2.0 / width, 2.0 / depth)
  var thrown = copy dice, may_reach = u64(0)
  for at in 0..count - (lanes - 1) by lanes {
    (kind, size) = (thrown.floats(), thrown.floats())
    (x, y, z) = (thrown.floats(), thrown.floats(), thrown.floats())
    var reaches = u32(0)
    for k in 0..lanes {
      radius = mix.radius(kind[k], size[k])
      (centre_x, centre_y) = (centre(x[k], width, radius), centre(y[k], depth, radius))
      (handful.x[at + k], handful.y[at + k]) = (centre_x, centre_y)
      (handful.z[at + k], handful.radius[at + k]) = (centre(z[k], height, radius), radius)
      (across, along) =
        (outward(centre_x, radius, width) * per_width, outward(centre_y, radius, depth) * per_depth)
      reaches |= if across * across + along * along < 1.0 { u32(1) << k } else { 0 }
    }

    may_reach |= u64(reaches) <<% at
  }

  dice = thrown
  may_reach
}

// Returns how close a ground comes to the middle of a side, less a voxel to allow for rounding.
inline fn outward(centre_at: F64, radius: F64, side: F64) -> F64 {
  gap = (centre_at - side / 2.0).abs() - radius - 1.0
  if gap > 0.0 { gap } else { 0.0 }
}

// Returns a bit for each ground that reaches the nearest voxel's centre in the grid's layers. The
// 1.001 is far more than rounding could add.
simd fn may_fill(handful: Handful, height: Int) -> u64 {
  last_z = F64(height) - 0.5
  masks.bitmask_x64(i => {
    ground = handful.ground(i)
    (dx, dy) = (ground.x.floor() + 0.5 - ground.x, ground.y.floor() + 0.5 - ground.y)
    dz = (ground.z.floor() + 0.5).clamp(0.5, last_z) - ground.z
    dx * dx + dy * dy + dz * dz < 1.001 * ground.radius * ground.radius
  })
}
