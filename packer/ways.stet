// Chooses how a puck is packed. Every way makes exactly the puck that dropping one ground at a time
// would, so these choices change only the time and the memory.
//
// `choose` picks the way for a whole puck. If that's in batches, a `Plan` picks the way for each.

import ../shape { Shape }
import ./dice
import ./grounds { Mix }
import ./specks
import ./strips { Layout }

pub type Way =
  | solid    // No grounds are dropped at all.
  | rows     // Each ground goes straight into the grid, on one thread (narrow.stet).
  | batches  // Grounds are poured into strips, on all threads (tamping.stet).

pub fn choose(shape: Shape, porosity: F64) -> Way {
  // Any grounds would end in a solid grid, but random ones take very long to hit its last pores.
  if F64(shape.voxel_count()) * porosity < 1.0 { return :solid }

  if is_narrow(shape) { :rows } else { :batches }
}

// Strips are 64 voxels wide, so they'd be over two thirds padding in a grid that's only a few
// voxels across. That doesn't matter if they're small anyway.
fn is_narrow(shape: Shape) -> Bool {
  layer_words = Layout(shape).layer_words
  64 * layer_words > 3 * shape.layer_size() and layer_words * shape.height > 1 << 16
}

// Some grounds that are poured together, and how threads share them (pouring.stet).
internal data Batch { count: Int, sharing: Sharing }

internal type Sharing =
  | bands   // The grounds are sorted into bands of layers, and each thread fills its own bands.
  | copies  // Each thread fills a copy of the whole puck with its own grounds.

// How one puck's batches are poured.
internal data Plan {
  mix: Mix,
  layout: Layout,
  // A flat puck has too few bands to keep threads busy, and most of a fine grind misses its layers.
  // So its large batches go into copies, and every batch drops the grounds that miss.
  is_flat: Bool,
  // Whether typical fines are small enough for specks.stet, which is faster than balls.stet.
  has_specks: Bool,
}

// A puck with fewer layers than this is flat.
internal const flat_height = 16

internal fn Plan.new(mix: Mix) -> Plan {
  Plan {
    mix,
    layout: Layout(mix.shape),
    is_flat: mix.shape.height < flat_height,
    has_specks: mix.radius(0.0, 0.5) < specks.largest_radius,
  }
}

// A smaller batch isn't worth sharing among threads.
internal const smallest_batch = 512

// Returns the next batch, when at most `wanted` grounds may be added, or none if it's time for them
// to go in one by one.
internal fn Plan.next_batch(self, wanted: Int) -> Batch? {
  count = wanted.round_down(dice.lanes)
  if count < smallest_batch { return none }

  // Copies need few bins, so their batch may be of any size. A small one wouldn't repay making
  // them.
  if @is_flat and count > 2 * @most_in_bands() { return Batch { count, sharing: :copies } }

  Batch { count: min(count, @most_in_bands().round_down(dice.lanes)), sharing: :bands }
}

// A ground in a bin takes four words, so this many take four megabytes.
const usual_batch = 1 << 17

// With one ground for this many of its words, a large puck's bins take a third of its memory.
const words_per_ground = 12

// A speck in a bin takes one word. So if four grounds in five are specks, they average 1.6 words,
// and three times as many of them take little more memory than ordinary grounds do.
const mostly_specks = 0.8
const speck_batch_factor = 3

// Filling bands has to go through the whole puck, so a batch is as large as its bins allow. In a
// larger puck it grows in step, which keeps that pass a fixed share of the batch's time.
fn Plan.most_in_bands(self) -> Int {
  count = max(usual_batch, @layout.layer_words * @mix.shape.height / words_per_ground)
  if @has_specks and @mix.fine_chance > mostly_specks { speck_batch_factor * count } else { count }
}
