// Drops grounds until a puck is tight enough, and stops at exactly the ground that makes it so.
//
// That ground can't be known ahead, but its place can be estimated. So batches are poured while
// they're very unlikely to pass it, and the last few grounds go in one by one. The estimate changes
// only how long that takes: if a batch does go too far, the puck is made again without it.

import math { pi }
import random
import ../grid { Grid }
import ./grounds { Mix }
import ./pouring { Pourer }
import ./ways { Batch, Plan }

// A batch stops short by `caution` standard deviations.
pub fn tamp(mix: Mix, porosity: F64, seed: Int, caution: F64 = 4.0) -> Grid {
  plan = Plan(mix)
  layout = plan.layout
  var (words, empty) = layout.empty_basket()
  (basket, wanted_empty) = (F64(empty), F64(empty) * porosity)
  var pourer = Pourer(plan), rng = random.new(seed), batches = List<Batch>()
  while F64(empty) > wanted_empty {
    safe = safe_count(mix, basket, F64(empty), wanted_empty, caution)
    batch = plan.next_batch(safe.to_int_clamped(0)) else break
    left = empty - pourer.pour(edit words, edit rng, batch)
    if F64(left) <= wanted_empty {
      (words, rng) = (layout.empty_basket().0, random.new(seed))
      for earlier in batches { _ = pourer.pour(edit words, edit rng, earlier) }
      break
    }

    empty = left
    batches.push(batch)
  }

  while F64(empty) > wanted_empty {
    empty -= layout.add_grounds(edit words, 0, [mix.draw(edit rng)])
  }

  layout.grid(words)
}

// Estimates how many more grounds can be added before the empty voxels are as few as wanted. Every
// voxel has the same chance of being in a ground, so that count's logarithm falls at a steady rate.
fn safe_count(mix: Mix, basket: F64, empty: F64, wanted_empty: F64, caution: F64) -> F64 {
  fall = (empty / max(wanted_empty, 1.0)).ln()

  // The fall is uneven if a ground is a large share of the basket, or a pore is of what's empty.
  diameter = 2.0 * mix.radius(1.0, 1.0)
  largest = pi / 6.0 * volume(mix, side => min(side, diameter))
  variance = min(fall, 1.0) * (largest / basket + 64.0 / empty)
  min(fall - caution * variance.sqrt(), 1.0) / chance_per_ground(mix)
}

// Returns the chance that one ground covers a given voxel.
fn chance_per_ground(mix: Mix) -> F64 {
  var chance = 0.0
  for (kind, share) in [(0.0, mix.fine_chance), (1.0, 1.0 - mix.fine_chance)] {
    for sample in 0..16 {
      diameter = 2.0 * mix.radius(kind, (F64(sample) + 0.5) / 16.0)
      chance += share / 16.0 * pi / 6.0 * diameter.powi(3) / volume(mix, side => side + diameter)
    }
  }

  chance
}

inline fn volume(mix: Mix, length: fn(F64) -> F64) -> F64 {
  length(F64(mix.shape.width)) * length(F64(mix.shape.depth)) * length(F64(mix.shape.height))
}
