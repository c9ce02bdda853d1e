// Adds grounds up to 32 voxels across in single precision, which does sixteen rows at a time.
//
// The ends of a row are then slightly off, by no more than a known amount. That changes a voxel
// only if an end is that close to its centre, and those rows are left to the exact arithmetic.
// `sure_row_is_exact` proves that the others come out the same.

part proofs/balls

import ../shape { Side }
import ./grounds { Ground, span }
import ./strips { Layout, lane_numbers }

const largest_radius = 15.9

// A row's ends are whole numbers of these parts of a voxel.
const unit_bits = 24
const unit = F64(1 << unit_bits)
const most_doubt = 1 << 17

// Fills each voxel whose centre is in one of the grounds. The words are those of some whole layers,
// from `top` down.
internal fn add(layout: Layout, edit words: [u64], top: Int, balls: [Ground]) {
  var plans = Plans {}
  for group in balls.chunks(group_size) {
    plans.make(layout, u32(top), u32(top + words.size / layout.layer_words), group)
    add_group(layout, edit words, u32(top), group, plans)
  }
}

type Fraction = u32 where it <= 1 << unit_bits

const group_size = 32
type Numbers = [u32; group_size]
const zeros: Numbers = [0; group_size]

// What's worked out ahead for a group of grounds, side by side.
type Plans {
  first_x: Numbers = zeros,
  end_x: Numbers = zeros,
  first_y: Numbers = zeros,
  end_y: Numbers = zeros,
  first_z: Numbers = zeros,
  end_z: Numbers = zeros,
  // The first voxel whose centre is past the ground's.
  middle: [Int; group_size] = [0; group_size],
  // How far the ground's is past the one before that.
  fraction: [Fraction; group_size] = [0; group_size],
  doubt: Numbers = zeros,  // How far off a row's end may be.
}

simd fn Plans.make(edit self, layout: Layout, top: u32, bottom: u32, group: [Ground]) {
  require group.size <= group_size

  var x = [0.5; group_size], y = copy x, z = copy x, radius = copy x
  for i, ground in group {
    (x[i], y[i], z[i], radius[i]) = (ground.x, ground.y, ground.z, ground.radius)
  }

  (width, depth) = (F64(layout.shape.width), F64(layout.shape.depth))
  for at in 0..group_size by 8 {
    for k in 0..8 {
      i = at + k
      (@first_x[i], @end_x[i]) = span_within(x[i], radius[i], 0.0, width)
      (@first_y[i], @end_y[i]) = span_within(y[i], radius[i], 0.0, depth)
      (@first_z[i], @end_z[i]) = span_within(z[i], radius[i], F64(top), F64(bottom))
      (@middle[i], @fraction[i]) = middle_of(x[i])
      @doubt[i] = doubt_of(x[i], radius[i])
    }
  }
}

inline fn middle_of(x: F64) -> (Int, Fraction) {
  middle = (x + 0.5).floor().to_int_clamped(-(1 << 33), 1 << 33)
  (middle, u32((fraction_of(x) * unit).to_int_clamped(0, 1 << unit_bits)))
}

inline fn fraction_of(x: F64) -> F64 { x + 0.5 - (x + 0.5).floor() }

// A row's squared reach is off by under 2^-22 of the squared radius, and where that matters, the
// reach is at least the distance to the nearest centre. The 96 allows for the square root, and for
// the rounding in the exact arithmetic.
inline fn doubt_of(x: F64, radius: F64) -> u32 {
  doubt = 4.0 * radius * radius / to_nearest(fraction_of(x)) + 96.0
  u32(
    (if radius <= largest_radius { doubt } else { F64(most_doubt) }).to_int_clamped(0, most_doubt)
  )
}

// It's a divisor, so it's kept above 0. Long before that, the doubt is too large anyway.
inline fn to_nearest(fraction: F64) -> F64 {
  nearest = if fraction < 0.5 { fraction } else { 1.0 - fraction }
  if nearest > 1e-9 { nearest } else { 1e-9 }
}

// Like `span`, but in a form that can be vectorized.
inline fn span_within(middle: F64, reach: F64, low: F64, high: F64) -> (u32, u32) {
  (within(middle - reach + 0.5, low, high), within(middle + reach + 0.5, low, high))
}

inline fn within(place: F64, low: F64, high: F64) -> u32 {
  above = if place > low { place } else { low }
  u32((if above < high { above } else { high }).to_int_clamped(0, u32.max_value()))
}

simd fn add_group(layout: Layout, edit words: [u64], top: u32, group: [Ground], plans: Plans) {
  require group.size <= group_size

  (depth, layer_words) = (Int(u32(layout.shape.depth)), Int(u32(layout.layer_words)))
  var slices = [F32(0); 40]
  for i, ground in group {
    (doubt, fraction) = (plans.doubt[i], plans.fraction[i])
    if doubt >= most_doubt {
      add_exactly(layout, edit words, top, ground, top, words.size / layer_words)
      continue
    }

    (left, right) = mask_ends(fraction, doubt)
    origin = plans.middle[i] - 16
    (first_z, layers) = (Int(plans.first_z[i]), Int(u8(plans.end_z[i] - plans.first_z[i])))

    // Each layer's squared radius, and none for the layer after them.
    for at in 0..=layers by 8 {
      (first_layer, end_layer) = (F64(first_z + at), F64(plans.end_z[i]))
      for k in 0..8 {
        dz = first_layer + lane_numbers[k] + 0.5 - ground.z
        slice = in_square_units(ground.radius * ground.radius - dz * dz)
        slices[at + k] = if first_layer + lane_numbers[k] < end_layer { slice } else { 0.0 }
      }
    }

    for y in Int(plans.first_y[i])..plans.end_y[i] by 8 {
      dy_squared = row_distances(ground, y, plans.end_y[i])
      for strip in Int(plans.first_x[i] >> 6)..(Int(plans.end_x[i]) + 63) >> 6 {
        // Turning a mask into place brings any of it that's in the next strip around to the start.
        turn = origin & 63
        in_strip =
          (u64.max_value() <<% turn) ^ (if strip == origin >> 6 { 0 } else { u64.max_value() })
        var at = (first_z - top) * layer_words + strip * depth + y
        for layer in 0..layers by 2 {
          (inside, is_sure) =
            row_masks(slices[layer], slices[layer + 1], dy_squared, left, right, doubt)
          if is_sure {
            edit rows = words[at..at + 8]
            for k in 0..8 { rows[k] &= ~(u64(inside[k]).rotate_left(turn) & in_strip) }
            next = if layer + 1 < layers { at + layer_words } else { at }
            edit next_rows = words[next..next + 8]
            for k in 0..8 {
              next_rows[k] &= ~(u64(inside[8 + k]).rotate_left(turn) & in_strip)
            }
          } else {
            add_exactly(layout, edit words, top, ground, first_z + layer, 2)
          }

          at += 2 * layer_words
        }
      }
    }
  }
}

// A row's mask is 32 voxels, with the ground in the middle. These are the distances from its two
// ends to the ground's centre, made as large as they might be.
inline fn mask_ends(fraction: Fraction, doubt: u32) -> (u32, u32) {
  ((16 << unit_bits) + fraction + doubt, (17 << unit_bits) - fraction + doubt)
}

inline fn in_square_units(area: F64) -> F32 { F32(area * (unit * unit)) }

// Returns the squared distances along y to eight rows, twice over.
inline fn row_distances(ground: Ground, y: Int, end_y: Int) -> [F32; 16] {
  var once = [F32(0); 8], twice = [F32(0); 16]
  (first_row, end_row) = (F64(y), F64(end_y))
  for k in 0..8 {
    dy = first_row + lane_numbers[k] + 0.5 - ground.y
    once[k] =
      in_square_units(if first_row + lane_numbers[k] < end_row { dy * dy } else { F64.infinity() })
  }

  for k in 0..16 { twice[k] = once[k & 7] }
  twice
}

// Returns the ground's voxels in eight rows of two layers, and whether none of them is in doubt.
inline fn row_masks(
  upper: F32,
  lower: F32,
  dy_squared: [F32; 16],
  left: u32,
  right: u32,
  doubt: u32,
) -> ([u32; 16], Bool) {
  claim every k in 0..16 {
    is_row(
      result.0[k],
      result.1,
      (if k < 8 { upper } else { lower }) - dy_squared[k],
      left,
      right,
      doubt,
    )
  }

  var inside = [u32(0); 16], unsure = u32(0)
  for k in 0..16 {
    invariant every j in 0..k {
      is_row(
        inside[j],
        unsure == 0,
        (if j < 8 { upper } else { lower }) - dy_squared[j],
        left,
        right,
        doubt,
      )
    }

    reach = reach_of((if k < 8 { upper } else { lower }) - dy_squared[k])
    (before, after) = (left - reach, right - reach)
    inside[k] =
      (u32.max_value() <<% (before >> unit_bits)) & (u32.max_value() >> (after >> unit_bits))
    unsure |= if is_in_doubt(before, after, doubt) { u32(1) << k } else { 0 }
  }

  (inside, unsure == 0)
}

inline fn reach_of(reach_squared: F32) -> u32 {
  reach = (if reach_squared > 0.0 { reach_squared } else { 0.0 }).sqrt()
  u32(reach.to_int_clamped(0, 16 << unit_bits))
}

// The shifts by 8 leave just the fractions.
inline fn is_in_doubt(before: u32, after: u32, doubt: u32) -> Bool {
  min(before <<% 8, after <<% 8) < (2 * doubt) << 8
}

// Adds a ground's voxels in up to `count` layers, from `z` down.
fn add_exactly(layout: Layout, edit words: [u64], top: Int, ground: Ground, z: Int, count: Int) {
  edit below = words[(z - top) * layout.layer_words..]
  _ = layout.add_grounds(edit below.first_items(count * layout.layer_words), z, [ground])
}
