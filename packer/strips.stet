// A puck that's being packed, laid out so that one vector holds eight neighbouring rows.
//
// Each layer is cut into strips that are 64 voxels wide, and a strip has a word for each row. As in
// a grid, a set bit is an empty voxel.

import ../grid { Grid, fill_bits }
import ../shape { Shape }
import ./grounds { Ground, span }

const lanes = 8

internal data Layout {
  shape: Shape,
  layer_words: Int,  // This includes spare words, so that a vector may start at any row.
}

internal fn Layout.new(shape: Shape) -> Layout {
  Layout { shape, layer_words: shape.width.ceil_div(64) * shape.depth + lanes }
}

// The layers are shared among threads in bands, of which the last may be thinner.
internal data Bands { layout: Layout, layers: Int where it >= thinnest_band }

// A speck is this many layers thick, and has to fit in one band, or be cut between two.
const thinnest_band = 3

// Cuts the layers into at most `count` bands.
internal fn Bands.new(layout: Layout, count: Int) -> Bands {
  Bands { layout, layers: max(layout.shape.height.ceil_div(count), thinnest_band) }
}

// Returns the words of an empty basket, and how many voxels are in it.
internal fn Layout.empty_basket(self) -> (List<u64>, Int) {
  var layer = List.filled(@layer_words, u64(0)), empty = 0
  for y in 0..@shape.depth {
    (first, end) = grounds.basket_row(@shape, y)
    for strip in first >> 6..end.ceil_div(64) {
      at = strip * @shape.depth + y
      empty += fill_bits(
        edit layer[at..at + 1],
        max(first - 64 * strip, 0),
        min(end - 64 * strip, 64),
        true,
      )
    }
  }

  var words = List.filled(@layer_words * @shape.height, u64(0))
  words.parallel_chunks(@layer_words * (1 << 16).ceil_div(@layer_words), (_, edit part) => {
    for at in 0..part.size by layer.size { part[at..at + layer.size].copy_from(layer) }
  })

  (words, empty * @shape.height)
}

// Fills each voxel whose centre is in one of the grounds, and returns how many of those were empty.
// The words are those of some whole layers, from `top` down.
internal simd fn Layout.add_grounds(self, edit words: [u64], top: Int, balls: [Ground]) -> Int {
  bottom = top + words.size / @layer_words
  var filled = [u64(0); lanes]
  for ground in balls {
    (first_x, end_x) = span(ground.x, ground.radius, @shape.width)
    (first_y, end_y) = span(ground.y, ground.radius, @shape.depth)
    (first_z, end_z) = span(ground.z, ground.radius, bottom)
    for y in first_y..end_y by lanes {
      // A row that the ground doesn't reach is as if it were infinitely far away.
      var dy_squared = [0.0; lanes]
      (first_row, end_row) = (F64(y), F64(end_y))
      for k in 0..lanes {
        dy = first_row + lane_numbers[k] + 0.5 - ground.y
        dy_squared[k] = if first_row + lane_numbers[k] < end_row { dy * dy } else { F64.infinity() }
      }

      for strip in first_x >> 6..(end_x + 63) >> 6 {
        left = F64(64 * strip)
        var at = (max(first_z, top) - top) * @layer_words + strip * @shape.depth + y
        for z in max(first_z, top)..end_z {
          dz = F64(z) + 0.5 - ground.z
          slice_squared = ground.radius * ground.radius - dz * dz
          edit rows = words[at..at + lanes]
          var inside = [u64(0); lanes]
          for k in 0..lanes {
            reach_squared = slice_squared - dy_squared[k]
            reach = (if reach_squared > 0.0 { reach_squared } else { 0.0 }).sqrt()
            inside[k] = bits_from(ground.x - reach + 0.5 - left)
              & ~bits_from(ground.x + reach + 0.5 - left)
              & rows[k]
          }

          for k in 0..lanes {
            rows[k] ^= inside[k]
            filled[k] += u64(inside[k].count_ones())
          }

          at += @layer_words
        }
      }
    }
  }

  Int(filled.sum())
}

// Starts to fetch the vector of rows at a ground's centre, in each layer that the ground reaches.
internal inline fn Layout.prefetch(self, words: [u64], ground: Ground) {
  (x, y) = (ground.x.to_int_clamped(0, @shape.width), ground.y.to_int_clamped(0, @shape.depth))
  (first_z, end_z) = span(ground.z, ground.radius, @shape.height)
  for z in first_z..end_z {
    at = z * @layer_words + (x >> 6) * @shape.depth + y
    words.prefetch(at)
    words.prefetch(at + lanes - 1)
  }
}

internal const lane_numbers = [0.0, 1.0, 2.0, 3.0, 4.0, 5.0, 6.0, 7.0]

inline fn bits_from(place: F64) -> u64 {
  first = place.to_int_clamped(0, 64)
  if first < 64 { u64.max_value() <<% first } else { 0 }
}

// Puts the voxels in scan order.
internal fn Layout.grid(self, words: [u64]) -> Grid {
  // Any 64 rows make whole words.
  part_rows = 64 * 1024.ceil_div(@shape.width) * 16
  Grid.by_parts(@shape, part_rows / 64 * @shape.width, (first, edit part) => {
    first_row = first / @shape.width * 64
    @copy_rows(
      words,
      first_row,
      min(first_row + part_rows, @shape.depth * @shape.height),
      edit part,
    )
  })
}

simd fn Layout.copy_rows(self, words: [u64], first_row: Int, end_row: Int, edit out: [u64]) {
  (width, depth) = (@shape.width, @shape.depth)
  var layer = first_row / depth * @layer_words, y = first_row % depth
  for bit in 0..(end_row - first_row) * width by width {
    (at, shift) = (bit >> 6, bit & 63)
    var carry = out[at]
    for strip in 0..width.ceil_div(64) {
      word = words[layer + strip * depth + y]
      out[at + strip] = carry | (word <<% shift)
      carry = (word >> 1) >> (63 - shift)  // A single shift can't be by 64.
    }

    if carry != 0 { out[at + width.ceil_div(64)] = carry }
    (layer, y) = if y + 1 < depth { (layer, y + 1) } else { (layer + @layer_words, 0) }
  }
}
