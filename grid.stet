// A grid of solid and empty voxels, at one bit for each.

import masks
import ./proofs/bits { bit }
import ./shape { Shape }

// Bit i of the words is set if voxel i is empty. Rows aren't padded, so a narrow grid costs no more
// than a cube. The last word is spare, so that `read_bits` can always read two.
pub type Grid { pub readonly shape: Shape, words: List<u64> }
  where words.size == shape.voxel_count().ceil_div(64) + 1

Grid is Equal

// Whether the grid has a voxel with this number, and it's empty.
internal spec fn Grid.is_pore(self, voxel: Int) -> Bool {
  voxel < @shape.voxel_count() and bit(@words, voxel)
}

// Returns a grid that's all solid.
pub fn Grid.new(shape: Shape) -> Grid {
  claim result.shape == shape
    and every voxel in 0..shape.voxel_count() { not result.is_pore(voxel) }

  Grid { shape, words: solid_words(shape) }
}

// Makes a grid on threads. `fill` is given each part of the words, all solid, and where it starts.
internal inline fn Grid.by_parts(
  shape: Shape,
  part_size: Int,
  fill: pure fn(Int, edit [u64]),
) -> Grid {
  var words = solid_words(shape)
  words.parallel_chunks(part_size, fill)
  Grid { shape, words }
}

// Makes a grid on threads, from a number for each voxel.
internal inline fn Grid.of_cells(
  shape: Shape,
  cells: [u32],
  is_empty: pure fn(u32) -> Bool,
) -> Grid {
  require cells.size == shape.voxel_count()
  claim result.shape == shape
  claim every voxel, cell in cells { result.is_pore(voxel) == is_empty(cell) }

  var words = solid_words(shape)
  words.parallel_chunks(1 << 10, (first, edit part) => {
    invariant every voxel in 0..min(64 * first, cells.size) {
      bit(words, voxel) == is_empty(cells[voxel])
    }

    for i in 0..part.size {
      invariant every voxel in 64 * first..min(64 * (first + i), cells.size) {
        bit(part, voxel - 64 * first) == is_empty(cells[voxel])
      }

      start = 64 * (first + i)
      part[i] = masks.bitmask_x64(k => start + k < cells.size and is_empty(cells[start + k]))
    }
  })

  Grid { shape, words }
}

fn solid_words(shape: Shape) -> List<u64> {
  List.filled(shape.voxel_count().ceil_div(64) + 1, u64(0))
}

// Calls `is_empty(x, y, z)` once for each voxel, in scan order.
pub simd fn Grid.of<E>(shape: Shape, is_empty: fn(Int, Int, Int) -> Bool fails E) -> Grid fails E {
  if shape.width < 16 { return Grid.of_narrow(shape, is_empty) }

  // The answers wait as bytes before they're packed into bits. That leaves the innermost loop
  // simple enough to be vectorized along with the caller's closure.
  var words = solid_words(shape), packed = 0
  var answers = [u8(0); 2 * longest_stretch], waiting = 0
  for z in 0..shape.height {
    for y in 0..shape.depth {
      for first in 0..shape.width by longest_stretch {
        end = min(first + longest_stretch, shape.width)
        edit stretch = answers[waiting..waiting + end - first]
        for x in first..end { stretch[x - first] = u8(Int(is_empty(x, y, z))) }
        waiting += end - first
        if waiting >= 256 {
          whole = waiting >> 6
          pack_answers(answers, edit words[packed..packed + whole])
          if waiting % 64 != 0 { answers.copy_items(whole * 64, 0, waiting % 64) }
          (packed, waiting) = (packed + whole, waiting & 63)
        }
      }
    }
  }

  answers[waiting..waiting + 64].fill(0)
  pack_answers(answers, edit words[packed..packed + waiting.ceil_div(64)])
  Grid { shape, words }
}

// Rows this short would be over before a vector loop had begun.
inline fn Grid.of_narrow<E>(shape: Shape, is_empty: fn(Int, Int, Int) -> Bool fails E) -> Grid
    fails E {
  var words = solid_words(shape), index = 0
  for z in 0..shape.height {
    for y in 0..shape.depth {
      for x in 0..shape.width {
        words[index >> 6] |= u64(Int(is_empty(x, y, z))) << (index & 63)
        index += 1
      }
    }
  }

  Grid { shape, words }
}

const longest_stretch = 1024

inline fn pack_answers(answers: [u8], edit words: [u64]) {
  for i, edit word in words {
    bytes = answers[64 * i..64 * i + 64]
    word = masks.bitmask_x64(k => bytes[k] != 0)
  }
}

pub fn Grid.is_empty_at(self, x: Int, y: Int, z: Int) -> Bool {
  require @shape.has(x, y, z)
  claim result == @is_pore(@shape.index_of(x, y, z))

  @is_empty(@shape.index_of(x, y, z))
}

internal inline fn Grid.is_empty(self, voxel: Int) -> Bool {
  claim if voxel < @shape.voxel_count() { result == @is_pore(voxel) }

  ((@word(voxel >> 6) >> (voxel & 63)) & 1) == 1
}

internal inline fn Grid.word(self, number: Int) -> u64 { @words[number] }

pub fn Grid.set(edit self, x: Int, y: Int, z: Int, is_empty: Bool) {
  require @shape.has(x, y, z)
  claim @shape == old @shape
  claim every voxel in 0..@shape.voxel_count() {
    @is_pore(voxel)
      == if voxel == @shape.index_of(x, y, z) { is_empty } else { (old self).is_pore(voxel) }
  }

  index = @shape.index_of(x, y, z)
  edit word = @words[index >> 6]
  word = (word & ~(u64(1) << (index & 63))) | (u64(Int(is_empty)) << (index & 63))
}

// Makes a voxel solid.
internal inline fn Grid.fill(edit self, voxel: Int) {
  @words[voxel >> 6] &= ~(u64(1) << (voxel & 63))
}

// Sets the voxels in `first..end`, and returns how many of them changed.
internal fn Grid.set_range(edit self, first: Int, end: Int, is_empty: Bool) -> Int {
  require 0 <= first <= end <= @shape.voxel_count()

  fill_bits(edit @words, first, end, is_empty)
}

// Sets or clears the bits in `first..end`, and returns how many of them changed.
internal inline fn fill_bits(edit words: [u64], first: Int, end: Int, to: Bool) -> Int {
  claim every i in 0..64 * words.size {
    bit(words, i) == if first <= i < end { to } else { bit(old words, i) }
  }

  var at = first, changed = 0
  while at < end {
    invariant first <= at <= max(first, end)
    invariant every i in 0..64 * words.size {
      bit(words, i) == if first <= i < at { to } else { bit(old words, i) }
    }

    count = min(end - at, 64 - (at & 63))
    edit word = words[at >> 6]
    flipped = (low_bits(count) << (at & 63)) & (if to { ~word } else { word })
    word ^= flipped
    changed += flipped.count_ones()
    at += count
  }

  changed
}

pub simd fn Grid.empty_count(self) -> Int { @words.sum(word => word.count_ones()) }

// Copies the bits of `count` voxels from `first` on, and clears the rest of `out`.
internal inline fn Grid.read_bits(self, first: Int, count: Int, edit out: [u64]) {
  require first >= 0, 0 < count <= 64 * out.size
  claim if first + count <= @shape.voxel_count() {
    every i in 0..64 * out.size { bit(out, i) == (i < count and @is_pore(first + i)) }
  }

  used = count.ceil_div(64)
  words = @words[first >> 6..(first >> 6) + used + 1]
  for ahead in 0..used by 8 { @words.prefetch((first >> 6) + used + ahead) }  // The next call's.
  shift = first & 63
  for i in 0..used {
    invariant every k in 0..64 * i { bit(out, k) == bit(@words, first + k) }

    // A single shift can't be by 64.
    out[i] = (words[i] >> shift) | ((words[i + 1] <<% 1) <<% (63 - shift))
  }

  out[used - 1] &= low_bits(count - 64 * (used - 1))
  out[used..].fill(0)
}

fn low_bits(count: Int) -> u64 { u64.max_value() >> (64 - count) }
