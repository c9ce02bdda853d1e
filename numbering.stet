// Numbers a grid's runs in scan order. A run is an unbroken line of empty voxels in one row.

import parallel
import ./grid { Grid }
import ./runs
import ./tallies { Counts, Words, batch_words, count_before }

// Counts are kept for each word, from the start of its block, so that they fit in 16 bits.
const block_words = 1 << 10

internal type Numbering {
  internal readonly grid: Grid,
  before_block: List<u32>,  // How many runs start before each block, and then in the whole grid.
  before_word: List<u16>,
  row_pattern: u64,  // Where rows start, in a word that starts with one.
}

internal fn Numbering.new(take grid: Grid) -> Numbering {
  word_count = grid.shape.voxel_count().ceil_div(64)
  var before_word = List.filled(word_count, u16(0))
  var before_block = List.filled(word_count.ceil_div(block_words) + 1, u32(0))
  parallel.each_index(before_block.size - 1, block => {
    before_block[block] = count_block(grid, block, edit before_word.chunk_up_to(block, block_words))
  })

  var total = u32(0)
  for edit count in before_block { total += replace(edit count, total) }
  var row_pattern = u64(0)
  for bit in 0..64 by grid.shape.width { row_pattern |= u64(1) << bit }
  Numbering { grid, before_block, before_word, row_pattern }
}

simd fn count_block(grid: Grid, block: Int, edit before_word: [u16]) -> u32 {
  var window = Window(), total = 0
  for word in 0..before_word.size by window_words {
    first = 64 * (block * block_words + word)
    window.read_voxels(grid, first, min(window_size, grid.shape.voxel_count() - first))
    edit counts = before_word[word..min(word + window_words, before_word.size)]
    for i, edit count in counts { count = u16(total + window.before[i]) }
    total += window.run_count
  }

  u32(total)
}

internal fn Numbering.run_count(self) -> Int { @before_block[@before_block.size - 1] }

// Returns how many runs start before a voxel, or in all if it's just past the last one.
internal fn Numbering.runs_before(self, voxel: Int) -> Int {
  if voxel == 0 { 0 } else { @run_at(voxel - 1) + 1 }
}

// Cuts the grid into parts of `part_size` voxels, and returns how many runs come before each cut,
// including those at the two ends.
internal fn Numbering.bounds(self, part_size: Int) -> List<Int> {
  voxel_count = @grid.shape.voxel_count()
  List.filled_by(
    voxel_count.ceil_div(part_size) + 1,
    part => @runs_before(min(part * part_size, voxel_count)),
  )
}

// Returns the last run that starts at or before a voxel. For an empty voxel, that's its own.
internal inline fn Numbering.run_at(self, voxel: Int) -> Int {
  word = voxel >> 6
  bits = @grid.word(word)
  left = if word == 0 { 0 } else { @grid.word(word - 1) >> 63 }
  to_row = voxels_to_row(64 * word, @grid.shape.width)
  rows = if to_row < 64 { @row_pattern <<% to_row } else { 0 }
  starts = (runs.run_starts(bits) & ~left) | (bits & rows)
  in_word = (starts <<% (63 - (voxel & 63))).count_ones()
  Int(@before_block[word / block_words]) + @before_word[word] + in_word - 1
}

// Returns how far it is to the first voxel of a row, which is 0 if this is one.
inline fn voxels_to_row(voxel: Int, width: Int) -> Int {
  x = Int(u32(voxel) % u32(width))
  if x == 0 { 0 } else { width - x }
}

// The work is done a window at a time, which is few enough voxels for its lists to stay in cache.
internal const window_words = tallies.most_words
internal const window_size = 64 * window_words

// Some voxels that follow each other in scan order, moved so that the first is the lowest bit. Only
// the first `word_count` words are used, which is whole batches, and they end in solid voxels.
internal type Window {
  end: Int = 0,
  internal readonly word_count: Int where 0 <= it <= window_words = 0,
  internal readonly first_run: u32 = 0,  // The first that starts in the window, if any does.
  internal readonly run_count: Int = 0,
  internal readonly empty: Words = [0; window_words],
  internal readonly starts: Words = [0; window_words],   // Runs' first voxels.
  internal readonly before: Counts = [0; window_words],  // Starts in earlier words.
}

internal fn Window.new() -> Window { Window {} }

// Moves the window to `count` voxels from `first` on.
internal inline fn Window.read(edit self, numbering: Numbering, first: Int, count: Int) {
  @first_run =
    u32(if first == @end { @first_run + @run_count } else { numbering.runs_before(first) })
  @read_voxels(numbering.grid, first, count)
  @end = first + count
}

simd fn Window.read_voxels(edit self, grid: Grid, first: Int, count: Int) {
  require 0 < count <= window_size

  word_count = count.ceil_div(64).round_up(batch_words)
  width = grid.shape.width
  @starts = [0; window_words]
  for row in voxels_to_row(first, width)..count by width {
    @starts[row >> 6] |= u64(1) << (row & 63)
  }

  grid.read_bits(first, count, edit @empty[..word_count])
  var last = [u64(0); 8]
  last[7] = u64(Int(first > 0 and grid.is_empty(first - 1))) << 63
  for group in 0..word_count - 7 by 8 {
    var bits = [u64(0); 8], left = [u64(0); 8]
    for k in 0..8 { bits[k] = @empty[group + k] }
    for k in 0..8 {
      left[k] = if k == 0 { last[7] } else { bits[(k - 1) & 7] }
    }

    for k in 0..8 {
      @starts[group + k] =
        (bits[k] & @starts[group + k]) | (runs.run_starts(bits[k]) & ~(left[k] >> 63))
    }

    last = bits
  }

  @word_count = word_count
  @run_count = count_before(@starts, word_count, edit @before)
}
