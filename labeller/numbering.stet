// Numbers a grid's runs in scan order. A run is an unbroken line of empty voxels in one row.

part proofs/numbering

import parallel
import ../grid { Grid }
import ../proofs/bits { bit, lowest, ones }
import ../shape { Side }
import ./runs
import ./tallies { Counts, Words, are_counted, batch_words, count_before }

// Whether a voxel is the first of a run.
pub spec fn starts_run(grid: Grid, voxel: Int) -> Bool {
  grid.is_pore(voxel) and (starts_row(voxel, grid.shape.width) or not grid.is_pore(voxel - 1))
}

pub spec fn starts_row(voxel: Int, width: Int) -> Bool {
  opaque
  width > 0 and voxel % width == 0
}

// How many runs start before a voxel.
pub spec fn started(grid: Grid, end: Int) -> Int {
  claim 0 <= result <= max(end, 0)

  if end <= 0 { 0 } else { started(grid, end - 1) + Int(starts_run(grid, end - 1)) }
}

// The number of an empty voxel's run.
pub spec fn run_of(grid: Grid, voxel: Int) -> Int { started(grid, voxel + 1) - 1 }

// Where a part begins, if the grid is cut into parts of this many voxels.
pub spec fn cut(grid: Grid, part_size: Int, part: Int) -> Int {
  min(part * part_size, grid.shape.voxel_count())
}

// Counts are kept for each word, from the start of its block, so that they fit in 16 bits.
const block_words = 1 << 10

pub type Numbering {
  pub readonly grid: Grid,
  before_block: List<u32>,  // How many runs start before each block, and then in the whole grid.
  before_word: List<u16>,
  row_pattern: u64,  // Where rows start, in a word that starts with one.
}
  claim @before_word.size == @grid.shape.voxel_count().ceil_div(64)
  claim @before_block.size == @before_word.size.ceil_div(block_words) + 1
  claim every word, count in @before_word {
    @before_block[word / block_words] + count == started(@grid, 64 * word)
  }
  claim @before_block[@before_block.size - 1] == started(@grid, @grid.shape.voxel_count())
  claim every k in 0..64 { has_bit(@row_pattern, k) == starts_row(k, @grid.shape.width) }

pub fn Numbering.new(take grid: Grid) -> Numbering {
  claim result.grid == grid
  claim never panics
  claim terminates

  word_count = grid.shape.voxel_count().ceil_div(64)
  var before_word = List.filled(word_count, u16(0))
  var before_block = List.filled(word_count.ceil_div(block_words) + 1, u32(0))
  parallel.each_index(before_block.size - 1, block => {
    invariant every word in 0..min(block * block_words, word_count) {
      before_word[word] == started(grid, 64 * word) - started_by_block(grid, word / block_words)
    }

    before_block[block] = count_block(grid, block, edit before_word.chunk_up_to(block, block_words))
  })

  var total = u32(0)
  spec counts = before_block
  for block, edit count in before_block {
    invariant block == counts.size or total == started_by_block(grid, block)

    total += replace(edit count, total)
  }

  Numbering { row_pattern: row_pattern(grid.shape.width), grid, before_block, before_word }
}

// How many runs start before a block.
spec fn started_by_block(grid: Grid, block: Int) -> Int {
  started(grid, min(64 * block_words * block, grid.shape.voxel_count()))
}

fn row_pattern(width: Side) -> u64 {
  claim every k in 0..64 { has_bit(result, k) == starts_row(k, width) }

  var pattern = u64(0)
  for row in 0..64 by width {
    invariant starts_row(row, width)
    invariant every k in 0..64 { has_bit(pattern, k) == (k < row and starts_row(k, width)) }

    pattern |= u64(1) << row
  }

  pattern
}

simd fn count_block(grid: Grid, block: Int, edit before_word: [u16]) -> u32 {
  spec first_word = block * block_words

  proved require 0 <= block and before_word.size > 0
  proved require before_word.size
    == min(grid.shape.voxel_count().ceil_div(64) - first_word, block_words)
  claim never panics
  claim result == started_by_block(grid, block + 1) - started_by_block(grid, block)
  claim every i, count in before_word {
    count == started(grid, 64 * (first_word + i)) - started_by_block(grid, block)
  }

  var window = Window(), total = 0
  for word in 0..before_word.size by window_words {
    invariant word % window_words == 0
    invariant total + started_by_block(grid, block)
      == started(grid, min(64 * (first_word + word), grid.shape.voxel_count()))
    invariant every i in 0..min(word, before_word.size) {
      before_word[i] == started(grid, 64 * (first_word + i)) - started_by_block(grid, block)
    }

    first = 64 * (block * block_words + word)
    window.read_voxels(grid, first, min(window_size, grid.shape.voxel_count() - first))
    prove 0 <= total <= 64 * word and window.run_count <= window_size
    edit counts = before_word[word..min(word + window_words, before_word.size)]
    for i, edit count in counts { count = u16(total + window.before[i]) }
    total += window.run_count
    prove every i in 0..min(word + window_words, before_word.size) {
      before_word[i] == started(grid, 64 * (first_word + i)) - started_by_block(grid, block)
    }
  }

  u32(total)
}

pub fn Numbering.run_count(self) -> Int {
  claim result == started(@grid, @grid.shape.voxel_count())

  @before_block[@before_block.size - 1]
}

// Returns how many runs start before a voxel, or in all if it's just past the last one.
pub fn Numbering.runs_before(self, voxel: Int) -> Int {
  proved require 0 <= voxel <= @grid.shape.voxel_count()
  claim result == started(@grid, voxel)
  claim never panics

  if voxel == 0 { 0 } else { @run_at(voxel - 1) + 1 }
}

// Cuts the grid into parts of `part_size` voxels, and returns how many runs come before each cut,
// including those at the two ends.
pub fn Numbering.bounds(self, part_size: Int) -> List<Int> {
  require 0 < part_size <= 2 * @grid.shape.voxel_count()
  claim never panics
  claim result.size == @grid.shape.voxel_count().ceil_div(part_size) + 1
  claim every part, bound in result { bound == started(@grid, cut(@grid, part_size, part)) }

  claim every later in 0..result.size {
    every part in 0..=later {
      result[part] <= result[later] <= started(@grid, @grid.shape.voxel_count())
    }
  } by {
    cuts_are_in_order(@grid, part_size, part, later)
  }

  voxel_count = @grid.shape.voxel_count()
  List.filled_by(
    voxel_count.ceil_div(part_size) + 1,
    part => @runs_before(min(part * part_size, voxel_count)),
  )
}

// Returns the last run that starts at or before a voxel. For an empty voxel, that's its own.
pub inline fn Numbering.run_at(self, voxel: Int) -> Int {
  require 0 <= voxel < @grid.shape.voxel_count()
  claim result == run_of(@grid, voxel)

  word = voxel >> 6
  empty = @grid.word(word)
  left = if word == 0 { 0 } else { @grid.word(word - 1) }
  to_row = voxels_to_row(64 * word, @grid.shape.width)
  rows = if to_row < 64 { @row_pattern <<% to_row } else { 0 }
  starts = starts_in(empty, rows, left)
  prove every k in 0..64 {
    has_bit(rows, k) == starts_row(64 * word + k, @grid.shape.width)
  } by {
    rows_repeat(64 * word + to_row, k - to_row, @grid.shape.width)
  }

  proof starts_in_word(@grid, 64 * word, starts, (voxel & 63) + 1)
  proof bits.shift_keeps_lowest(starts, (voxel & 63) + 1)
  in_word = (starts <<% (63 - (voxel & 63))).count_ones()
  Int(@before_block[word / block_words]) + @before_word[word] + in_word - 1
}

// Returns how far it is to the first voxel of a row, which is 0 if this is one.
inline fn voxels_to_row(voxel: Int, width: Int) -> Int {
  require voxel >= 0, width > 0
  claim 0 <= result < width and starts_row(voxel + result, width)
  claim every at in voxel..voxel + result { not starts_row(at, width) }

  x = Int(u32(voxel) % u32(width))
  if x == 0 { 0 } else { width - x }
}

// The work is done a window at a time, which is few enough voxels for its lists to stay in cache.
internal const window_words = tallies.most_words
internal const window_size = 64 * window_words

// Some voxels that follow each other in scan order, moved so that the first is the lowest bit. Only
// the first `word_count` words are used, which is whole batches, and they end in solid voxels.
internal type Window {
  end: Int = 0,
  internal readonly word_count: Int where 0 <= it <= window_words = 0,
  internal readonly first_run: u32 = 0,  // The first that starts in the window, if any does.
  internal readonly run_count: Int = 0,
  internal readonly empty: Words = [0; window_words],
  internal readonly starts: Words = [0; window_words],   // Runs' first voxels.
  internal readonly before: Counts = [0; window_words],  // Starts in earlier words.
}

internal fn Window.new() -> Window {
  claim result.is_blank() and every grid: Grid { result.is_on(grid) }

  Window {}
}

// The window has the grid's `count` voxels from `first` on.
internal spec fn Window.shows(self, grid: Grid, first: Int, count: Int) -> Bool {
  0 <= first
    and 0 < count <= 64 * @word_count
    and first + count <= grid.shape.voxel_count()
    and @word_count == count.ceil_div(64).round_up(batch_words)
    and are_counted(@starts, @before, @word_count)
    and @run_count == ones(@starts, 64 * @word_count)
    and (every i in 0..64 * @word_count {
      bit(@empty, i) == (i < count and grid.is_pore(first + i))
    })
    and (every i in 0..64 * @word_count {
      bit(@starts, i) == (i < count and starts_run(grid, first + i))
    })
    and (every i in 0..=64 * @word_count {
      ones(@starts, i) == started(grid, first + min(i, count)) - started(grid, first)
    })
}

// The run that a place in the window is in, if it's empty.
internal spec fn Window.run_at(self, at: Int) -> Int {
  opaque
  if not (0 <= at < window_size) { return 0 }

  @first_run + @before[at / 64] + (@starts[at / 64] & lowest(at % 64 + 1)).count_ones() - 1
}

// The same, and it knows the numbers of their runs.
internal spec fn Window.is_at(self, grid: Grid, first: Int, count: Int) -> Bool {
  @shows(grid, first, count) and @first_run == started(grid, first) and @is_on(grid)
}

// What the window remembers of its last place is true of this grid.
internal spec fn Window.is_on(self, grid: Grid) -> Bool {
  @first_run + @run_count == started(grid, @end)
}

internal spec fn Window.is_blank(self) -> Bool {
  every word in @empty { word == 0 }
}

// Moves the window to `count` voxels from `first` on.
internal inline fn Window.read(edit self, numbering: Numbering, first: Int, count: Int) {
  proved require @is_on(numbering.grid), 0 < count <= window_size
  proved require 0 <= first <= numbering.grid.shape.voxel_count() - count
  claim never panics
  claim @is_at(numbering.grid, first, count) and 0 <= @run_count <= count
  claim @run_count == started(numbering.grid, first + count) - started(numbering.grid, first)

  @first_run =
    u32(if first == @end { @first_run + @run_count } else { numbering.runs_before(first) })
  @read_voxels(numbering.grid, first, count)
  @end = first + count
  proof started_grows(numbering.grid, first, first + count)
}

simd fn Window.read_voxels(edit self, grid: Grid, first: Int, count: Int) {
  require 0 < count <= window_size, 0 <= first <= grid.shape.voxel_count() - count
  claim @shows(grid, first, count)
  claim never panics

  word_count = count.ceil_div(64).round_up(batch_words)
  width = grid.shape.width
  @starts = [0; window_words]
  for row in voxels_to_row(first, width)..count by width {
    invariant starts_row(first + row, width)
    invariant every i in 0..count {
      bit(@starts, i) == (i < row and starts_row(first + i, width))
    }

    @starts[row >> 6] |= u64(1) << (row & 63)
  }

  prove every i in 0..count { bit(@starts, i) == starts_row(first + i, width) }
  grid.read_bits(first, count, edit @empty[..word_count])
  var last = [u64(0); 8]
  last[7] = u64(Int(first > 0 and grid.is_empty(first - 1))) << 63
  spec (rows, outside) = (@starts, last[7])
  prove every i in 0..64 * word_count { bit(@empty, i) == (i < count and grid.is_pore(first + i)) }
  for group in 0..word_count - 7 by 8 {
    var empty = [u64(0); 8], left = [u64(0); 8]
    for k in 0..8 { empty[k] = @empty[group + k] }
    for k in 0..8 {
      left[k] = if k == 0 { last[7] } else { empty[(k - 1) & 7] }
    }

    for k in 0..8 {
      invariant every word, starts in @starts {
        starts
          == if word < group + k { word_of_starts(@empty, rows, outside, word) } else { rows[word] }
      }

      @starts[group + k] = starts_in(empty[k], @starts[group + k], left[k])
    }

    last = empty
  }

  prove every word in 0..word_count { @starts[word] == word_of_starts(@empty, rows, outside, word) }
  prove every i in 0..64 * word_count {
    bit(@starts, i) == (i < count and starts_run(grid, first + i))
  } by {
    start_is_marked(grid, first, count, @empty, rows, outside, @starts, i)
  }

  @word_count = word_count
  @run_count = count_before(@starts, word_count, edit @before)
}

// Marks where runs start in a word, given where rows do, and the word before it.
inline fn starts_in(empty: u64, rows: u64, left: u64) -> u64 {
  claim every k in 0..64 {
    follows_pore = if k == 0 { has_bit(left, 63) } else { has_bit(empty, k - 1) }
    has_bit(result, k) == (has_bit(empty, k) and (has_bit(rows, k) or not follows_pore))
  }

  (empty & rows) | (runs.run_starts(empty) & ~(left >> 63))
}

spec fn word_of_starts(empty: [u64], rows: [u64], outside: u64, word: Int) -> u64 {
  require 0 <= word < min(empty.size, rows.size)

  starts_in(empty[word], rows[word], if word == 0 { outside } else { empty[word - 1] })
}
