// Lists the runs that touch, in two windows that lie face to face.

part proofs/contacts

import ../grid { Grid }
import ../proofs/bits { bit, lowest, ones }
import ../shape { Shape }
import ./forest { Group }
import ./numbering { Window, run_of, started, starts_row, starts_run, window_size }
import ./tallies { Pair, Tallied, Word, Words, first_of, group_words, second_of }

// If both voxels are empty, the group has the runs of both or neither.
internal spec fn holds(grid: Grid, group: Group, a: Int, b: Int) -> Bool {
  if grid.is_pore(a) and grid.is_pore(b) {
    group.has(run_of(grid, a)) == group.has(run_of(grid, b))
  }
}

// The group holds each of these voxels together with the one above it.
internal spec fn holds_above(grid: Grid, group: Group, from: Int, to: Int) -> Bool {
  every voxel in from..to { holds(grid, group, voxel, voxel - grid.shape.layer_size()) }
}

// The group holds each of these voxels together with the one behind it, in the row before.
internal spec fn holds_behind(grid: Grid, group: Group, from: Int, to: Int) -> Bool {
  every voxel in from..to {
    if has_behind(grid.shape, voxel) { holds(grid, group, voxel, voxel - grid.shape.width) }
  }
}

// A voxel has one behind it unless it's in its layer's first row.
internal spec fn has_behind(shape: Shape, voxel: Int) -> Bool {
  opaque
  voxel % shape.layer_size() >= shape.width
}

// No contact inside the slab `first..end` leads out of the group.
internal spec fn is_sealed(grid: Grid, group: Group, first: Int, end: Int) -> Bool {
  holds_above(grid, group, first + grid.shape.layer_size(), end)
    and holds_behind(grid, group, first, end)
}

// How many of the voxels before `end` are in the group's runs.
internal spec fn volume(grid: Grid, group: Group, end: Int) -> Int {
  claim result >= 0

  if end <= 0 { return 0 }

  volume(grid, group, end - 1) + Int(grid.is_pore(end - 1) and group.has(run_of(grid, end - 1)))
}

// The group holds together the runs that two windows have at each mark.
internal spec fn holds_marks(group: Group, here: Window, other: Window, marks: Words) -> Bool {
  every mark in 0..64 * here.word_count {
    if bit(marks, mark) {
      group.has(here.run_at(mark)) == group.has(other.run_at(mark))
    }
  }
}

// At each mark, the runs of both windows are in `low..high`.
internal spec fn are_within(
  here: Window,
  other: Window,
  marks: Words,
  low: Int,
  high: Int,
) -> Bool {
  every mark in 0..64 * here.word_count {
    if bit(marks, mark) {
      low <= here.run_at(mark) < high and low <= other.run_at(mark) < high
    }
  }
}

// Marks the voxel where each contact begins, in one word of the windows.
internal inline fn contact_starts(here: Window, other: Window, word: Word) -> u64 {
  here.empty[word] & other.empty[word] & (here.starts[word] | other.starts[word])
}

internal type Contacts {
  pairs: List<Pair>,
  internal readonly count: Size = 0,
  here_first_run: u32 = 0,
  other_first_run: u32 = 0,
}

// Makes room for the windows of this many voxels.
internal fn Contacts.new(voxel_count: Int) -> Contacts {
  claim result.capacity() == min(voxel_count, window_size)

  Contacts { pairs: List.filled(min(voxel_count, window_size) + tallies.slack, u32(0)) }
}

// Lists the contacts at the marked voxels, in place of those that were listed before.
internal inline fn Contacts.list(edit self, here: Window, other: Window, marks: Words) {
  proved require here.word_count % group_words == 0,
    ones(marks, 64 * here.word_count) <= @capacity()
  claim never panics
  claim @capacity() == (old self).capacity() and @count <= ones(marks, 64 * here.word_count)
  claim every low: u32 {
    every high: u32 {
      if are_within(here, other, marks, low, high) { @are_within(low, high) }
    }
  }

  claim every group: Group {
    @are_held(group, @count) == holds_marks(group, here, other, marks)
  }

  n = here.word_count
  @count = tallies.list_pairs(
    marks[..n],
    here.starts[..n],
    here.before[..n],
    other.starts[..n],
    other.before[..n],
    edit @pairs,
  )
  (@here_first_run, @other_first_run) = (here.first_run, other.first_run)
  proof pairs_are_marks(self, here, other, marks)
}

internal inline fn Contacts.listed(self) -> [Pair] { @pairs[..@count] }

// Returns the numbers of a contact's runs, less `base`.
internal inline fn Contacts.runs(self, pair: Pair, base: u32) -> (Int, Int) {
  // A tally of 1 is a window's first run, and 0 is a run that reaches into it.
  (here, other) = (Int(@here_first_run) - base - 1, Int(@other_first_run) - base - 1)
  (here + first_of(pair), other + second_of(pair))
}

// The group has both runs of each of the first few contacts, or neither.
internal spec fn Contacts.are_held(self, group: Group, count: Int) -> Bool {
  every i in 0..min(count, @pairs.size) { @is_held(group, @pairs[i]) }
}

internal spec fn Contacts.is_held(self, group: Group, pair: Int) -> Bool {
  group.has(@here_first_run - 1 + pair % 65_536) == group.has(@other_first_run - 1 + pair / 65_536)
}

// How many contacts can be listed.
internal spec fn Contacts.capacity(self) -> Int { @pairs.size - tallies.slack }

internal spec fn Contacts.are_within(self, low: Int, high: Int) -> Bool {
  @count <= @pairs.size and every i in 0..@count { @is_within(@pairs[i], low, high) }
}

internal spec fn Contacts.is_within(self, pair: Int, low: Int, high: Int) -> Bool {
  low <= @here_first_run - 1 + pair % 65_536 < high
    and low <= @other_first_run - 1 + pair / 65_536 < high
}
