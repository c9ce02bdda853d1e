// Lists the runs that touch, in two windows that lie face to face.

import ./numbering { Window, window_size }
import ./tallies { Pair, Words, first_of, second_of }

// Marks the voxel where each contact begins, in one word of the windows.
internal inline fn contact_starts(here: Window, other: Window, word: Int) -> u64 {
  here.empty[word] & other.empty[word] & (here.starts[word] | other.starts[word])
}

internal type Contacts {
  pairs: List<Pair>,
  count: Size = 0,
  here_first_run: u32 = 0,
  other_first_run: u32 = 0,
}

// Makes room for the windows of this many voxels.
internal fn Contacts.new(voxel_count: Int) -> Contacts {
  Contacts { pairs: List.filled(min(voxel_count, window_size) + tallies.slack, u32(0)) }
}

// Lists the contacts at the marked voxels, in place of those that were listed before.
internal inline fn Contacts.list(edit self, here: Window, other: Window, marks: Words) {
  n = here.word_count
  @count = tallies.list_pairs(
    marks[..n],
    here.starts[..n],
    here.before[..n],
    other.starts[..n],
    other.before[..n],
    edit @pairs,
  )
  (@here_first_run, @other_first_run) = (here.first_run, other.first_run)
}

// Calls `visit` with the numbers of each contact's runs, less `base`.
internal inline fn Contacts.each(self, base: u32, visit: fn(Int, Int)) {
  // A tally of 1 is a window's first run, and 0 is a run that reaches into it.
  (here, other) = (Int(@here_first_run) - base - 1, Int(@other_first_run) - base - 1)
  for pair in @pairs[..@count] { visit(here + first_of(pair), other + second_of(pair)) }
}
