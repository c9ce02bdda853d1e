part of linking

// The windows can be moved to `at`, in the slab that begins at `first`.
spec fn Neighbourhood.is_ready(self, grid: Grid, first: Int, at: Int) -> Bool {
  @here.is_on(grid)
    and @behind.is_on(grid)
    and @above.is_on(grid)
    and (at >= first + grid.shape.width or @behind.is_blank())
    and (at >= first + grid.shape.layer_size() or @above.is_blank())
}

spec fn Neighbourhood.shows(self, grid: Grid, first: Int, at: Int, count: Int) -> Bool {
  0 <= first <= at
    and starts_row(first, grid.shape.layer_size())
    and @here.is_at(grid, at, count)
    and faces(@behind, grid, first, at, count, grid.shape.width)
    and faces(@above, grid, first, at, count, grid.shape.layer_size())
}

// The window has the voxels that are `gap` before these, or is blank if those are outside the slab.
spec fn faces(window: Window, grid: Grid, first: Int, at: Int, count: Int, gap: Int) -> Bool {
  if at >= first + gap {
    window.is_at(grid, at - gap, count)
  } else {
    window.is_blank() and at + count <= first + gap
  }
}

spec fn listed_run(parent: Int, first_runs: (u32, u32, u32)) -> Int {
  (here, behind, above) = first_runs
  first_run = if parent >= in_above { above } else if parent >= in_behind { behind } else { here }
  first_run + parent % in_behind - 1
}

spec fn Neighbourhood.listed_run(self, parent: Int) -> Int {
  listed_run(parent, (@here.first_run, @behind.first_run, @above.first_run))
}

spec fn Marks.is_ready(self, grid: Grid, at: Int) -> Bool {
  at >= grid.shape.layer_size() + grid.shape.width or every word in @corner { word == 0 }
}

// `beside` is right before `done`, and has the far side of the layer above from there on.
spec fn Marks.are_beside(self, grid: Grid, near: Neighbourhood, at: Int, done: Int) -> Bool {
  every i in 0..64 * near.here.word_count {
    bit(@beside, i)
      == (bit(near.here.empty, i)
        and bit(near.behind.empty, i)
        and (i >= done or has_behind(grid.shape, at + i)))
  }
}

spec fn Marks.are_corners(self, grid: Grid, near: Neighbourhood, at: Int) -> Bool {
  every i in 0..64 * near.here.word_count {
    if bit(@corner, i) {
      grid.is_pore(at + i - grid.shape.layer_size() - grid.shape.width)
    }
  }
}

// Each contact with the layer above is in a list, and the first contacts are among the firsts.
spec fn Marks.is_sorted(self, near: Neighbourhood, word: Int) -> Bool {
  require 0 <= word < window_words

  @first_above[word] | @other_above[word] == contact_starts(near.here, near.above, word)
    and @first_above[word] & ~@firsts[word] == 0
    and @first_behind[word] & ~(@firsts[word] & ~@first_above[word]) == 0
}

// The firsts come from a search of each run, and the contacts behind from a search for a bridge.
spec fn Marks.is_searched(self, near: Neighbourhood, word: Int) -> Bool {
  require 0 <= word < window_words

  with_behind = @first_behind[word] | @other_behind[word]
  is_search(near.here.empty[word], near.here.starts[word], @seen(near, word), @firsts[word])
    and with_behind == @stops_behind(near, word) & ~@bridged(near, word)
}

spec fn Marks.seen(self, near: Neighbourhood, word: Int) -> u64 {
  require 0 <= word < window_words

  stops = @first_above[word] | @other_above[word] | @first_behind[word] | @other_behind[word]
  searched(near.here.empty[word], near.here.starts[word], stops)
}

spec fn Marks.bridged(self, near: Neighbourhood, word: Int) -> u64 {
  require 0 <= word < window_words

  near.above.empty[word] & @corner[word]
}

spec fn Marks.beside_starts(self, near: Neighbourhood, word: Int) -> u64 {
  require 0 <= word < window_words

  @beside[word] & contact_starts(near.here, near.behind, word)
}

spec fn Marks.stops_behind(self, near: Neighbourhood, word: Int) -> u64 {
  require 0 <= word < window_words

  runs.first_stops(@beside[word], @beside_starts(near, word), @bridged(near, word))
}

// Whether the search for a bridge looks at this voxel.
spec fn Marks.is_seen_behind(self, near: Neighbourhood, i: Int) -> Bool {
  opaque
  0 <= i < window_size
    and has_bit(
      searched(@beside[i / 64], @beside_starts(near, i / 64), @bridged(near, i / 64)),
      i % 64,
    )
}

spec fn Marks.are_found(self, grid: Grid, near: Neighbourhood, at: Int, count: Int) -> Bool {
  @are_beside(grid, near, at, count)
    and @are_corners(grid, near, at)
    and every word in 0..near.here.word_count {
      @is_sorted(near, word) and @is_searched(near, word)
    }
}

spec fn Marks.parent(self, near: Neighbourhood, mark: Int) -> Int {
  if bit(@first_above, mark) { return near.above.run_at(mark) }
  if bit(@first_behind, mark) { near.behind.run_at(mark) } else { near.here.run_at(mark) }
}

spec fn Marks.is_above(self, i: Int) -> Bool { bit(@first_above, i) or bit(@other_above, i) }

spec fn Marks.is_behind(self, i: Int) -> Bool { bit(@first_behind, i) or bit(@other_behind, i) }

spec fn Marks.are_held_above(self, near: Neighbourhood, group: Group) -> Bool {
  holds_marks(group, near.here, near.above, @first_above)
    and holds_marks(group, near.here, near.above, @other_above)
}

spec fn Marks.are_held_behind(self, near: Neighbourhood, group: Group) -> Bool {
  holds_marks(group, near.here, near.behind, @first_behind)
    and holds_marks(group, near.here, near.behind, @other_behind)
}

// Each of the firsts is in the run that has its number, whose parent doesn't come after it.
spec fn Marks.are_numbered(self, near: Neighbourhood) -> Bool {
  end = 64 * near.here.word_count
  ones(@firsts, end) == near.here.run_count and every mark in 0..end {
    if bit(@firsts, mark) {
      @parent(near, mark) <= near.here.run_at(mark)
        and near.here.run_at(mark) == near.here.first_run + ones(@firsts, mark)
        and not (bit(@first_above, mark) and bit(@first_behind, mark))
    } else {
      not bit(@first_above, mark) and not bit(@first_behind, mark)
    }
  }
}

spec fn Marks.are_above(self, near: Neighbourhood, base: Int) -> Bool {
  every mark in 0..64 * near.here.word_count {
    if bit(@firsts, mark) { base <= @parent(near, mark) }
  }
}

proof fn starts_are_empty(grid: Grid, window: Window, first: Int, count: Int, word: Int) {
  require window.shows(grid, first, count), 0 <= word < window.word_count
  claim window.starts[word] & ~window.empty[word] == 0
}

proof fn single_bits_are_found() {
  claim every word: u64 {
    every k in 0..64 {
      (word & (lowest(k + 1) ^ (lowest(k + 1) >> 1)) != 0) == has_bit(word, k)
    }
  }
}

// What each of a window's marks says about the grid.
proof fn mark_is_a_contact(
  grid: Grid,
  near: Neighbourhood,
  marks: Marks,
  first: Int,
  at: Int,
  count: Int,
  i: Int,
) {
  spec width = grid.shape.width
  spec layer_size = grid.shape.layer_size()

  require near.shows(grid, first, at, count), marks.are_found(grid, near, at, count)
  require 0 <= i < 64 * near.here.word_count

  claim marks.is_above(i)
    == (i < count
      and at >= first + layer_size
      and contacts.starts_contact(grid, at + i, layer_size))
  claim bit(marks.beside, i)
    == (i < count
      and has_behind(grid.shape, at + i)
      and grid.is_pore(at + i)
      and grid.is_pore(at + i - width))
  claim if marks.is_behind(i) { bit(marks.beside, i) }
  claim if bit(marks.beside, i) {
    at >= first + width and near.behind.run_at(i) == run_of(grid, at + i - width)
  }

  claim if marks.is_above(i) { near.above.run_at(i) == run_of(grid, at + i - layer_size) }
  claim if i < count { near.here.run_at(i) == run_of(grid, at + i) }

  contacts.layer_has_rows(grid.shape, first)
  numbering.window_knows_runs(near.here, grid, at, count)
  prove marks.is_sorted(near, i / 64) and marks.is_searched(near, i / 64)
  prove marks.is_above(i) == has_bit(contact_starts(near.here, near.above, i / 64), i % 64)
  prove if marks.is_behind(i) { bit(marks.beside, i) } by { search_behind(near, marks, i) }
  if at >= first + width {
    numbering.window_knows_runs(near.behind, grid, at - width, count)
  }

  if at >= first + layer_size {
    numbering.window_knows_runs(near.above, grid, at - layer_size, count)
    contacts.contacts_are_marked(grid, near.here, near.above, at, count, layer_size)
  }
}

// The search for a bridge ends in a mark or at a bridge, or goes on to the next voxel.
proof fn search_behind(near: Neighbourhood, marks: Marks, i: Int) {
  require 0 <= i < window_size, marks.is_searched(near, i / 64)

  spec word = i / 64
  spec starts = marks.beside_starts(near, word)

  claim if marks.is_behind(i) or has_bit(starts, i % 64) { marks.is_seen_behind(near, i) }
  claim if marks.is_seen_behind(near, i) {
    bit(marks.beside, i)
      and (marks.is_behind(i)
        or (bit(near.above.empty, i) and bit(marks.corner, i))
        or (i % 64 < 63 and marks.is_seen_behind(near, i + 1) and not has_bit(starts, i % 64 + 1)))
  }

  spec seen = searched(marks.beside[word], starts, marks.bridged(near, word))
  spec stops = marks.stops_behind(near, word)
  runs.search_goes_on(marks.beside[word], starts, seen, stops, i % 64)
  prove marks.is_behind(i)
    == (has_bit(stops, i % 64) and not (bit(near.above.empty, i) and bit(marks.corner, i)))
}

proof fn start_behind_is_marked(
  grid: Grid,
  near: Neighbourhood,
  marks: Marks,
  first: Int,
  at: Int,
  count: Int,
  i: Int,
) {
  require near.shows(grid, first, at, count), marks.are_found(grid, near, at, count)
  require 0 <= i < 64 * near.here.word_count, bit(marks.beside, i)
  claim has_bit(marks.beside_starts(near, i / 64), i % 64)
    == contacts.starts_contact(grid, at + i, grid.shape.width)

  mark_is_a_contact(grid, near, marks, first, at, count, i)
  contacts.contacts_are_marked(grid, near.here, near.behind, at, count, grid.shape.width)
  prove has_bit(marks.beside_starts(near, i / 64), i % 64)
    == has_bit(contact_starts(near.here, near.behind, i / 64), i % 64)
}

// If the four voxels of a square are empty, three of its sides join the fourth.
proof fn bridge_is_held(grid: Grid, group: Group, first: Int, voxel: Int) {
  spec width = grid.shape.width
  spec layer_size = grid.shape.layer_size()

  require 0 <= first <= voxel - layer_size,
    starts_row(first, layer_size),
    has_behind(grid.shape, voxel)
  require grid.is_pore(voxel - layer_size), grid.is_pore(voxel - layer_size - width)
  require holds_above(grid, group, first + layer_size, voxel + 1)
  require holds_behind(grid, group, first, voxel - layer_size + 1)

  claim holds(grid, group, voxel, voxel - width)

  contacts.behind_is_alike(grid.shape, voxel)
  contacts.layer_has_rows(grid.shape, first)
}

// Any voxel that the search for a bridge looks at is held, once the rows before it are.
proof fn seen_is_held(
  grid: Grid,
  near: Neighbourhood,
  marks: Marks,
  group: Group,
  first: Int,
  at: Int,
  count: Int,
  row: Int,
  i: Int,
) {
  spec width = grid.shape.width

  require near.shows(grid, first, at, count), marks.are_found(grid, near, at, count)
  require 0 <= i < 64 * near.here.word_count, marks.is_seen_behind(near, i)
  require 0 <= row <= at + i < row + width, starts_row(row, width)
  require holds_above(grid, group, first + grid.shape.layer_size(), at + count)
  require holds_behind(grid, group, first, row), marks.are_held_behind(near, group)
  decreases window_size - i

  claim holds(grid, group, at + i, at + i - width)

  search_behind(near, marks, i)
  mark_is_a_contact(grid, near, marks, first, at, count, i)
  if marks.is_behind(i) {
    // The contact is marked right here. Otherwise it's held by way of a neighbour.
    prove group.has(near.here.run_at(i)) == group.has(near.behind.run_at(i))
  } else if bit(near.above.empty, i) and bit(marks.corner, i) {
    prove at >= first + grid.shape.layer_size()
    bridge_is_held(grid, group, first, at + i)
  } else {
    search_behind(near, marks, i + 1)
    mark_is_a_contact(grid, near, marks, first, at, count, i + 1)
    start_behind_is_marked(grid, near, marks, first, at, count, i + 1)
    seen_is_held(grid, near, marks, group, first, at, count, row, i + 1)
    prove run_of(grid, at + i + 1) == run_of(grid, at + i)
  }
}

proof fn marks_hold_behind(
  grid: Grid,
  near: Neighbourhood,
  marks: Marks,
  group: Group,
  first: Int,
  at: Int,
  count: Int,
  done: Int,
) {
  spec width = grid.shape.width

  require near.shows(grid, first, at, count), marks.are_found(grid, near, at, count)
  require holds_above(grid, group, first + grid.shape.layer_size(), at + count)
  require holds_behind(grid, group, first, at), marks.are_held_behind(near, group)
  require 0 <= done <= count
  decreases done

  claim holds_behind(grid, group, first, at + done)

  if done > 0 {
    spec i = done - 1
    spec voxel = at + i
    marks_hold_behind(grid, near, marks, group, first, at, count, i)
    mark_is_a_contact(grid, near, marks, first, at, count, i)
    prove if bit(marks.beside, i) { holds(grid, group, voxel, voxel - width) } by {
      if contacts.starts_contact(grid, voxel, width) {
        start_behind_is_marked(grid, near, marks, first, at, count, i)
        search_behind(near, marks, i)
        seen_is_held(grid, near, marks, group, first, at, count, voxel - voxel % width, i)
      } else {
        contacts.behind_is_alike(grid.shape, voxel)
        prove holds(grid, group, voxel - 1, voxel - 1 - width)
      }
    }
  }
}

proof fn marks_hold_above(
  grid: Grid,
  near: Neighbourhood,
  marks: Marks,
  group: Group,
  first: Int,
  at: Int,
  count: Int,
) {
  spec layer_size = grid.shape.layer_size()

  require near.shows(grid, first, at, count), marks.are_found(grid, near, at, count)
  require holds_above(grid, group, first + layer_size, at), marks.are_held_above(near, group)

  claim holds_above(grid, group, first + layer_size, at + count)

  if at >= first + layer_size {
    prove every voxel in at..at + count {
      if contacts.starts_contact(grid, voxel, layer_size) {
        holds(grid, group, voxel, voxel - layer_size)
      }
    } by {
      mark_is_a_contact(grid, near, marks, first, at, count, voxel - at)
    }

    contacts.starts_are_enough(grid, group, first + layer_size, at, at + count)
  }
}

proof fn sealed_holds_marks(
  grid: Grid,
  near: Neighbourhood,
  marks: Marks,
  group: Group,
  first: Int,
  at: Int,
  count: Int,
) {
  require near.shows(grid, first, at, count), marks.are_found(grid, near, at, count)
  require is_sealed(grid, group, first, at + count)
  claim marks.are_held_above(near, group) and marks.are_held_behind(near, group)

  prove every i in 0..64 * near.here.word_count {
    if marks.is_above(i) {
      group.has(near.here.run_at(i)) == group.has(near.above.run_at(i))
    }
  } by {
    mark_is_a_contact(grid, near, marks, first, at, count, i)
  }

  prove every i in 0..64 * near.here.word_count {
    if marks.is_behind(i) {
      group.has(near.here.run_at(i)) == group.has(near.behind.run_at(i))
    }
  } by {
    mark_is_a_contact(grid, near, marks, first, at, count, i)
  }
}

// The marks stand for all of a window's contacts, and for nothing else.
proof fn marks_are_enough(
  grid: Grid,
  near: Neighbourhood,
  marks: Marks,
  first: Int,
  at: Int,
  count: Int,
) {
  require near.shows(grid, first, at, count), marks.are_found(grid, near, at, count)
  claim every group: Group {
    is_sealed(grid, group, first, at + count)
      == (is_sealed(grid, group, first, at)
        and marks.are_held_above(near, group)
        and marks.are_held_behind(near, group))
  } by {
    if is_sealed(grid, group, first, at + count) {
      sealed_holds_marks(grid, near, marks, group, first, at, count)
    } else if is_sealed(grid, group, first, at)
        and marks.are_held_above(near, group)
        and marks.are_held_behind(near, group) {
      marks_hold_above(grid, near, marks, group, first, at, count)
      marks_hold_behind(grid, near, marks, group, first, at, count, count)
    }
  }
}

// The first `word_count` words have a first for each start.
proof fn firsts_match_starts(near: Neighbourhood, marks: Marks, word_count: Int) {
  require 0 <= word_count <= window_words
  require every word in 0..word_count { marks.is_searched(near, word) }
  decreases word_count
  claim every word in 0..=word_count {
    ones(marks.firsts, 64 * word) == ones(near.here.starts, 64 * word)
  }

  if word_count > 0 {
    spec word = word_count - 1
    firsts_match_starts(near, marks, word)
    bits.ones_in_word(marks.firsts, word, 64)
    bits.ones_in_word(near.here.starts, word, 64)
    runs.marks_follow_starts(
      near.here.empty[word],
      near.here.starts[word],
      marks.seen(near, word),
      marks.firsts[word],
      64,
    )
  }
}

proof fn first_is_numbered(near: Neighbourhood, marks: Marks, mark: Int) {
  spec word = mark / 64

  require 0 <= mark < window_size, bit(marks.firsts, mark), marks.is_searched(near, word)
  require near.here.before[word] == ones(marks.firsts, 64 * word)

  claim near.here.run_at(mark) == near.here.first_run + ones(marks.firsts, mark)

  spec (empty, starts) = (near.here.empty[word], near.here.starts[word])
  bits.ones_in_word(marks.firsts, word, mark % 64)
  bits.one_more_bit(starts, mark % 64)
  runs.search_goes_on(empty, starts, marks.seen(near, word), marks.firsts[word], mark % 64)
  runs.marks_follow_starts(empty, starts, marks.seen(near, word), marks.firsts[word], mark % 64)
}

proof fn firsts_are_counted(
  grid: Grid,
  near: Neighbourhood,
  marks: Marks,
  first: Int,
  at: Int,
  count: Int,
) {
  require near.shows(grid, first, at, count), marks.are_found(grid, near, at, count)
  claim tallies.are_counted(marks.firsts, near.here.before, near.here.word_count)
  claim marks.are_numbered(near)

  spec end = 64 * near.here.word_count
  firsts_match_starts(near, marks, near.here.word_count)
  prove every mark in 0..end {
    if bit(marks.first_above, mark) or bit(marks.first_behind, mark) {
      bit(marks.firsts, mark) and bit(marks.first_above, mark) != bit(marks.first_behind, mark)
    }
  } by {
    prove marks.is_sorted(near, mark / 64)
  }

  prove every mark in 0..end { marks.parent(near, mark) <= near.here.run_at(mark) } by {
    mark_is_a_contact(grid, near, marks, first, at, count, mark)
    numbering.started_grows(grid, at + mark + 1 - grid.shape.width, at + mark + 1)
    numbering.started_grows(grid, at + mark + 1 - grid.shape.layer_size(), at + mark + 1)
  }

  prove every mark in 0..end {
    if bit(marks.firsts, mark) {
      near.here.run_at(mark) == near.here.first_run + ones(marks.firsts, mark)
    }
  } by {
    first_is_numbered(near, marks, mark)
  }
}

// Giving each new run its listed parent joins it to its first contact.
proof fn firsts_are_planted(
  near: Neighbourhood,
  marks: Marks,
  parents: Numbers,
  earlier: [u32],
  cells: [u32],
  base: Int,
) {
  spec end = 64 * near.here.word_count
  spec from = earlier.size

  require marks.are_numbered(near), marks.are_above(near, base), is_unmeasured(earlier, base)
  require near.here.first_run == base + from, cells.size == from + near.here.run_count
  require cells[..from] == earlier
  require every mark in 0..end {
    if bit(marks.firsts, mark) {
      near.listed_run(parents[ones(marks.firsts, mark)]) == marks.parent(near, mark)
    }
  }

  require every i in from..cells.size { cells[i] == near.listed_run(parents[i - from]) }

  claim is_unmeasured(cells, base)
  claim every group: Group {
    is_whole(cells, base, group)
      == (is_whole(earlier, base, group)
        and holds_marks(group, near.here, near.above, marks.first_above)
        and holds_marks(group, near.here, near.behind, marks.first_behind))
  } by {
    if is_whole(cells, base, group) {
      prove every mark in 0..end {
        if bit(marks.firsts, mark) {
          group.has(near.here.run_at(mark)) == group.has(marks.parent(near, mark))
        }
      } by {
        bits.ones_grow(marks.firsts, mark + 1, end)
      }
    }
  }

  prove every i in from..cells.size {
    cells[i] == marks.parent(near, bits.place(marks.firsts, i - from, end))
      and base + i == near.here.run_at(bits.place(marks.firsts, i - from, end))
  }
}

// Every mark is between runs that the slab has reached, and there's room to list them all.
proof fn marks_are_within(
  grid: Grid,
  near: Neighbourhood,
  marks: Marks,
  first: Int,
  at: Int,
  count: Int,
) {
  spec low = started(grid, first)
  spec high = started(grid, at + count)
  spec end = 64 * near.here.word_count

  require near.shows(grid, first, at, count),
    marks.are_found(grid, near, at, count),
    marks.are_numbered(near)

  claim contacts.are_within(near.here, near.above, marks.other_above, low, high)
  claim contacts.are_within(near.here, near.behind, marks.other_behind, low, high)
  claim marks.are_above(near, low)
  claim ones(marks.other_above, end) <= count and ones(marks.other_behind, end) <= count

  numbering.runs_are_between(grid, first, at + count)
  numbering.started_grows(grid, first, at)
  prove every i in 0..end {
    if marks.is_above(i) {
      i < count and low <= near.here.run_at(i) < high and low <= near.above.run_at(i) < high
    }
  } by {
    mark_is_a_contact(grid, near, marks, first, at, count, i)
  }

  prove every i in 0..end {
    if marks.is_behind(i) {
      i < count and low <= near.here.run_at(i) < high and low <= near.behind.run_at(i) < high
    }
  } by {
    mark_is_a_contact(grid, near, marks, first, at, count, i)
  }

  bits.ones_stop(marks.other_above, count, end)
}

proof fn parents_are_within(near: Neighbourhood, marks: Marks, parents: Numbers, base: Int) {
  spec end = 64 * near.here.word_count

  require marks.are_numbered(near), marks.are_above(near, base)
  require every mark in 0..end {
    if bit(marks.firsts, mark) {
      near.listed_run(parents[ones(marks.firsts, mark)]) == marks.parent(near, mark)
    }
  }

  claim every i in 0..near.here.run_count {
    base <= near.listed_run(parents[i]) <= near.here.first_run + i
  } by {
    prove near.listed_run(parents[i]) == marks.parent(near, bits.place(marks.firsts, i, end))
  }
}
