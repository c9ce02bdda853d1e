part of contacts

spec fn tallied_of(here: Window, other: Window, marks: Words) -> Tallied {
  n = here.word_count
  Tallied {
    marks: marks[..n],
    first: here.starts[..n],
    first_bases: here.before[..n],
    second: other.starts[..n],
    second_bases: other.before[..n],
  }
}

proof fn pairs_are_marks(listed: Contacts, here: Window, other: Window, marks: Words) {
  spec tallied = tallied_of(here, other, marks)
  spec end = 64 * here.word_count

  require listed.here_first_run == here.first_run, listed.other_first_run == other.first_run
  require listed.count <= listed.pairs.size
  require every mark in 0..end {
    if bit(tallied.marks, mark) {
      tallies.is_among(tallied.at_mark(mark), listed.pairs, listed.count)
    }
  }

  require every i in 0..listed.count { tallied.has(listed.pairs[i]) }

  claim every group: Group {
    listed.are_held(group, listed.count) == holds_marks(group, here, other, marks)
  }

  claim every low: u32 {
    every high: u32 {
      if are_within(here, other, marks, low, high) { listed.are_within(low, high) }
    }
  }

  prove every mark in 0..end {
    bit(tallied.marks, mark) == bit(marks, mark)
      and here.first_run - 1 + tallied.at_mark(mark) % 65_536 == here.run_at(mark)
      and other.first_run - 1 + tallied.at_mark(mark) / 65_536 == other.run_at(mark)
  }
}

// Whether a contact with the voxel that's `gap` before this one begins here.
internal spec fn starts_contact(grid: Grid, voxel: Int, gap: Int) -> Bool {
  grid.is_pore(voxel)
    and grid.is_pore(voxel - gap)
    and (starts_run(grid, voxel) or starts_run(grid, voxel - gap))
}

// Anywhere else, a contact is between the same two runs as at the voxel before.
internal proof fn contact_goes_on(grid: Grid, group: Group, voxel: Int, gap: Int) {
  claim if not starts_contact(grid, voxel, gap) {
    holds(grid, group, voxel, voxel - gap)
      or not (starts_row(voxel, grid.shape.width) or holds(grid, group, voxel - 1, voxel - 1 - gap))
  }
}

internal proof fn contacts_are_marked(
  grid: Grid,
  here: Window,
  other: Window,
  first: Int,
  count: Int,
  gap: Int,
) {
  require here.shows(grid, first, count), other.shows(grid, first - gap, count)
  claim every at in 0..64 * here.word_count {
    has_bit(contact_starts(here, other, at / 64), at % 64)
      == (at < count and starts_contact(grid, first + at, gap))
  } by {
    prove has_bit(contact_starts(here, other, at / 64), at % 64)
      == (bit(here.empty, at)
        and bit(other.empty, at)
        and (bit(here.starts, at) or bit(other.starts, at)))
  }
}

// A group that holds the first voxel of each contact holds the rest.
internal proof fn starts_are_enough(grid: Grid, group: Group, row: Int, from: Int, to: Int) {
  spec gap = grid.shape.layer_size()

  require starts_row(row, grid.shape.width), row <= from, holds_above(grid, group, row, from)
  require every voxel in from..to {
    if starts_contact(grid, voxel, gap) { holds(grid, group, voxel, voxel - gap) }
  }

  decreases to - from

  claim holds_above(grid, group, row, to)

  if from < to {
    starts_are_enough(grid, group, row, from, to - 1)
    contact_goes_on(grid, group, to - 1, gap)
  }
}

// The marks of a window's contacts with the layer above it stand for all of its voxels.
internal proof fn marks_hold_window(
  grid: Grid,
  here: Window,
  above: Window,
  marks: Words,
  row: Int,
  first: Int,
  count: Int,
) {
  spec gap = grid.shape.layer_size()

  require starts_row(row, grid.shape.width), row <= first
  require here.shows(grid, first, count), here.first_run == started(grid, first)
  require above.shows(grid, first - gap, count), above.first_run == started(grid, first - gap)
  require every word in 0..here.word_count { marks[word] == contact_starts(here, above, word) }

  claim every group: Group {
    holds_above(grid, group, row, first + count)
      == (holds_above(grid, group, row, first) and holds_marks(group, here, above, marks))
  } by {
    contacts_are_marked(grid, here, above, first, count, gap)
    numbering.window_knows_runs(here, grid, first, count)
    numbering.window_knows_runs(above, grid, first - gap, count)
    prove every at in 0..64 * here.word_count {
      bit(marks, at) == (at < count and starts_contact(grid, first + at, gap))
    }

    if holds_above(grid, group, row, first) and holds_marks(group, here, above, marks) {
      starts_are_enough(grid, group, row, first, first + count)
    }
  }
}

// A layer is whole rows, and only the first has nothing behind it.
internal proof fn layer_has_rows(shape: Shape, first: Int) {
  require first >= 0, starts_row(first, shape.layer_size())
  claim starts_row(first, shape.width) and starts_row(first + shape.layer_size(), shape.width)
  claim starts_row(first + shape.width, shape.width) and shape.width <= shape.layer_size()
  claim every voxel in first..first + shape.layer_size() {
    has_behind(shape, voxel) == (voxel >= first + shape.width)
  } by {
    division_is_unique(voxel, shape.layer_size(), first / shape.layer_size(), voxel - first)
  }
}

internal proof fn layer_starts_before(shape: Shape, voxel: Int) {
  require voxel >= 0

  spec first = voxel - voxel % shape.layer_size()

  claim 0 <= first <= voxel < first + shape.layer_size() and starts_row(first, shape.layer_size())
}

// What's behind a voxel is as it is for the one before it in its row, and the one above it.
internal proof fn behind_is_alike(shape: Shape, voxel: Int) {
  require voxel >= 0

  spec layer_size = shape.layer_size()

  claim if not starts_row(voxel, shape.width) {
    has_behind(shape, voxel - 1) == has_behind(shape, voxel)
  }

  claim if voxel >= layer_size {
    has_behind(shape, voxel - layer_size) == has_behind(shape, voxel)
  }

  spec first = voxel - voxel % layer_size
  layer_starts_before(shape, voxel)
  layer_has_rows(shape, first)
}

internal proof fn one_more_is_held(listed: Contacts, count: Int) {
  require 0 <= count < listed.count <= listed.pairs.size
  claim every group: Group {
    listed.are_held(group, count + 1)
      == (listed.are_held(group, count) and listed.is_held(group, listed.pairs[count]))
  }
}

// Slabs of whole layers begin at a layer, and each has at least one.
pub proof fn slabs_are_layers(shape: Shape, slab_size: Int, number: Int) {
  spec layer_size = shape.layer_size()

  require slab_size > 0, starts_row(slab_size, layer_size), number >= 0

  claim 0 <= number * slab_size and starts_row(number * slab_size, layer_size)
  claim layer_size <= slab_size
  claim (number < shape.voxel_count().ceil_div(slab_size))
    == (number * slab_size < shape.voxel_count())
  claim if number * slab_size < shape.voxel_count() {
    number * slab_size + layer_size <= shape.voxel_count()
  }
}

// A window has at most a contact for each voxel, between runs of the rows from `row` to `end`.
internal proof fn marks_are_few(
  grid: Grid,
  here: Window,
  above: Window,
  marks: Words,
  row: Int,
  first: Int,
  count: Int,
  end: Int,
) {
  spec gap = grid.shape.layer_size()

  require starts_row(row, grid.shape.width), row <= first - gap, first + count <= end
  require here.is_at(grid, first, count), above.is_at(grid, first - gap, count)
  require every word in 0..here.word_count { marks[word] == contact_starts(here, above, word) }

  claim ones(marks, 64 * here.word_count) <= count
  claim are_within(here, above, marks, started(grid, row), started(grid, end))

  contacts_are_marked(grid, here, above, first, count, gap)
  numbering.window_knows_runs(here, grid, first, count)
  numbering.window_knows_runs(above, grid, first - gap, count)
  numbering.runs_are_between(grid, row, end)
  prove every at in 0..64 * here.word_count {
    bit(marks, at) == (at < count and starts_contact(grid, first + at, gap))
  }

  bits.ones_stop(marks, count, 64 * here.word_count)
}

internal proof fn layer_is_above(shape: Shape, first: Int) {
  require first >= shape.layer_size(), starts_row(first, shape.layer_size())
  claim starts_row(first - shape.layer_size(), shape.width)
}

// A run's number is at most that of its first voxel, so a group's voxels come after its first run.
internal proof fn volume_has_room(grid: Grid, from: Int, to: Int) {
  require to <= grid.shape.voxel_count()
  claim every group: Group {
    group.has_room(volume(grid, group, to) - volume(grid, group, from))
  } by {
    prove every first: u32 {
      if group.is_from(first) {
        first + volume(grid, group, to) - volume(grid, group, from) <= u32.max_value()
      }
    } by {
      volume_comes_after(grid, group, first, to)
    }
  }
}

proof fn volume_comes_after(grid: Grid, group: Group, first: Int, end: Int) {
  require group.is_from(first)
  decreases end
  claim volume(grid, group, end) <= max(end - first, 0)

  if end > 0 { volume_comes_after(grid, group, first, end - 1) }
}
