part of sizing

// The first `done` cells are roots or point at one, and the others haven't been measured.
spec fn is_flat(cells: [u32], base: Int, done: Int) -> Bool {
  are_unmeasured(cells, base, done) and every i in 0..min(done, cells.size) {
    cells[i] >= base + i or (base <= cells[i] and cells[cells[i] - base] >= cells[i])
  }
}

spec fn are_unmeasured(cells: [u32], base: Int, from: Int) -> Bool {
  every i in max(from, 0)..cells.size { base <= cells[i] <= base + i }
}

spec fn is_flattened(cells: [u32], start: [u32], base: Int, from: Int, done: Int) -> Bool {
  are_same_trees(cells, start, base)
    and is_flat(cells, base, done)
    and are_unmeasured(cells, base, from)
    and every i in 0..min(from, cells.size) { cells[i] == start[i] }
}

// Only roots have changed, and only before `done`.
spec fn is_grown(cells: [u32], flat: [u32], base: Int, done: Int) -> Bool {
  cells.size == flat.size
    and every i, cell in cells { cell == flat[i] or (i < done and base + i <= flat[i] < cell) }
}

spec fn is_reached(window: Window, reached: Numbers) -> Bool {
  end = 64 * window.word_count
  0 <= window.run_count <= end
    and reached[window.run_count] == ones(window.empty, end) + 1
    and every mark in 0..end {
      if bit(window.starts, mark) {
        reached[ones(window.starts, mark)] == ones(window.empty, mark + 1)
      }
    }
}

spec fn length_of(reached: [u16], i: Int) -> Int {
  if 0 <= i < reached.size - 1 { reached[i + 1] - reached[i] } else { 0 }
}

// How many of a window's voxels the group has, before the start of the window's run number `count`.
spec fn covered(reached: [u16], first_run: Int, group: Group, count: Int) -> Int {
  if count <= 0 {
    return group.share(first_run - 1, (reached.first() else 1) - 1)
  }

  covered(reached, first_run, group, count - 1)
    + group.share(first_run + count - 1, length_of(reached, count - 1))
}

// What one of a window's runs adds to its root's cell.
spec fn added(flat: [u32], base: Int, from: Int, reached: [u16], i: Int) -> Int {
  length_of(reached, i) - Int(0 <= from + i < flat.size and flat[from + i] == base + from + i)
}

// What the first few add to the group's roots.
spec fn credit(flat: [u32], base: Int, from: Int, reached: [u16], group: Group, count: Int) -> Int {
  if count <= 0 { return 0 }

  credit(flat, base, from, reached, group, count - 1)
    + group.share(base + from + count - 1, added(flat, base, from, reached, count - 1))
}

spec fn is_credited(
  cells: [u32],
  flat: [u32],
  base: Int,
  from: Int,
  reached: [u16],
  count: Int,
) -> Bool {
  every group: Group {
    if is_whole(flat, base, group) {
      weight(cells, base, group)
        == weight(flat, base, group) + credit(flat, base, from, reached, group, count)
    }
  }
}

// What the first few of the listed lengths will add to the group's roots.
spec fn pending(roots: [u32], lengths: [u32], base: Int, group: Group, count: Int) -> Int {
  claim result >= 0

  if count <= 0 or count > min(roots.size, lengths.size) { return 0 }

  pending(roots, lengths, base, group, count - 1)
    + group.share(base + roots[count - 1], lengths[count - 1])
}

// The first `done` of a window's runs have been added to their roots, or else listed.
spec fn are_listed(
  cells: [u32],
  flat: [u32],
  base: Int,
  from: Int,
  reached: [u16],
  done: Int,
  roots: [u32],
  lengths: [u32],
  count: Int,
) -> Bool {
  0 <= count <= min(roots.size, lengths.size)
    and is_grown(cells, flat, base, from + done)
    and (every i in 0..count {
      roots[i] < min(from + done, flat.size) and flat[roots[i]] >= base + roots[i]
    })
    and every group: Group {
      if is_whole(flat, base, group) {
        weight(cells, base, group) + pending(roots, lengths, base, group, count)
          == weight(flat, base, group) + credit(flat, base, from, reached, group, done)
      }
    }
}

spec fn are_added(
  cells: [u32],
  start: [u32],
  base: Int,
  roots: [u32],
  lengths: [u32],
  count: Int,
) -> Bool {
  cells.size == start.size
    and (every i, cell in cells {
      cell == start[i] or (cell > start[i] and roots.has(u32.wrap(i)) and i <= u32.max_value())
    })
    and every group: Group {
      weight(cells, base, group)
        == weight(start, base, group) + pending(roots, lengths, base, group, count)
    }
}

spec fn is_window_added(cells: [u32], start: [u32], base: Int, from: Int, reached: [u16]) -> Bool {
  require 0 <= from <= start.size

  cells.size == start.size and is_flat(cells, base, cells.size) and every group: Group {
    is_whole(cells, base, group) == is_whole(start, base, group)
      and if is_whole(start, base, group) {
        weight(cells, base, group)
          == weight(start[..from], base, group)
            + covered(reached, base + from, group, cells.size - from)
      }
  }
}

spec fn is_measured_up_to(grid: Grid, cells: [u32], linked: [u32], first: Int, at: Int) -> Bool {
  base = started(grid, first)
  done = started(grid, at) - base
  cells.size == linked.size
    and 0 <= done <= cells.size
    and is_flat(cells, base, done)
    and every group: Group {
      is_whole(cells, base, group) == is_whole(linked, base, group)
        and if is_whole(cells[..done], base, group) {
          weight(cells[..done], base, group) == volume(grid, group, at) - volume(grid, group, first)
        }
    }
}

proof fn vector_is_one_tree(
  flat: [u32],
  base: Int,
  from: Int,
  reached: [u16],
  i: Int,
  count: Int,
  root: Int,
) {
  require 0 <= from, 0 <= i, 0 <= count, i + count < reached.size, from + i + count <= flat.size
  require root < base + from + i, every k in 0..count { flat[from + i + k] == root }
  decreases count
  claim every group: Group {
    if is_whole(flat, base, group) {
      credit(flat, base, from, reached, group, i + count)
        == credit(flat, base, from, reached, group, i)
          + group.share(root, reached[i + count] - reached[i])
    }
  }

  if count > 0 {
    vector_is_one_tree(flat, base, from, reached, i, count - 1, root)
  }
}

proof fn same_are_pending(
  roots: [u32],
  lengths: [u32],
  new_roots: [u32],
  new_lengths: [u32],
  base: Int,
  count: Int,
) {
  require count <= min(min(roots.size, lengths.size), min(new_roots.size, new_lengths.size))
  require every i in 0..count { roots[i] == new_roots[i] and lengths[i] == new_lengths[i] }
  decreases count
  claim every group: Group {
    pending(roots, lengths, base, group, count)
      == pending(new_roots, new_lengths, base, group, count)
  }

  if count > 0 {
    same_are_pending(roots, lengths, new_roots, new_lengths, base, count - 1)
  }
}

proof fn vector_is_pending(
  flat: [u32],
  base: Int,
  from: Int,
  reached: [u16],
  i: Int,
  count: Int,
  roots: [u32],
  lengths: [u32],
  listed: Int,
) {
  require 0 <= from,
    0 <= i,
    0 <= count,
    from + i + count <= flat.size,
    are_unmeasured(flat, base, from)
  require 0 <= listed, listed + count <= min(roots.size, lengths.size)
  require every k in 0..count {
    roots[listed + k] == flat[from + i + k] - base
      and lengths[listed + k] == added(flat, base, from, reached, i + k)
  }

  decreases count
  claim every group: Group {
    if is_whole(flat, base, group) {
      pending(roots, lengths, base, group, listed + count)
          - pending(roots, lengths, base, group, listed)
        == credit(flat, base, from, reached, group, i + count)
          - credit(flat, base, from, reached, group, i)
    }
  }

  if count > 0 {
    vector_is_pending(flat, base, from, reached, i, count - 1, roots, lengths, listed)
  }
}

proof fn vectors_are_added(
  flat: [u32],
  listed: [u32],
  cells: [u32],
  base: Int,
  from: Int,
  reached: [u16],
  whole: Int,
  roots: [u32],
  lengths: [u32],
  count: Int,
) {
  require 0 <= whole < reached.size
  require are_listed(listed, flat, base, from, reached[..whole + 1], whole, roots, lengths, count)
  require are_added(cells, listed, base, roots[..count], lengths[..count], count)
  claim is_grown(cells, flat, base, from + whole)
  claim is_credited(cells, flat, base, from, reached, whole)
}

// A new root's cell already stood for the voxel that `credit` leaves out.
proof fn credit_covers(
  flat: [u32],
  base: Int,
  from: Int,
  reached: [u16],
  group: Group,
  count: Int,
) {
  require 0 <= from, 0 <= count, from + count <= flat.size, are_unmeasured(flat, base, from)
  decreases count
  claim weight(flat[..from + count], base, group) + credit(flat, base, from, reached, group, count)
    == weight(flat[..from], base, group)
      + covered(reached, base + from, group, count)
      - covered(reached, base + from, group, 0)

  if count > 0 { credit_covers(flat, base, from, reached, group, count - 1) }
}

proof fn window_is_added(
  start: [u32],
  flat: [u32],
  credited: [u32],
  cells: [u32],
  base: Int,
  from: Int,
  reached: Numbers,
) {
  require 0 <= from <= start.size, is_flattened(flat, start, base, from, flat.size)
  require is_credited(credited, flat, base, from, reached, flat.size - from),
    is_grown(cells, flat, base, flat.size)
  require every group: Group {
    if is_whole(flat, base, group) {
      weight(cells, base, group)
        == weight(credited, base, group) + group.share(base + from - 1, reached[0] - 1)
    }
  }

  claim is_window_added(cells, start, base, from, reached)

  prove every group: Group {
    if is_whole(flat, base, group) {
      weight(cells, base, group)
        == weight(start[..from], base, group)
          + covered(reached, base + from, group, cells.size - from)
    }
  } by {
    credit_covers(flat, base, from, reached, group, flat.size - from)
  }
}

proof fn volume_so_far(
  grid: Grid,
  window: Window,
  reached: Numbers,
  group: Group,
  at: Int,
  count: Int,
  done: Int,
) {
  spec runs = ones(window.starts, done)

  require window.is_at(grid, at, count),
    is_reached(window, reached),
    0 <= done <= 64 * window.word_count
  decreases done

  claim volume(grid, group, at + min(done, count)) - volume(grid, group, at)
    == covered(reached, window.first_run, group, runs)
      - group.share(window.first_run + runs - 1, reached[runs] - 1 - ones(window.empty, done))

  if done > 0 {
    volume_so_far(grid, window, reached, group, at, count, done - 1)
    prove bit(window.empty, done - 1) == (done <= count and grid.is_pore(at + done - 1))
  }
}

proof fn reached_is_volume(grid: Grid, window: Window, reached: Numbers, at: Int, count: Int) {
  require window.is_at(grid, at, count), is_reached(window, reached)
  claim reached[0] >= 1 and window.run_count == started(grid, at + count) - started(grid, at)
  claim every group: Group {
    covered(reached, window.first_run, group, window.run_count)
      == volume(grid, group, at + count) - volume(grid, group, at)
  } by {
    volume_so_far(grid, window, reached, group, at, count, 64 * window.word_count)
  }

  spec first_start = bits.place(window.starts, 0, 64 * window.word_count)
  prove if window.run_count > 0 {
    bit(window.empty, first_start) and reached[0] == ones(window.empty, first_start + 1)
  }
}

proof fn window_is_measured(
  grid: Grid,
  linked: [u32],
  earlier: [u32],
  cells: [u32],
  reached: Numbers,
  first: Int,
  at: Int,
  count: Int,
) {
  spec base = started(grid, first)
  spec from = started(grid, at) - base
  spec to = started(grid, at + count) - base

  require is_measured_up_to(grid, earlier, linked, first, at),
    from <= to <= earlier.size,
    cells.size == earlier.size
  require is_window_added(cells[..to], earlier[..to], base, from, reached),
    cells[to..] == earlier[to..]
  require every group: Group {
    covered(reached, base + from, group, to - from)
      == volume(grid, group, at + count) - volume(grid, group, at)
  }

  claim is_measured_up_to(grid, cells, linked, first, at + count)

  forest.forest_splits(cells, base, to)
}

// Each run has at least one voxel.
spec fn is_rising(reached: [u16], count: Int) -> Bool {
  0 <= count < reached.size and reached[0] >= 1 and every later in 0..=count {
    every i in 0..later { reached[i] < reached[later] }
  }
}

// The sizes will still fit once the window's voxels have been added.
spec fn has_room(cells: [u32], base: Int, from: Int, reached: [u16]) -> Bool {
  require 0 <= from <= cells.size

  every group: Group {
    if is_whole(cells, base, group) {
      group.has_room(
        weight(cells[..from], base, group) + covered(reached, base + from, group, cells.size - from)
      )
    }
  }
}

spec fn is_credit_light(
  flat: [u32],
  base: Int,
  from: Int,
  reached: [u16],
  group: Group,
  count: Int,
) -> Bool {
  group.has_room(weight(flat, base, group) + credit(flat, base, from, reached, group, count))
}

spec fn are_credits_light(flat: [u32], base: Int, from: Int, reached: [u16], count: Int) -> Bool {
  every group: Group {
    if is_whole(flat, base, group) {
      every i in 0..=count { is_credit_light(flat, base, from, reached, group, i) }
    }
  }
}

spec fn is_pending_light(cells: [u32], base: Int, roots: [u32], lengths: [u32]) -> Bool {
  every group: Group {
    if is_whole(cells, base, group) {
      group.has_room(weight(cells, base, group) + pending(roots, lengths, base, group, roots.size))
    }
  }
}

proof fn growth_keeps_trees(cells: [u32], flat: [u32], base: Int, done: Int) {
  require is_grown(cells, flat, base, done)
  claim every group: Group { is_whole(cells, base, group) == is_whole(flat, base, group) }
}

proof fn credit_has_room(start: [u32], flat: [u32], base: Int, from: Int, reached: Numbers) {
  spec count = flat.size - from

  require 0 <= from <= start.size, is_flattened(flat, start, base, from, flat.size)
  require is_rising(reached, count), has_room(start, base, from, reached)

  claim are_credits_light(flat, base, from, reached, count)
  claim every group: Group {
    if is_whole(flat, base, group) {
      group.has_room(
        weight(flat, base, group)
          + credit(flat, base, from, reached, group, count)
          + group.share(base + from - 1, reached[0] - 1)
      )
    }
  }

  prove every group: Group {
    if is_whole(flat, base, group) {
      group.has_room(
        weight(flat, base, group)
          + credit(flat, base, from, reached, group, count)
          + group.share(base + from - 1, reached[0] - 1)
      )
    }
  } by {
    credit_covers(flat, base, from, reached, group, count)
  }
}

proof fn next_length_has_room(
  cells: [u32],
  start: [u32],
  base: Int,
  roots: [u32],
  lengths: [u32],
  i: Int,
) {
  require roots.size == lengths.size,
    0 <= i < roots.size,
    is_pending_light(start, base, roots, lengths)
  require every root in roots { root < start.size and start[root] >= base + root }
  require are_added(cells, start, base, roots, lengths, i)
  claim every group: Group {
    if is_whole(cells, base, group) {
      group.has_room(weight(cells, base, group) + group.share(base + roots[i], lengths[i]))
    }
  }
}

proof fn reached_rises(
  grid: Grid,
  window: Window,
  reached: Numbers,
  at: Int,
  count: Int,
  i: Int,
  later: Int,
) {
  spec end = 64 * window.word_count

  require window.is_at(grid, at, count),
    is_reached(window, reached),
    0 <= i < later <= window.run_count

  claim reached[i] < reached[later]

  spec (from, to) = (bits.place(window.starts, i, end), bits.place(window.starts, later, end))

  bits.ones_grow(window.empty, from + 1, to)
}

// A slab's first window doesn't begin inside a run.
proof fn run_is_inside(
  grid: Grid,
  window: Window,
  reached: Numbers,
  first: Int,
  at: Int,
  count: Int,
) {
  require window.is_at(grid, at, count), is_reached(window, reached), first <= at
  require starts_row(first, grid.shape.width), reached[0] > 1
  claim window.first_run > started(grid, first)

  spec start = bits.place(window.starts, 0, 64 * window.word_count)

  spec pore = bits.place(window.empty, 0, start)
  bits.ones_grow(window.starts, pore + 1, start)
  numbering.row_starts_its_runs(grid, first, at + pore)
}

proof fn window_has_room(
  grid: Grid,
  window: Window,
  linked: [u32],
  cells: [u32],
  reached: Numbers,
  first: Int,
  at: Int,
  count: Int,
  end: Int,
) {
  spec base = started(grid, first)
  spec from = started(grid, at) - base
  spec to = started(grid, at + count) - base

  require window.is_at(grid, at, count),
    is_reached(window, reached),
    starts_row(first, grid.shape.width)
  require first <= at, at + count <= end, cells.size == started(grid, end) - base
  require is_measured_up_to(grid, cells, linked, first, at)

  claim from <= to <= cells.size and has_room(cells[..to], base, from, reached)
  claim is_rising(reached, to - from) and (reached[0] == 1 or from > 0)

  reached_is_volume(grid, window, reached, at, count)
  contacts.volume_has_room(grid, first, at + count)
  prove every later in 0..=window.run_count {
    every i in 0..later { reached[i] < reached[later] }
  } by {
    reached_rises(grid, window, reached, at, count, i, later)
  }

  if reached[0] > 1 { run_is_inside(grid, window, reached, first, at, count) }
}
