part of naming

spec fn is_root(own: [u32], first_run: Int, i: Int) -> Bool {
  0 <= i < own.size and own[i] >= first_run + i
}

// How many of the first few cells are roots.
spec fn root_rank(own: [u32], first_run: Int, end: Int) -> Int {
  claim 0 <= result <= max(end, 0)

  if end <= 0 {
    0
  } else {
    root_rank(own, first_run, end - 1) + Int(is_root(own, first_run, end - 1))
  }
}

spec fn are_marked(own: [u32], first_run: Int, marks: Words, done: Int) -> Bool {
  every i in 0..window_size { bit(marks, i) == (i < done and is_root(own, first_run, i)) }
}

spec fn are_roots(own: [u32], first_run: Int, roots: Numbers, count: Int) -> Bool {
  own.size <= window_size
    and count == root_rank(own, first_run, own.size)
    and every i in 0..own.size {
      if is_root(own, first_run, i) {
        root_rank(own, first_run, i) < count and roots[root_rank(own, first_run, i)] == i
      }
    }
}

spec fn are_first_voxels(window: Window, first: Int, voxels: [u32]) -> Bool {
  every mark in 0..64 * window.word_count {
    if bit(window.starts, mark) {
      ones(window.starts, mark) < voxels.size and voxels[ones(window.starts, mark)] == first + mark
    }
  }
}

spec fn are_reported(
  own: [u32],
  first_run: Int,
  roots: [u16],
  voxels: [u32],
  district: Int,
  offsets: [u32],
  sizes: [u32],
  count: Int,
) -> Bool {
  count <= min(roots.size, min(offsets.size, sizes.size)) and every i in 0..count {
    roots[i] < min(own.size, voxels.size)
      and offsets[i] == voxels[roots[i]] - district
      and sizes[i] == own[roots[i]] - first_run - roots[i] + 1
  }
}

// What's been listed for one window, whose runs had the cells `sized`.
spec data Work {
  window: Window,
  sized: List<u32>,
  roots: Numbers,
  root_count: Int,
  voxels: List<u32>,
}

spec fn Work.is_done(self, grid: Grid, sized: [u32], base: Int, at: Int, count: Int) -> Bool {
  from = @window.first_run - base
  @window.is_at(grid, at, count)
    and 0 <= from <= sized.size - @window.run_count
    and @sized == sized[from..from + @window.run_count]
    and are_roots(@sized, @window.first_run, @roots, @root_count)
    and (@root_count == 0 or are_first_voxels(@window, at, @voxels))
}

proof fn places_are_tallied() {
  claim every k in 0..64 { tally(~u64(1), bits.lowest(k + 1)) == k }
}

proof fn marks_are_roots(own: [u32], first_run: Int, marks: Words, roots: Numbers, end: Int) {
  require own.size <= end <= window_size, are_marked(own, first_run, marks, own.size)
  require every mark in 0..end {
    if bit(marks, mark) { roots[ones(marks, mark)] == mark }
  }

  claim are_roots(own, first_run, roots, ones(marks, end))

  prove every i in 0..=end {
    ones(marks, i) == root_rank(own, first_run, min(i, own.size))
  }

  prove every i in 0..own.size {
    if is_root(own, first_run, i) {
      root_rank(own, first_run, i) < ones(marks, end) and roots[root_rank(own, first_run, i)] == i
    }
  }
}

proof fn reported_so_far(
  grid: Grid,
  work: Work,
  sized: [u32],
  base: Int,
  district: Int,
  start: Int,
  at: Int,
  count: Int,
  offsets: [u32],
  sizes: [u32],
  found: Int,
  done: Int,
) {
  spec first_run = work.window.first_run

  require work.is_done(grid, sized, base, at, count), 0 <= done <= count
  require district % district_size == 0,
    0 <= district <= start <= at,
    at + count <= district + district_size
  require are_entries(roots_in(grid, sized, base, start, at), offsets, sizes, found)
  require are_reported(
    work.sized,
    first_run,
    work.roots,
    work.voxels,
    district,
    offsets[found..],
    sizes[found..],
    work.root_count,
  )
  decreases done

  claim are_entries(
    roots_in(grid, sized, base, start, at + done),
    offsets,
    sizes,
    found + root_rank(work.sized, first_run, ones(work.window.starts, done)),
  )

  if done > 0 {
    spec mark = done - 1
    spec i = ones(work.window.starts, mark)
    reported_so_far(
      grid, work, sized, base, district, start, at, count, offsets, sizes, found, mark,
    )
    bits.ones_grow(work.window.starts, done, 64 * work.window.word_count)
    prove started(grid, at + mark) == first_run + i
  }
}

proof fn window_is_reported(
  grid: Grid,
  work: Work,
  sized: [u32],
  base: Int,
  district: Int,
  start: Int,
  at: Int,
  count: Int,
  last_offsets: [u32],
  last_sizes: [u32],
  offsets: [u32],
  sizes: [u32],
  found: Int,
) {
  require work.is_done(grid, sized, base, at, count)
  require district % district_size == 0,
    0 <= district <= start <= at,
    at + count <= district + district_size
  require are_entries(roots_in(grid, sized, base, start, at), last_offsets, last_sizes, found)
  require offsets.size == last_offsets.size, sizes.size == last_sizes.size
  require every i in 0..found { offsets[i] == last_offsets[i] and sizes[i] == last_sizes[i] }
  require are_reported(
    work.sized,
    work.window.first_run,
    work.roots,
    work.voxels,
    district,
    offsets[found..],
    sizes[found..],
    work.root_count,
  )
  claim are_entries(
    roots_in(grid, sized, base, start, at + count),
    offsets,
    sizes,
    found + work.root_count,
  )

  reported_so_far(grid, work, sized, base, district, start, at, count, offsets, sizes, found, count)
}

proof fn window_is_named(
  grid: Grid,
  work: Work,
  sized: [u32],
  earlier: [u32],
  cells: [u32],
  base: Int,
  at: Int,
  count: Int,
) {
  spec from = work.window.first_run - base
  spec to = from + work.window.run_count

  require work.is_done(grid, sized, base, at, count), is_named(grid, earlier, sized, base, from)
  require cells.size == earlier.size, work.root_count == 0 or work.voxels.size >= to - from
  require every i, cell in cells {
    cell
      == if work.root_count > 0 and is_root(work.sized, work.window.first_run, i - from) {
        work.voxels[i - from]
      } else {
        earlier[i]
      }
  }

  claim is_named(grid, cells, sized, base, started(grid, at + count) - base)

  prove every i in from..to {
    if sized[i] >= base + i {
      starts_run(grid, cells[i]) and started(grid, cells[i]) == base + i
    }
  } by {
    spec mark = bits.place(work.window.starts, i - from, 64 * work.window.word_count)
    prove cells[i] == at + mark and mark < count
  }
}

spec fn are_reportable(
  own: [u32],
  first_run: Int,
  roots: [u16],
  voxels: [u32],
  district: Int,
) -> Bool {
  every root in roots {
    is_root(own, first_run, root)
      and own[root] - first_run - root < u32.max_value()
      and root < voxels.size
      and district <= voxels[root] < district + district_size
  }
}

proof fn window_has_room(grid: Grid, first: Int, start: Int, at: Int, count: Int, end: Int) {
  require first <= start <= at <= at + count <= end
  claim started(grid, first)
    <= started(grid, start)
    <= started(grid, at)
    <= started(grid, at + count)
    <= started(grid, end)
  claim started(grid, at + count) - started(grid, start) <= at + count - start

  numbering.started_grows(grid, at, at + count)
}

// Where the root is that has `count` others before it.
spec fn nth_root(own: [u32], first_run: Int, count: Int, end: Int) -> Int {
  claim if 0 <= count < root_rank(own, first_run, end) {
    is_root(own, first_run, result) and root_rank(own, first_run, result) == count
  }

  if end <= 0 or root_rank(own, first_run, end - 1) <= count {
    end - 1
  } else {
    nth_root(own, first_run, count, end - 1)
  }
}

proof fn roots_are_reportable(
  grid: Grid,
  window: Window,
  own: [u32],
  roots: Numbers,
  root_count: Int,
  voxels: [u32],
  at: Int,
  count: Int,
) {
  require window.is_at(grid, at, count),
    own.size == window.run_count,
    are_first_voxels(window, at, voxels)
  require are_roots(own, window.first_run, roots, root_count)
  claim every i in 0..root_count {
    is_root(own, window.first_run, roots[i])
      and roots[i] < voxels.size
      and at <= voxels[roots[i]] < at + count
  } by {
    spec root = nth_root(own, window.first_run, i, own.size)
    prove roots[i] == root
    prove voxels[root] == at + bits.place(window.starts, root, 64 * window.word_count)
  }
}
