part of naming

// The cells are for the runs of the voxels `from..to`, and each root's size fits in 32 bits.
spec fn are_sized(grid: Grid, cells: [u32], from: Int, to: Int) -> Bool {
  0 <= from < to <= grid.shape.voxel_count()
    and cells.size == started(grid, to) - started(grid, from)
    and every i, cell in cells { cell - (started(grid, from) + i) < u32.max_value() }
}

spec fn is_in_district(district: Int, from: Int, to: Int) -> Bool {
  district % district_size == 0 and 0 <= district <= from and to <= district + district_size
}

// The lists are long enough for any window or district that has at most this many runs.
spec fn Workspace.is_ready(self, grid: Grid, run_count: Int) -> Bool {
  @window.is_on(grid)
    and @lists.voxels.size >= min(run_count, window_size)
    and min(@offsets.size, @sizes.size) >= min(run_count, district_size) + lanes
}

spec fn Workspace.has_lists_like(self, other: Workspace) -> Bool {
  @lists.voxels.size == other.lists.voxels.size
    and @offsets.size == other.offsets.size
    and @sizes.size == other.sizes.size
}

spec fn is_root(own: [u32], first_run: Int, i: Int) -> Bool {
  0 <= i < own.size and own[i] >= first_run + i
}

// How many of the first few cells are roots.
spec fn root_rank(own: [u32], first_run: Int, end: Int) -> Int {
  claim 0 <= result <= max(end, 0)

  if end <= 0 {
    0
  } else {
    root_rank(own, first_run, end - 1) + Int(is_root(own, first_run, end - 1))
  }
}

spec fn are_marked(own: [u32], first_run: Int, marks: Words, done: Int) -> Bool {
  every i in 0..window_size { bit(marks, i) == (i < done and is_root(own, first_run, i)) }
}

spec fn are_roots(own: [u32], first_run: Int, roots: Numbers, count: Int) -> Bool {
  own.size <= window_size
    and count == root_rank(own, first_run, own.size)
    and every i in 0..own.size {
      if is_root(own, first_run, i) {
        root_rank(own, first_run, i) < count and roots[root_rank(own, first_run, i)] == i
      }
    }
}

spec fn are_first_voxels(window: Window, first: Int, voxels: [u32]) -> Bool {
  every mark in 0..64 * window.word_count {
    if bit(window.starts, mark) {
      ones(window.starts, mark) < voxels.size and voxels[ones(window.starts, mark)] == first + mark
    }
  }
}

spec fn are_reported(
  own: [u32],
  first_run: Int,
  roots: [u16],
  voxels: [u32],
  district: Int,
  offsets: [u32],
  sizes: [u32],
  count: Int,
) -> Bool {
  count <= min(roots.size, min(offsets.size, sizes.size)) and every i in 0..count {
    roots[i] < min(own.size, voxels.size)
      and offsets[i] == voxels[roots[i]] - district
      and sizes[i] == own[roots[i]] - first_run - roots[i] + 1
  }
}

// What's been listed for one window, whose runs had the cells `sized`.
spec data Listing {
  window: Window,
  sized: List<u32>,
  roots: Numbers,
  root_count: Int,
  voxels: List<u32>,
}

spec fn Listing.is_done(self, grid: Grid, at: Int, count: Int) -> Bool {
  @window.is_at(grid, at, count)
    and @sized.size == @window.run_count
    and are_roots(@sized, @window.first_run, @roots, @root_count)
    and (@root_count == 0 or are_first_voxels(@window, at, @voxels))
}

proof fn places_are_tallied() {
  claim every k in 0..64 { tally(~u64(1), bits.lowest(k + 1)) == k }
}

proof fn marks_are_roots(own: [u32], first_run: Int, marks: Words, roots: Numbers, end: Int) {
  require own.size <= end <= window_size, are_marked(own, first_run, marks, own.size)
  require every mark in 0..end {
    if bit(marks, mark) { roots[ones(marks, mark)] == mark }
  }

  claim are_roots(own, first_run, roots, ones(marks, end))

  prove every i in 0..=end {
    ones(marks, i) == root_rank(own, first_run, min(i, own.size))
  }

  prove every i in 0..own.size {
    if is_root(own, first_run, i) {
      root_rank(own, first_run, i) < ones(marks, end) and roots[root_rank(own, first_run, i)] == i
    }
  }
}

proof fn reported_so_far(
  grid: Grid,
  listing: Listing,
  district: Int,
  at: Int,
  count: Int,
  offsets: [u32],
  sizes: [u32],
  done: Int,
) {
  spec first_run = listing.window.first_run

  require listing.is_done(grid, at, count), 0 <= done <= count
  require is_in_district(district, at, at + count)
  require are_reported(
    listing.sized, first_run, listing.roots, listing.voxels, district, offsets, sizes,
    listing.root_count,
  )
  decreases done

  claim are_entries(
    roots_in(grid, listing.sized, first_run, at, at + done),
    offsets,
    sizes,
    root_rank(listing.sized, first_run, ones(listing.window.starts, done)),
  )

  if done > 0 {
    spec mark = done - 1
    spec i = ones(listing.window.starts, mark)
    reported_so_far(grid, listing, district, at, count, offsets, sizes, mark)
    prove started(grid, at + mark) == first_run + i
  }
}

proof fn window_is_named(grid: Grid, listing: Listing, own: [u32], at: Int, count: Int) {
  spec (sized, first_run) = (listing.sized, listing.window.first_run)

  require listing.is_done(grid, at, count), own.size == sized.size
  require listing.root_count == 0 or listing.voxels.size >= own.size
  require every i, cell in own {
    cell
      == if listing.root_count > 0 and is_root(sized, first_run, i) {
        listing.voxels[i]
      } else {
        sized[i]
      }
  }

  claim is_named(grid, own, sized, first_run, own.size)

  prove every i in 0..own.size {
    if sized[i] >= first_run + i {
      starts_run(grid, own[i]) and started(grid, own[i]) == first_run + i
    }
  } by {
    spec mark = bits.place(listing.window.starts, i, 64 * listing.window.word_count)
    prove own[i] == at + mark and mark < count
  }
}

spec fn are_reportable(
  own: [u32],
  first_run: Int,
  roots: [u16],
  voxels: [u32],
  district: Int,
) -> Bool {
  every root in roots {
    is_root(own, first_run, root)
      and own[root] - first_run - root < u32.max_value()
      and root < voxels.size
      and district <= voxels[root] < district + district_size
  }
}

// The cells of the voxels `from..to` can be named by themselves.
proof fn part_is_within(grid: Grid, sized: [u32], first: Int, from: Int, to: Int, end: Int) {
  spec base = started(grid, first)
  spec (low, high) = (started(grid, from) - base, started(grid, to) - base)

  require first <= from < to <= end, are_sized(grid, sized, first, end)

  claim 0 <= low <= high <= sized.size and high - low <= to - from and low <= from - first
  claim are_sized(grid, sized[low..high], from, to)
  claim roots_in(grid, sized[low..high], base + low, from, to)
    == roots_in(grid, sized, base, from, to)

  part_has_same_roots(grid, sized, base, from, to, from, to)
}

// The cells of the voxels `first..end` are all that it takes to find the roots among them.
pub proof fn part_has_same_roots(
  grid: Grid,
  sized: [u32],
  base: Int,
  first: Int,
  end: Int,
  from: Int,
  to: Int,
) {
  spec (low, high) = (started(grid, first) - base, started(grid, end) - base)

  require first <= from, to <= end, 0 <= low <= high <= sized.size
  decreases to - from

  claim roots_in(grid, sized[low..high], base + low, from, to)
    == roots_in(grid, sized, base, from, to)

  if from < to {
    part_has_same_roots(grid, sized, base, first, end, from, to - 1)
    numbering.started_grows(grid, first, to - 1)
  }
}

pub proof fn roots_join(grid: Grid, sized: [u32], base: Int, from: Int, middle: Int, to: Int) {
  require from <= middle <= to
  decreases to - middle
  claim roots_in(grid, sized, base, from, to)
    == roots_in(grid, sized, base, from, middle) + roots_in(grid, sized, base, middle, to)

  if to > middle { roots_join(grid, sized, base, from, middle, to - 1) }
}

// Where the root is that has `count` others before it.
spec fn nth_root(own: [u32], first_run: Int, count: Int, end: Int) -> Int {
  claim if 0 <= count < root_rank(own, first_run, end) {
    is_root(own, first_run, result) and root_rank(own, first_run, result) == count
  }

  if end <= 0 or root_rank(own, first_run, end - 1) <= count {
    end - 1
  } else {
    nth_root(own, first_run, count, end - 1)
  }
}

proof fn roots_are_reportable(
  grid: Grid,
  window: Window,
  own: [u32],
  roots: Numbers,
  root_count: Int,
  voxels: [u32],
  at: Int,
  count: Int,
) {
  require window.is_at(grid, at, count),
    own.size == window.run_count,
    are_first_voxels(window, at, voxels)
  require are_roots(own, window.first_run, roots, root_count)
  claim every i in 0..root_count {
    is_root(own, window.first_run, roots[i])
      and roots[i] < voxels.size
      and at <= voxels[roots[i]] < at + count
  } by {
    spec root = nth_root(own, window.first_run, i, own.size)
    prove roots[i] == root
    prove voxels[root] == at + bits.place(window.starts, root, 64 * window.word_count)
  }
}
