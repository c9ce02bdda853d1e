// Names and reports the regions whose roots are in a slab, once the seams have been joined.

part proofs/naming

import masks
import ../grid { Grid }
import ../proofs/bits { bit, ones }
import ./census { District, Entry, are_entries, district_size }
import ./numbering { Numbering, Window, started, starts_run, window_size, window_words }
import ./tallies {
  Counts, Numbers, Words, are_counted, batch_words, count_before, group_words, tally,
}
import ./vectors { lanes }

// The first `done` of the cells have been named. A root then holds its first voxel.
pub spec fn is_named(grid: Grid, cells: [u32], sized: [u32], base: Int, done: Int) -> Bool {
  cells.size == sized.size and every i, cell in cells {
    if i < done and sized[i] >= base + i {
      starts_run(grid, cell) and started(grid, cell) == base + i
    } else {
      cell == sized[i]
    }
  }
}

// An entry for each root whose first voxel is in `from..to`.
pub spec fn roots_in(grid: Grid, sized: [u32], base: Int, from: Int, to: Int) -> [Entry] {
  decreases to - from

  if to <= from {
    []
  } else {
    roots_in(grid, sized, base, from, to - 1) + root_at(grid, sized, base, to - 1)
  }
}

internal spec fn root_at(grid: Grid, sized: [u32], base: Int, voxel: Int) -> [Entry] {
  run = started(grid, voxel)
  if starts_run(grid, voxel) and sized.get(run - base) is some(cell) and cell >= run {
    [Entry { offset: u16(voxel % district_size), size: u32(min(cell - run + 1, u32.max_value())) }]
  } else {
    []
  }
}

// These are the parts of the districts that the voxels `first..end` are in.
pub spec fn are_districts(
  grid: Grid,
  parts: [District],
  sized: [u32],
  base: Int,
  first: Int,
  end: Int,
) -> Bool {
  origin = first.round_down(district_size)
  parts.size == (end - origin).ceil_div(district_size) and every i, part in parts {
    from = origin + i * district_size
    part.entries == roots_in(grid, sized, base, max(from, first), min(from + district_size, end))
  }
}

// Replaces each root's size by its name, and returns the slab's part of each district that it's in.
// The cells are for the runs of the voxels `first..end`.
pub fn name(numbering: Numbering, edit cells: [u32], first: Int, end: Int) -> List<District> {
  spec grid = numbering.grid
  spec sized = old cells

  proved require 0 <= first < end <= grid.shape.voxel_count()
  proved require cells.size == started(grid, end) - started(grid, first)
  proved require every i, cell in cells { cell - (started(grid, first) + i) < u32.max_value() }
  claim is_named(
    grid,
    cells,
    sized,
    started(grid, first),
    started(grid, end) - started(grid, first),
  )
  claim are_districts(grid, result, sized, started(grid, first), first, end)
  claim terminates
  claim never panics

  base = numbering.runs_before(first)
  var work = Workspace(cells.size), districts = List<District>()
  for district in first.round_down(district_size)..end by district_size {
    invariant work.is_ready(grid, cells.size)
    invariant are_districts(grid, districts, sized, base, first, district)
    invariant is_named(grid, cells, sized, base, started(grid, max(district, first)) - base)

    (start, stop) = (max(district, first), min(district + district_size, end))
    proof part_is_within(grid, sized, first, start, stop, end)
    (from, to) = (numbering.runs_before(start) - base, numbering.runs_before(stop) - base)
    prove cells[from..to] == sized[from..to]
    districts.push(name_district(numbering, edit cells[from..to], district, start, stop, edit work))
  }

  districts
}

// What a slab's districts take turns to use, so that it's only made once.
type Workspace {
  window: Window = Window(),
  lists: Lists,
  offsets: List<u32>,  // These two are for the roots of one district.
  sizes: List<u32>,
}

// The lists for one window.
type Lists {
  roots: Numbers = [0; tallies.capacity],   // Which of its runs are roots.
  places: Numbers = [0; tallies.capacity],  // Where each run starts in the window,
  voxels: List<u32>,                        // and in the grid.
}

inline fn Workspace.new(run_count: Size) -> Workspace {
  claim every grid: Grid { result.is_ready(grid, run_count) }

  lists = Lists { voxels: List.filled(min(run_count, window_size), u32(0)) }
  offsets = List.filled(min(run_count, district_size) + lanes, u32(0))
  Workspace { lists, offsets, sizes: offsets }
}

// Names and reports the roots of the voxels `start..stop`, which are all in the district whose
// first voxel is `district`. The cells are for just their runs.
fn name_district(
  numbering: Numbering,
  edit cells: [u32],
  district: Int,
  start: Int,
  stop: Int,
  edit work: Workspace,
) -> District {
  spec grid = numbering.grid
  spec sized = old cells

  proved require are_sized(grid, cells, start, stop), is_in_district(district, start, stop)
  proved require work.is_ready(grid, cells.size)
  claim is_named(grid, cells, sized, started(grid, start), cells.size)
  claim result.entries == roots_in(grid, sized, started(grid, start), start, stop)
  claim work.window.is_on(grid) and work.has_lists_like(old work)
  claim terminates
  claim never panics

  spec base = started(grid, start)
  var done = 0, found = 0
  for at in start..stop by window_size {
    invariant 0 <= found <= done and done == started(grid, min(at, stop)) - base
    invariant is_named(grid, cells, sized, base, done)
    invariant are_entries(
      roots_in(grid, sized, base, start, min(at, stop)),
      work.offsets,
      work.sizes,
      found,
    )

    count = min(stop - at, window_size)
    proof part_is_within(grid, sized, start, at, at + count, stop)
    proof roots_join(grid, sized, base, start, at, at + count)
    work.window.read(numbering, at, count)
    edit own = cells[done..done + work.window.run_count]
    prove own == sized[done..done + work.window.run_count]
    found += name_window(
      numbering.grid,
      work.window,
      edit own,
      district,
      at,
      count,
      edit work.lists,
      edit work.offsets[found..],
      edit work.sizes[found..],
    )
    done += work.window.run_count
  }

  District.of(work.offsets[..found], work.sizes[..found])
}

// Names the roots among a window's own cells. The window has `count` voxels from `at` on. It writes
// each root's offset in the district and its size, and returns how many roots there are.
inline fn name_window(
  grid: Grid,
  window: Window,
  edit own: [u32],
  district: Int,
  at: Int,
  count: Int,
  edit lists: Lists,
  edit offsets: [u32],
  edit sizes: [u32],
) -> Int {
  spec sized = old own

  proved require window.is_at(grid, at, count), is_in_district(district, at, at + count)
  proved require are_sized(grid, own, at, at + count), own.size == window.run_count
  proved require own.size <= lists.voxels.size, own.size + lanes <= min(offsets.size, sizes.size)
  claim is_named(grid, own, sized, window.first_run, own.size)
  claim are_entries(roots_in(grid, sized, window.first_run, at, at + count), offsets, sizes, result)
  claim 0 <= result <= own.size and lists.voxels.size == old lists.voxels.size
  claim terminates
  claim never panics

  first_run = window.first_run
  root_count = list_roots(own, first_run, edit lists.roots)
  if root_count > 0 {
    list_voxels(window, u32(at), edit lists.places, edit lists.voxels)
    padded = pad(edit lists.roots, root_count)
    proof roots_are_reportable(grid, window, own, lists.roots, root_count, lists.voxels, at, count)
    report(
      own,
      first_run,
      lists.roots[..padded],
      lists.voxels,
      u32(district),
      edit offsets,
      edit sizes,
    )
    rename(edit own, first_run, lists.voxels[..window.run_count])
  }

  spec listing = Listing { window, sized, roots: lists.roots, root_count, voxels: lists.voxels }
  proof reported_so_far(grid, listing, district, at, count, offsets, sizes, count)
  proof window_is_named(grid, listing, own, at, count)
  root_count
}

// Repeats the last of `count` roots to fill its vector, and returns how many that makes.
inline fn pad(edit roots: Numbers, count: Int) -> Int {
  proved require 0 < count <= window_size
  claim result == count.round_up(lanes)
  claim every i in 0..result { roots[i] == (old roots)[min(i, count - 1)] }

  last = roots[count - 1]
  roots[count..count + lanes].fill(last)
  count.round_up(lanes)
}

// Lists the places of the cells that are roots, and returns how many there are.
simd fn list_roots(own: [u32], first_run: u32, edit roots: Numbers) -> Int {
  require first_run + own.size <= u32.max_value(), own.size <= window_size
  claim are_roots(own, first_run, roots, result)
  claim never panics

  var is_root: Words = [0; window_words], before: Counts = [0; window_words]
  whole = own.size / 64
  for word in 0..whole {
    invariant are_marked(own, first_run, is_root, 64 * word)

    cells = own[64 * word..64 * word + 64]
    first = u32(first_run + 64 * word)
    is_root[word] = masks.bitmask_x64(k => cells[k] >= first + u32(k))
  }

  for i in 64 * whole..own.size {
    invariant are_marked(own, first_run, is_root, i)

    is_root[whole] |= u64(Int(own[i] >= first_run + i)) << (i & 63)
  }

  word_count = own.size.ceil_div(64).round_up(batch_words)
  count = count_before(is_root, word_count, edit before)
  list_places(is_root, before, word_count, edit roots)
  proof marks_are_roots(own, first_run, is_root, roots, 64 * word_count)
  count
}

// Lists the voxel where each of a window's runs starts.
inline fn list_voxels(window: Window, first: u32, edit places: Numbers, edit voxels: [u32]) {
  proved require are_counted(window.starts, window.before, window.word_count)
  proved require window.run_count == ones(window.starts, 64 * window.word_count)
  proved require window.word_count % group_words == 0, window.run_count <= voxels.size
  proved require every mark in 0..64 * window.word_count {
    if bit(window.starts, mark) { first + mark <= u32.max_value() }
  }

  claim are_first_voxels(window, first, voxels)
  claim never panics

  list_places(window.starts, window.before, window.word_count, edit places)
  for i in 0..window.run_count {
    prove places[i] == bits.place(window.starts, i, 64 * window.word_count)
    voxels[i] = first + u32(places[i])
  }
}

// Lists where each set bit is.
simd fn list_places(marks: Words, before: Counts, word_count: Int, edit out: Numbers) {
  proved require are_counted(marks, before, word_count),
    word_count >= 0,
    word_count % group_words == 0
  claim never panics
  claim every mark in 0..64 * word_count {
    if bit(marks, mark) { out[ones(marks, mark)] == mark }
  }

  proof places_are_tallied()
  tallies.list(
    marks,
    before,
    word_count,
    edit out,
    (word, up_to) => u64(64 * word) + tally(~u64(1), up_to),
  )
}

// Writes each root's offset in its district and its size. `voxels` has where each run starts.
simd fn report(
  own: [u32],
  first_run: u32,
  roots: [u16],
  voxels: [u32],
  district: u32,
  edit offsets: [u32],
  edit sizes: [u32],
) {
  proved require are_reportable(own, first_run, roots, voxels, district),
    roots.size <= min(offsets.size, sizes.size)
  claim never panics
  claim are_reported(
    own,
    first_run,
    roots,
    voxels,
    district,
    offsets,
    sizes,
    roots.size.round_down(lanes),
  )

  for at in 0..roots.size - (lanes - 1) by lanes {
    invariant at % lanes == 0
      and are_reported(own, first_run, roots, voxels, district, offsets, sizes, at)

    places = vectors.widen(roots, at)
    var offset = vectors.gather(voxels, 0, places), size = vectors.gather(own, 0, places)
    for k in 0..lanes {
      invariant every j in 0..lanes {
        offset[j] == voxels[places[j]] - (if j < k { district } else { 0 })
          and size[j] == own[places[j]] - if j < k { first_run + places[j] - 1 } else { 0 }
      }

      (offset[k], size[k]) = (offset[k] - district, size[k] - first_run - places[k] + 1)
    }

    prove every k in 0..lanes {
      offset[k] == voxels[places[k]] - district
        and size[k] == own[places[k]] - first_run - places[k] + 1
    }

    vectors.store(edit offsets, at, offset)
    vectors.store(edit sizes, at, size)
    prove are_reported(own, first_run, roots, voxels, district, offsets, sizes, at + lanes)
  }
}

simd fn rename(edit own: [u32], first_run: u32, voxels: [u32]) {
  require voxels.size == own.size, first_run + own.size <= u32.max_value()
  claim every i, cell in old own {
    own[i] == if cell >= first_run + i { voxels[i] } else { cell }
  }

  for i, edit cell in own {
    cell = if cell >= u32(first_run + i) { voxels[i] } else { cell }
  }
}
