// Measures the trees of a slab that has been linked.

import hint
import masks
import cpu/simd
import cpu/simd512
import ./forest
import ./numbering { Numbering, Window, window_size, window_words }
import ./rows { Row, lanes }
import ./tallies { Counts, Numbers, count_before, tally }

// Points each run straight at its root, and gives each root its tree's size. The cells are for the
// runs of the voxels `first..end`.
internal fn measure(numbering: Numbering, edit cells: [u32], first: Int, end: Int) {
  base = u32(numbering.runs_before(first))
  var window = Window(), reached: Numbers = [0; tallies.room]
  var roots = List.filled(min(cells.size, window_size), u32(0)), lengths = copy roots
  for at in first..end by window_size {
    window.read(numbering, at, min(end - at, window_size))
    list_reached(window, edit reached)
    if reached[0] > 1 {  // The window begins inside a run.
      cells[forest.parent(cells, base, window.first_run - 1) - base] += u32(reached[0] - 1)
    }

    (from, whole) = (Int(window.first_run - base), window.run_count.round_down(lanes))
    count = flatten(edit cells, base, from, reached[..whole + 1], edit roots, edit lengths)
    add_lengths(edit cells, roots[..count], lengths[..count])
    for i in whole..window.run_count {
      root = point_at_root(edit cells, base, from + i)
      cells[root] += u32(reached[i + 1] - reached[i] - Int(root == from + i))
    }
  }
}

// Counts the window's empty voxels up to each run's first, and then to one that would come after
// them all. So run i has `reached[i + 1] - reached[i]` voxels in the window.
simd fn list_reached(window: Window, edit reached: Numbers) {
  simd512.enable()
  hint.no_inline()
  var empty_before: Counts = [0; window_words]
  empty_count = count_before(window.empty, window.word_count, edit empty_before)
  tallies.list(window.starts, window.before, window.word_count, edit reached, (word, up_to) => {
    u64(empty_before[word]) + tally(window.empty[word], up_to)
  })

  reached[window.run_count] = u16(empty_count + 1)
}

// Points whole rows of runs at their roots, from `cells[from]` on. Their lengths are mostly just
// listed, with their roots' places, since the next row would have to wait for any root that
// changed. Returns how many it listed.
simd fn flatten(
  edit cells: [u32],
  base: u32,
  from: Int,
  reached: [u16],
  edit roots: [u32],
  edit lengths: [u32],
) -> Int {
  simd.enable_gathers()
  simd512.enable()
  hint.no_inline()
  var listed = 0
  for i in 0..reached.size - lanes by lanes {
    at = from + i
    first = u32(base + at + lanes) - lanes
    parents = rows.load(cells, at)
    var own: Row = [0; lanes], row = rows.gather(cells, base, parents)
    for k in 0..lanes { own[k] = first + u32(k) }
    for k in 0..lanes { row[k] = min(row[k], parents[k]) }
    if masks.bitmask_x16(k => (parents[k] >= first) & (parents[k] != own[k])) != 0 {
      flatten_in_turn(edit cells, base, at)  // A parent in this row isn't at its root yet.
      row = rows.load(cells, at)
    }

    rows.store(edit cells, at, row)
    root = cells[at]
    if root < first and masks.bitmask_x16(k => row[k] != root) == 0 {  // As in one large pore.
      cells[root - base] += u32(reached[i + lanes] - reached[i])
      continue
    }

    // A root's cell already stands for one voxel.
    before = rows.widen(reached, i)
    var length = rows.widen(reached, i + 1)
    for k in 0..lanes { length[k] -= before[k] }
    for k in 0..lanes {
      length[k] -= if row[k] == own[k] { 1 } else { 0 }
    }

    for k in 0..lanes { row[k] -= base }
    rows.store(edit roots, listed, row)
    rows.store(edit lengths, listed, length)
    listed += lanes
  }

  listed
}

fn flatten_in_turn(edit cells: [u32], base: u32, from: Int) {
  hint.no_inline()
  for at in from..from + lanes { _ = point_at_root(edit cells, base, at) }
}

// Returns the root's place in the cells. The runs before this one already point at theirs.
inline fn point_at_root(edit cells: [u32], base: u32, at: Int) -> Int {
  cells[at] = u32(forest.parent(cells, base, cells[at]))
  cells[at] - base
}

fn add_lengths(edit cells: [u32], roots: [u32], lengths: [u32]) {
  require roots.size == lengths.size

  hint.no_inline()
  for i in 0..roots.size - (lanes - 1) by lanes {
    for k in 0..lanes { cells[roots[i + k]] += lengths[i + k] }
  }
}
