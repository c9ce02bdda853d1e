// Measures the trees of a slab that has been linked.

import masks
import ./forest
import ./numbering { Numbering, Window, window_size, window_words }
import ./rows { lanes }
import ./tallies { Counts, Numbers, count_before, tally }

// Points each run straight at its root, and gives each root its tree's size. The cells are for the
// runs of the voxels `first..end`.
internal fn measure(numbering: Numbering, edit cells: [u32], first: Int, end: Int) {
  base = u32(numbering.runs_before(first))
  var window = Window(), reached: Numbers = [0; tallies.room]
  var roots = List.filled(min(cells.size, window_size), u32(0)), lengths = copy roots
  for at in first..end by window_size {
    window.read(numbering, at, min(end - at, window_size))
    list_reached(window, edit reached)
    if reached[0] > 1 {  // The window begins inside a run.
      cells[forest.parent(cells, base, window.first_run - 1) - base] += u32(reached[0] - 1)
    }

    (from, whole) = (Int(window.first_run - base), window.run_count.round_down(lanes))
    flatten(edit cells, base, from, from + window.run_count)
    count = list_lengths(edit cells, base, from, reached[..whole + 1], edit roots, edit lengths)
    add_lengths(edit cells, roots[..count], lengths[..count])
    for i in whole..window.run_count {
      root = Int(cells[from + i] - base)
      cells[root] += u32(reached[i + 1] - reached[i] - Int(root == from + i))
    }
  }
}

// Points each of `cells[from..to]` straight at its root, as the cells before them already do.
simd fn flatten(edit cells: [u32], base: u32, from: Int, to: Int) {
  rows.each_unrolled(cells.size, from, to, at => {
    cells[at] = min(cells[Int(cells[at]) - base], cells[at])
  })
}

// Counts the window's empty voxels up to each run's first, and then to one that would come after
// them all. So run i has `reached[i + 1] - reached[i]` voxels in the window.
simd fn list_reached(window: Window, edit reached: Numbers) {
  var empty_before: Counts = [0; window_words]
  empty_count = count_before(window.empty, window.word_count, edit empty_before)
  tallies.list(window.starts, window.before, window.word_count, edit reached, (word, up_to) => {
    u64(empty_before[word]) + tally(window.empty[word], up_to)
  })

  reached[window.run_count] = u16(empty_count + 1)
}

// Lists the lengths of whole rows of runs from `cells[from]` on, with their roots' places in the
// cells, and returns how many it listed. A row that's all in one earlier tree is added at once.
simd fn list_lengths(
  edit cells: [u32],
  base: u32,
  from: Int,
  reached: [u16],
  edit roots: [u32],
  edit lengths: [u32],
) -> Int {
  var listed = 0
  for i in 0..reached.size - lanes by lanes {
    at = from + i
    first = u32(base + at + lanes) - lanes
    var row = rows.load(cells, at)
    root = cells[at]
    if root < first and masks.bitmask_x16(k => row[k] != root) == 0 {
      cells[root - base] += u32(reached[i + lanes] - reached[i])
      continue
    }

    // A root's cell already stands for one voxel.
    before = rows.widen(reached, i)
    var length = rows.widen(reached, i + 1)
    for k in 0..lanes { length[k] -= before[k] }
    for k in 0..lanes {
      length[k] -= if row[k] == first + u32(k) { 1 } else { 0 }
    }

    for k in 0..lanes { row[k] -= base }
    rows.store(edit roots, listed, row)
    rows.store(edit lengths, listed, length)
    listed += lanes
  }

  listed
}

simd fn add_lengths(edit cells: [u32], roots: [u32], lengths: [u32]) {
  require roots.size == lengths.size

  rows.each_unrolled(roots.size, 0, roots.size, i => { cells[roots[i]] += lengths[i] })
}
