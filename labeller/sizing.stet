// Measures the trees of a slab that has been linked.

part proofs/sizing

import masks
import ../grid { Grid }
import ../proofs/bits { bit, ones }
import ./contacts { volume }
import ./forest { Group, are_same_trees, is_unmeasured, is_whole, weight }
import ./numbering { Numbering, Window, started, starts_row, window_size, window_words }
import ./tallies { Counts, Numbers, count_before, tally }
import ./vectors { Vector, lanes }

// The cells have the trees of `linked`, and their roots count each voxel of `first..end` once.
internal spec fn is_measured(
  grid: Grid,
  cells: [u32],
  linked: [u32],
  first: Int,
  end: Int,
) -> Bool {
  base = started(grid, first)
  forest.is_inside(cells, base) and every group: Group {
    is_whole(cells, base, group) == is_whole(linked, base, group)
      and if is_whole(linked, base, group) {
        weight(cells, base, group) == volume(grid, group, end) - volume(grid, group, first)
      }
  }
}

// Points each run straight at its root, and gives each root its tree's size. The cells are for the
// runs of the voxels `first..end`.
pub fn measure(numbering: Numbering, edit cells: [u32], first: Int, end: Int) {
  spec grid = numbering.grid

  proved require 0 <= first <= end <= grid.shape.voxel_count(),
    cells.size == started(grid, end) - started(grid, first)
  proved require is_unmeasured(cells, started(grid, first)), starts_row(first, grid.shape.width)
  claim is_measured(grid, cells, old cells, first, end)
  claim terminates
  claim never panics

  base = u32(numbering.runs_before(first))
  var window = Window(), reached: Numbers = [0; tallies.capacity]
  var roots = List.filled(min(cells.size, window_size), u32(0)), lengths = copy roots
  for at in first..end by window_size {
    // Each root has counted its tree's voxels before this window.
    invariant window.is_on(grid) and is_measured_up_to(grid, cells, old cells, first, at)

    count = min(end - at, window_size)
    window.read(numbering, at, count)
    list_reached(window, edit reached)
    proof reached_is_volume(grid, window, reached, at, count)
    proof window_has_room(grid, window, old cells, cells, reached, first, at, count, end)
    from = Int(window.first_run - base)
    spec earlier = cells
    add_window(edit cells[..from + window.run_count], base, from, reached, edit roots, edit lengths)
    proof window_is_measured(grid, old cells, earlier, cells, reached, first, at, count)
  }
}

// Adds a window's voxels to their trees. Its runs are those from `cells[from]` on.
inline fn add_window(
  edit cells: [u32],
  base: u32,
  from: Int,
  reached: Numbers,
  edit roots: [u32],
  edit lengths: [u32],
) {
  proved require 0 <= from <= cells.size,
    is_flat(cells, base, from),
    base + cells.size <= u32.max_value()
  proved require cells.size - from <= min(window_size, min(roots.size, lengths.size))
  proved require is_rising(reached, cells.size - from), reached[0] == 1 or from > 0
  proved require has_room(cells, base, from, reached)
  claim never panics
  claim is_window_added(cells, old cells, base, from, reached)

  flatten(edit cells, base, from)
  spec flat = cells
  whole = (cells.size - from).round_down(lanes)
  proof credit_has_room(old cells, flat, base, from, reached)
  count = list_lengths(edit cells, base, from, reached[..whole + 1], edit roots, edit lengths)
  spec listed = cells
  add_lengths(edit cells, base, roots[..count], lengths[..count])
  proof vectors_are_added(flat, listed, cells, base, from, reached, whole, roots, lengths, count)
  for i in whole..cells.size - from {
    invariant is_grown(cells, flat, base, from + i)
      and is_credited(cells, flat, base, from, reached, i)

    root = Int(cells[from + i] - base)
    proof growth_keeps_trees(cells, flat, base, from + i)
    prove every group: Group {
      if is_whole(flat, base, group) { is_credit_light(flat, base, from, reached, group, i + 1) }
    }

    forest.grow(edit cells, base, root, u32(reached[i + 1] - reached[i] - Int(root == from + i)))
  }

  spec credited = cells
  if reached[0] > 1 {  // The window begins inside a run.
    root = forest.parent(cells, base, base + from - 1) - base
    forest.grow(edit cells, base, root, u32(reached[0] - 1))
  }

  proof window_is_added(old cells, flat, credited, cells, base, from, reached)
}

// Points each of `cells[from..]` straight at its root, as the cells before them already do.
simd fn flatten(edit cells: [u32], base: u32, from: Int) {
  proved require is_flat(cells, base, from), 0 <= from <= cells.size
  claim never panics
  claim is_flattened(cells, old cells, base, from, cells.size)

  vectors.each_unrolled(cells.size, from, cells.size, at => {
    invariant is_flattened(cells, old cells, base, from, at)

    cells[at] = min(cells[Int(cells[at]) - base], cells[at])
  })
}

// Counts the window's empty voxels up to each run's first, and then to one that would come after
// them all. So run i has `reached[i + 1] - reached[i]` voxels in the window.
simd fn list_reached(window: Window, edit reached: Numbers) {
  proved require tallies.are_counted(window.starts, window.before, window.word_count)
  proved require window.run_count == ones(window.starts, 64 * window.word_count)
  proved require window.word_count % tallies.batch_words == 0
  claim is_reached(window, reached)
  claim never panics

  var empty_before: Counts = [0; window_words]
  empty_count = count_before(window.empty, window.word_count, edit empty_before)
  tallies.list(window.starts, window.before, window.word_count, edit reached, (word, up_to) => {
    u64(empty_before[word]) + tally(window.empty[word], up_to)
  })

  prove every mark in 0..64 * window.word_count {
    if bit(window.starts, mark) {
      ones(window.starts, mark) < window.run_count
        and reached[ones(window.starts, mark)] == ones(window.empty, mark + 1)
    }
  } by {
    bits.ones_in_word(window.empty, mark / 64, mark % 64 + 1)
    bits.ones_grow(window.starts, mark + 1, 64 * window.word_count)
  }

  reached[window.run_count] = u16(empty_count + 1)
}

// Lists the lengths of whole vectors of runs from `cells[from]` on, with their roots' places in the
// cells, and returns how many it listed. One that's all in one earlier tree is added at once.
simd fn list_lengths(
  edit cells: [u32],
  base: u32,
  from: Int,
  reached: [u16],
  edit roots: [u32],
  edit lengths: [u32],
) -> Int {
  spec flat = old cells

  proved require is_flat(cells, base, cells.size), are_unmeasured(cells, base, from)
  proved require 0 <= from, from + reached.size - 1 <= cells.size, reached.size % lanes == 1
  proved require base + cells.size <= u32.max_value(),
    reached.size - 1 <= min(roots.size, lengths.size)
  proved require is_rising(reached, reached.size - 1),
    are_credits_light(cells, base, from, reached, reached.size - 1)
  claim never panics
  claim are_listed(cells, flat, base, from, reached, reached.size - 1, roots, lengths, result)

  var listed = 0
  for i in 0..reached.size - lanes by lanes {
    invariant i % lanes == 0
      and listed <= i
      and are_listed(cells, flat, base, from, reached, i, roots, lengths, listed)

    at = from + i
    first = u32(base + at + lanes) - lanes
    vector = vectors.load(cells, at)
    prove every k in 0..lanes { vector[k] == flat[at + k] }
    root = cells[at]
    if root < first and masks.bitmask_x16(k => vector[k] != root) == 0 {
      prove every k in 0..lanes { flat[at + k] == root }
      proof vector_is_one_tree(flat, base, from, reached, i, lanes, root)
      proof growth_keeps_trees(cells, flat, base, at)
      prove every group: Group {
        if is_whole(flat, base, group) {
          is_credit_light(flat, base, from, reached, group, i + lanes)
        }
      }

      prove reached[i] < reached[i + lanes] and flat[root - base] >= root
      forest.grow(edit cells, base, Int(root - base), u32(reached[i + lanes] - reached[i]))
      prove are_listed(cells, flat, base, from, reached, i + lanes, roots, lengths, listed)
      continue
    }

    // A root's cell already stands for one voxel.
    before = vectors.widen(reached, i)
    var length = vectors.widen(reached, i + 1), places: Vector = [0; lanes]
    prove every k in 0..lanes { before[k] < length[k] }
    for k in 0..lanes { length[k] -= before[k] }
    prove every k in 0..lanes { length[k] > 0 }
    for k in 0..lanes {
      length[k] -= if vector[k] == first + u32(k) { 1 } else { 0 }
    }

    for k in 0..lanes { places[k] = vector[k] - base }
    prove every k in 0..lanes {
      places[k] == flat[at + k] - base and length[k] == added(flat, base, from, reached, i + k)
    }

    spec (last_roots, last_lengths) = (roots, lengths)
    vectors.store(edit roots, listed, places)
    vectors.store(edit lengths, listed, length)
    proof same_are_pending(last_roots, last_lengths, roots, lengths, base, listed)
    proof vector_is_pending(flat, base, from, reached, i, lanes, roots, lengths, listed)
    listed += lanes
    prove are_listed(cells, flat, base, from, reached, i + lanes, roots, lengths, listed)
  }

  listed
}

simd fn add_lengths(edit cells: [u32], base: u32, roots: [u32], lengths: [u32]) {
  require roots.size == lengths.size
  proved require every root in roots { root < cells.size and cells[root] >= base + root }
  proved require is_pending_light(cells, base, roots, lengths)
  claim never panics
  claim are_added(cells, old cells, base, roots, lengths, roots.size)

  vectors.each_unrolled(roots.size, 0, roots.size, i => {
    invariant are_added(cells, old cells, base, roots, lengths, i)

    proof next_length_has_room(cells, old cells, base, roots, lengths, i)
    forest.grow(edit cells, base, roots[i], lengths[i])
  })
}
