// Links the runs of a slab, which is some whole layers of the grid, without looking at any other.

part proofs/linking

import ../grid { Grid, fill_bits }
import ../proofs/bits { bit, lowest, ones }
import ./contacts {
  Contacts, contact_starts, has_behind, holds, holds_above, holds_behind, holds_marks, is_sealed,
}
import ./forest { Group, Link, holds_links, is_unmeasured, is_whole }
import ./numbering {
  Numbering, Window, run_of, started, started_grows, starts_row, window_size, window_words,
}
import ./runs { is_search, searched }
import ./tallies { Numbers, Words, group_words, tally }
import ./vectors { lanes }

// The cells are for the runs of the voxels `first..end`, and two of those are in one tree exactly
// when contacts among those voxels link them.
internal spec fn is_linked(grid: Grid, cells: [u32], first: Int, end: Int) -> Bool {
  base = started(grid, first)
  cells.size == started(grid, end) - base and is_unmeasured(cells, base) and every group: Group {
    is_whole(cells, base, group) == is_sealed(grid, group, first, end)
  }
}

// Makes one tree of each group of runs that are linked inside the voxels `first..end`, whose runs
// the cells are for.
pub fn link(numbering: Numbering, edit cells: [u32], first: Int, end: Int) {
  spec grid = numbering.grid

  proved require 0 <= first <= end - grid.shape.layer_size(),
    starts_row(first, grid.shape.layer_size())
  proved require end <= grid.shape.voxel_count(),
    cells.size == started(grid, end) - started(grid, first)
  claim is_linked(grid, cells, first, end)
  claim terminates
  claim never panics

  (width, layer_size) = (numbering.grid.shape.width, numbering.grid.shape.layer_size())
  base = u32(numbering.runs_before(first))
  var near = Neighbourhood {}, marks = Marks {}, touching = Contacts(end - first)
  var parents: Numbers = [0; tallies.capacity]
  var links = List.filled(min(end - first, window_size), Link.between(0, 0))
  var at = first
  while at < end {
    invariant is_linked(grid, cells[..started(grid, at) - base], first, at)
    invariant near.is_ready(grid, first, at) and marks.is_ready(grid, at)

    // The first row has nothing behind it, and the first layer nothing above. So a window stops
    // where those end, and until then their neighbours stay as they began, all solid.
    (sees_behind, sees_above) = (at >= first + width, at >= first + layer_size)
    stop = if sees_above { end } else if sees_behind { first + layer_size } else { first + width }
    count = min(stop - at, window_size)
    proof started_grows(grid, at + count, end)
    near.here.read(numbering, at, count)
    if sees_behind { near.behind.read(numbering, at - width, count) }
    if sees_above { near.above.read(numbering, at - layer_size, count) }
    marks.find(numbering.grid, at, count, near)
    proof marks_are_enough(grid, near, marks, first, at, count)
    proof firsts_are_counted(grid, near, marks, first, at, count)
    proof marks_are_within(grid, near, marks, first, at, count)

    // A run's first contact needs no union, since that run has no parent yet.
    (from, run_count) = (Int(near.here.first_run - base), near.here.run_count)
    prove from + run_count == started(grid, at + count) - base
    list_parents(near, marks, edit parents)
    edit reached = cells[..from + run_count]
    spec earlier = reached[..from]
    proof parents_are_within(near, marks, parents, base)
    plant(edit reached[from..], near, parents[..run_count])
    proof firsts_are_planted(near, marks, parents, earlier, reached, base)
    shorten(edit reached, base, from)

    touching.list(near.here, near.above, marks.other_above)
    unite(edit reached, base, touching, edit links)
    touching.list(near.here, near.behind, marks.other_behind)
    unite(edit reached, base, touching, edit links)
    prove is_linked(grid, reached, first, at + count)
    at += count
  }
}

// A window, and those that are one row and one layer before it.
type Neighbourhood { here: Window = Window(), behind: Window = Window(), above: Window = Window() }

const no_marks: Words = [0; window_words]

// The contacts that have to be linked, each marked at one of its voxels. A run has at most one
// first contact, in the word that it starts in.
type Marks {
  firsts: Words = no_marks,  // A voxel of each run, which is its first contact if it has one.
  first_above: Words = no_marks,
  first_behind: Words = no_marks,
  other_above: Words = no_marks,
  other_behind: Words = no_marks,
  beside: Words = no_marks,  // Empty voxels with an empty one behind them.
  corner: Words = no_marks,  // Whether the voxel that's both behind and above is empty.
}

simd fn Marks.find(edit self, grid: Grid, first: Int, count: Int, near: Neighbourhood) {
  proved require near.here.shows(grid, first, count), @is_ready(grid, first)
  claim @are_found(grid, near, first, count) and @is_ready(grid, first)
  claim never panics

  (width, layer_size) = (grid.shape.width, grid.shape.layer_size())
  (here, behind, above) = (near.here, near.behind, near.above)
  for word in 0..here.word_count {
    invariant every i in 0..64 * word {
      bit(@beside, i) == (bit(here.empty, i) and bit(behind.empty, i))
    }

    @beside[word] = here.empty[word] & behind.empty[word]
  }

  proof contacts.layer_starts_before(grid.shape, first)

  // What comes one row before a layer's first row is the far side of the layer above.
  for layer in -(first % layer_size)..count by layer_size {
    invariant first + layer >= 0 and starts_row(first + layer, layer_size)
    invariant @are_beside(grid, near, first, layer)

    proof contacts.layer_has_rows(grid.shape, first + layer)
    proof numbering.next_row(first + layer, layer_size)
    _ = fill_bits(edit @beside, max(layer, 0), min(layer + width, count), false)
    prove @are_beside(grid, near, first, layer + layer_size)
  }

  prove @are_beside(grid, near, first, count)

  // Until there are corners to read, they stay as they began, all solid.
  if first >= layer_size + width {
    grid.read_bits(first - layer_size - width, count, edit @corner[..here.word_count])
  }

  prove @are_corners(grid, near, first)
  for word in 0..here.word_count {
    invariant every done in 0..word { @is_sorted(near, done) and @is_searched(near, done) }

    with_above = contact_starts(here, above, word)

    // If two runs both touch a contact in the layer above, that already joins them.
    bridged = above.empty[word] & @corner[word]
    beside_starts = @beside[word] & contact_starts(here, behind, word)
    with_behind = runs.first_stops(@beside[word], beside_starts, bridged) & ~bridged

    firsts = runs.first_stops(here.empty[word], here.starts[word], with_above | with_behind)
    @firsts[word] = firsts
    @first_above[word] = with_above & firsts
    @other_above[word] = with_above & ~firsts
    @first_behind[word] = with_behind & firsts & ~with_above
    @other_behind[word] = with_behind & ~(firsts & ~with_above)
    prove here.starts[word] & ~here.empty[word] == 0 by {
      starts_are_empty(grid, here, first, count, word)
    }

    prove @is_sorted(near, word) and @is_searched(near, word)
  }
}

// A parent is listed as a tally of the starts in one of the three windows, which these tell apart.
const in_behind = 1 << 14
const in_above = 1 << 15

// Lists a parent for each run that starts in the window. That's its first contact, or else itself.
simd fn list_parents(near: Neighbourhood, marks: Marks, edit parents: Numbers) {
  proved require tallies.are_counted(marks.firsts, near.here.before, near.here.word_count)
  proved require near.here.word_count % group_words == 0
  claim never panics
  claim every mark in 0..64 * near.here.word_count {
    if bit(marks.firsts, mark) {
      near.listed_run(parents[ones(marks.firsts, mark)]) == marks.parent(near, mark)
    }
  }

  proof single_bits_are_found()
  (here, behind, above) = (near.here, near.behind, near.above)
  tallies.list(marks.firsts, here.before, here.word_count, edit parents, (word, up_to) => {
    mark = up_to ^ (up_to >> 1)
    is_above = (marks.first_above[word] & mark) != 0
    is_behind = (marks.first_behind[word] & mark) != 0
    starts = pick(is_above, above.starts[word], is_behind, behind.starts[word], here.starts[word])
    above_before = u64(above.before[word]) + in_above
    behind_before = u64(behind.before[word]) + in_behind
    pick(is_above, above_before, is_behind, behind_before, here.before[word]) + tally(starts, up_to)
  })
}

// Its values are all worked out first, so that it needs no branch.
inline fn pick(is_first: Bool, first: u64, is_second: Bool, second: u64, otherwise: u64) -> u64 {
  if is_first { first } else if is_second { second } else { otherwise }
}

// Turns the listed parents into the cells of the window's runs.
inline fn plant(edit own: [u32], near: Neighbourhood, parents: [u16]) {
  proved require own.size == parents.size,
    every parent in parents { 0 <= near.listed_run(parent) < u32.max_value() }
  claim never panics
  claim every i, cell in own { i < parents.size and cell == near.listed_run(parents[i]) }

  first_runs = (near.here.first_run, near.behind.first_run, near.above.first_run)
  plant_vectors(edit own, first_runs, parents)
  for i in own.size.round_down(lanes)..own.size { own[i] = parent_run(parents[i], first_runs) }
}

simd fn plant_vectors(edit own: [u32], first_runs: (u32, u32, u32), parents: [u16]) {
  require own.size == parents.size
  proved require every parent in parents { 0 <= listed_run(parent, first_runs) < u32.max_value() }
  claim never panics
  claim every i in 0..own.size.round_down(lanes) { own[i] == listed_run(parents[i], first_runs) }

  for at in 0..own.size - (lanes - 1) by lanes {
    var vector = vectors.widen(parents, at)
    for k in 0..lanes { vector[k] = parent_run(vector[k], first_runs) }

    vectors.store(edit own, at, vector)
  }
}

inline fn parent_run(parent: u32, first_runs: (u32, u32, u32)) -> u32 {
  claim result == listed_run(parent, first_runs)

  (here, behind, above) = first_runs
  first_run = if parent >= in_above { above } else if parent >= in_behind { behind } else { here }
  first_run + (parent & (in_behind - 1)) - 1
}

// Moves each of `cells[from..]` two steps closer to its root, which usually reaches it.
simd fn shorten(edit cells: [u32], base: u32, from: Int) {
  proved require is_unmeasured(cells, base), 0 <= from <= cells.size
  claim never panics
  claim is_unmeasured(cells, base) and forest.are_same_trees(cells, old cells, base)

  vectors.each_unrolled(cells.size, from, cells.size, at => {
    invariant is_unmeasured(cells, base) and forest.are_same_trees(cells, old cells, base)

    cells[at] = cells[Int(cells[Int(cells[at]) - base]) - base]
  })
}

simd fn unite(edit cells: [u32], base: u32, touching: Contacts, edit links: [Link]) {
  proved require is_unmeasured(cells, base), touching.count <= links.size
  proved require touching.are_within(base, base + cells.size)
  claim never panics
  claim is_unmeasured(cells, base)
  claim every group: Group {
    is_whole(cells, base, group)
      == (is_whole(old cells, base, group) and touching.are_held(group, touching.count))
  }

  var count = 0
  for i, pair in touching.listed() {
    invariant every group: Group {
      if is_whole(cells, base, group) {
        holds_links(group, links, 0, count) == touching.are_held(group, i)
      }
    }

    (run, other) = touching.runs(pair, base)
    links[count] = Link.between(cells[run], cells[other])

    count += Int(cells[run] != cells[other])
  }

  forest.union_all(edit cells, base, edit links[..count])
}
