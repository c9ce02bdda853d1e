// Links the runs of a slab, which is some whole layers of the grid, without looking at any other.

import ./contacts { Contacts, contact_starts }
import ./forest { Link }
import ./grid { Grid, fill_bits }
import ./numbering { Numbering, Window, window_size, window_words }
import ./rows { lanes }
import ./runs
import ./tallies { Numbers, Words, tally }

// Makes one tree of each group of runs that are linked inside the voxels `first..end`, whose runs
// the cells are for.
internal fn link(numbering: Numbering, edit cells: [u32], first: Int, end: Int) {
  (width, layer_size) = (numbering.grid.shape.width, numbering.grid.shape.layer_size())
  base = u32(numbering.runs_before(first))
  var near = Neighbourhood {}, marks = Marks {}, touching = Contacts(end - first)
  var parents: Numbers = [0; tallies.room]
  var links = List.filled(min(end - first, window_size), Link.between(0, 0))
  var at = first
  while at < end {
    // The first row has nothing behind it, and the first layer nothing above. So a window stops
    // where those end, and until then their neighbours stay as they began, all solid.
    (has_behind, has_above) = (at >= first + width, at >= first + layer_size)
    stop = if has_above { end } else if has_behind { first + layer_size } else { first + width }
    count = min(stop - at, window_size)
    near.here.read(numbering, at, count)
    if has_behind { near.behind.read(numbering, at - width, count) }
    if has_above { near.above.read(numbering, at - layer_size, count) }
    marks.find(numbering.grid, at, count, near)

    // A run's first contact needs no union, since that run has no parent yet.
    (from, run_count) = (Int(near.here.first_run - base), near.here.run_count)
    list_parents(near, marks, edit parents)
    plant(edit cells[from..from + run_count], near, parents[..run_count])
    shorten(edit cells, base, from, from + run_count)

    touching.list(near.here, near.above, marks.other_above)
    unite(edit cells, base, touching, edit links)
    touching.list(near.here, near.behind, marks.other_behind)
    unite(edit cells, base, touching, edit links)
    at += count
  }
}

// A window, and those that are one row and one layer before it.
type Neighbourhood { here: Window = Window(), behind: Window = Window(), above: Window = Window() }

const no_marks: Words = [0; window_words]

// The contacts that have to be linked, each marked at one of its voxels. A run has at most one
// first contact, in the word that it starts in.
type Marks {
  firsts: Words = no_marks,  // A voxel of each run, which is its first contact if it has one.
  first_above: Words = no_marks,
  first_behind: Words = no_marks,
  other_above: Words = no_marks,
  other_behind: Words = no_marks,
  beside: Words = no_marks,  // Empty voxels with an empty one behind them.
  corner: Words = no_marks,  // Whether the voxel that's both behind and above is empty.
}

simd fn Marks.find(edit self, grid: Grid, first: Int, count: Int, near: Neighbourhood) {
  (width, layer_size) = (grid.shape.width, grid.shape.layer_size())
  (here, behind, above) = (near.here, near.behind, near.above)
  for word in 0..here.word_count { @beside[word] = here.empty[word] & behind.empty[word] }

  // What comes one row before a layer's first row is the far side of the layer above.
  for layer in -(first % layer_size)..count by layer_size {
    _ = fill_bits(edit @beside, max(layer, 0), min(layer + width, count), false)
  }

  // Until there are corners to read, they stay as they began, all solid.
  if first >= layer_size + width {
    grid.read_bits(first - layer_size - width, count, edit @corner[..here.word_count])
  }

  for word in 0..here.word_count {
    with_above = contact_starts(here, above, word)

    // If two runs both touch a contact in the layer above, that already joins them.
    bridged = above.empty[word] & @corner[word]
    beside_starts = @beside[word] & contact_starts(here, behind, word)
    with_behind = runs.first_stops(@beside[word], beside_starts, bridged) & ~bridged

    firsts = runs.first_stops(here.empty[word], here.starts[word], with_above | with_behind)
    @firsts[word] = firsts
    @first_above[word] = with_above & firsts
    @other_above[word] = with_above & ~firsts
    @first_behind[word] = with_behind & firsts & ~with_above
    @other_behind[word] = with_behind & ~(firsts & ~with_above)
  }
}

// A parent is listed as a tally of the starts in one of the three windows, which these tell apart.
const in_behind = 1 << 14
const in_above = 1 << 15

// Lists a parent for each run that starts in the window. That's its first contact, or else itself.
simd fn list_parents(near: Neighbourhood, marks: Marks, edit parents: Numbers) {
  (here, behind, above) = (near.here, near.behind, near.above)
  tallies.list(marks.firsts, here.before, here.word_count, edit parents, (word, up_to) => {
    mark = up_to ^ (up_to >> 1)
    is_above = (marks.first_above[word] & mark) != 0
    is_behind = (marks.first_behind[word] & mark) != 0
    starts = pick(is_above, above.starts[word], is_behind, behind.starts[word], here.starts[word])
    above_before = u64(above.before[word]) + in_above
    behind_before = u64(behind.before[word]) + in_behind
    pick(is_above, above_before, is_behind, behind_before, here.before[word]) + tally(starts, up_to)
  })
}

// Its values are all worked out first, so that it needs no branch.
inline fn pick(is_first: Bool, first: u64, is_second: Bool, second: u64, otherwise: u64) -> u64 {
  if is_first { first } else if is_second { second } else { otherwise }
}

// Turns the listed parents into the cells of the window's runs.
inline fn plant(edit own: [u32], near: Neighbourhood, parents: [u16]) {
  first_runs = (near.here.first_run, near.behind.first_run, near.above.first_run)
  plant_rows(edit own, first_runs, parents)
  for i in own.size.round_down(lanes)..own.size { own[i] = run_of(parents[i], first_runs) }
}

simd fn plant_rows(edit own: [u32], first_runs: (u32, u32, u32), parents: [u16]) {
  require own.size == parents.size

  for at in 0..own.size - (lanes - 1) by lanes {
    var row = rows.widen(parents, at)
    for k in 0..lanes { row[k] = run_of(row[k], first_runs) }
    rows.store(edit own, at, row)
  }
}

inline fn run_of(parent: u32, first_runs: (u32, u32, u32)) -> u32 {
  (here, behind, above) = first_runs
  first_run = if parent >= in_above { above } else if parent >= in_behind { behind } else { here }
  first_run + (parent & (in_behind - 1)) - 1
}

// Moves each of `cells[from..to]` two steps closer to its root, which usually reaches it.
simd fn shorten(edit cells: [u32], base: u32, from: Int, to: Int) {
  rows.each_unrolled(cells.size, from, to, at => {
    cells[at] = cells[Int(cells[Int(cells[at]) - base]) - base]
  })
}

simd fn unite(edit cells: [u32], base: u32, touching: Contacts, edit links: [Link]) {
  var count = 0
  for pair in touching.listed() {
    (run, other) = touching.runs(pair, base)
    links[count] = Link.between(cells[run], cells[other])
    count += Int(cells[run] != cells[other])
  }

  forest.union_all(edit cells, base, edit links[..count])
}
