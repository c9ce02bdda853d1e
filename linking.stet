// Links the runs of a slab, which is some whole layers of the grid, without looking at any other.

import ./contacts { Contacts, contact_starts }
import ./forest { Link }
import ./grid { Grid, fill_bits }
import ./numbering { Numbering, Window, Words, window_size, window_words }
import ./runs

// Makes one tree of each group of runs that are linked inside the voxels `first..end`, whose runs
// the cells are for.
internal simd fn link(numbering: Numbering, edit cells: [u32], first: Int, end: Int) {
  (width, layer_size) = (numbering.grid.shape.width, numbering.grid.shape.layer_size())
  base = u32(numbering.runs_before(first))
  var near = Neighbourhood {}, touching = Contacts(end - first)
  var links = List.filled(min(end - first, window_size), Link { later: 0, earlier: 0 })
  var at = first
  while at < end {
    // The first row has nothing behind it, and the first layer nothing above. So a window stops
    // where those end, and until then their neighbours stay as they began, all solid.
    (has_behind, has_above) = (at >= first + width, at >= first + layer_size)
    stop = if has_above { end } else if has_behind { first + layer_size } else { first + width }
    count = min(stop - at, window_size)
    near.here.read(numbering, at, count)
    if has_behind { near.behind.read(numbering, at - width, count) }
    if has_above { near.above.read(numbering, at - layer_size, count) }
    marks = mark_contacts(numbering.grid, at, count, near)

    forest.plant(edit cells, base, near.here.first_run, near.here.run_count)
    touching.list(near.here, near.above, marks.first_above)
    adopt(edit cells, base, touching)
    touching.list(near.here, near.behind, marks.first_behind)
    adopt(edit cells, base, touching)
    touching.list(near.here, near.above, marks.other_above)
    unite(edit cells, base, touching, edit links)
    touching.list(near.here, near.behind, marks.other_behind)
    unite(edit cells, base, touching, edit links)
    at += count
  }
}

// A window, and those that are one row and one layer before it.
type Neighbourhood { here: Window = Window(), behind: Window = Window(), above: Window = Window() }

// The contacts that have to be linked, each marked at one of its voxels. A run has at most one
// first contact, in the word that it starts in.
type Marks {
  first_above: Words = [0; window_words],
  first_behind: Words = [0; window_words],
  other_above: Words = [0; window_words],
  other_behind: Words = [0; window_words],
}

inline fn mark_contacts(grid: Grid, first: Int, count: Int, near: Neighbourhood) -> Marks {
  (width, layer_size) = (grid.shape.width, grid.shape.layer_size())
  (here, behind, above) = (near.here, near.behind, near.above)
  var beside: Words = [0; window_words], corner: Words = [0; window_words], marks = Marks {}
  for word in 0..here.word_count { beside[word] = here.empty[word] & behind.empty[word] }

  // What comes one row before a layer's first row is the far side of the layer above.
  for layer in -(first % layer_size)..count by layer_size {
    _ = fill_bits(edit beside, max(layer, 0), min(layer + width, count), false)
  }

  if first >= layer_size + width {
    grid.read_bits(first - layer_size - width, count, edit corner[..here.word_count])
  }

  for word in 0..here.word_count {
    with_above = contact_starts(here, above, word)

    // If two runs both touch a contact in the layer above, that already joins them.
    bridged = above.empty[word] & corner[word]
    beside_starts = beside[word] & contact_starts(here, behind, word)
    with_behind = runs.first_stops(beside[word], beside_starts, bridged) & ~bridged

    firsts = runs.first_stops(here.empty[word], here.starts[word], with_above | with_behind)
    marks.first_above[word] = with_above & firsts
    marks.other_above[word] = with_above & ~firsts
    marks.first_behind[word] = with_behind & firsts & ~with_above
    marks.other_behind[word] = with_behind & ~(firsts & ~with_above)
  }

  marks
}

// A run's first contact needs no union, since that run has no parent yet. It takes the other run's
// grandparent, which is usually the root.
simd fn adopt(edit cells: [u32], base: u32, touching: Contacts) {
  touching.each(base, (run, other) => { cells[run] = cells[Int(cells[other]) - base] })
}

simd fn unite(edit cells: [u32], base: u32, touching: Contacts, edit links: [Link]) {
  var count = 0
  touching.each(base, (run, other) => {
    links[count] = Link.between(cells[run], cells[other])
    count += Int(cells[run] != cells[other])
  })

  forest.union_all(edit cells, base, edit links[..count])
}
