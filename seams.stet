// Joins the trees of slabs that have each been linked and measured alone. A seam goes by the number
// of the first voxel below it.

import parallel
import ./contacts { Contacts, contact_starts }
import ./forest
import ./numbering { Numbering, Window, window_size, window_words }
import ./tallies { Words }

// Joins slabs in pairs, then those pairs in pairs, and so on. No tree reaches outside the slabs
// that have been joined so far, so the seams of one round can go to separate threads.
//
// Afterward, no run is more than two steps from its root.
internal fn join_all(numbering: Numbering, edit cells: [u32], slab_size: Int) {
  voxel_count = numbering.grid.shape.voxel_count()
  var joined_size = slab_size, adopted = List<List<u32>>()
  while joined_size < voxel_count {
    upper_size = joined_size
    bounds = numbering.bounds(2 * upper_size)
    adopted.append(parallel.map_parts(edit cells, bounds, (number, edit pair) => {
      seam = (2 * number + 1) * upper_size
      if seam < voxel_count { join(numbering, edit pair, u32(bounds[number]), seam) } else { [] }
    }))

    joined_size *= 2
  }

  // A former root's parent is a root, or stopped being one later. So going backward needs no
  // search.
  for former_roots in reverse adopted {
    for run in reverse former_roots { cells[run] = u32(forest.parent(cells, 0, cells[run])) }
  }
}

// Returns the runs that stopped being roots, in the order that they did.
simd fn join(numbering: Numbering, edit cells: [u32], base: u32, seam: Int) -> List<u32> {
  layer_size = numbering.grid.shape.layer_size()
  var below = Window(), above = Window(), marks: Words = [0; window_words], adopted = List<u32>()
  var touching = Contacts(layer_size)
  for at in seam..seam + layer_size by window_size {
    count = min(seam + layer_size - at, window_size)
    below.read(numbering, at, count)
    above.read(numbering, at - layer_size, count)
    for word in 0..below.word_count { marks[word] = contact_starts(below, above, word) }
    touching.list(below, above, marks)

    // The roots are far apart, and the unions' branches would have them fetched one at a time.
    for pair in touching.listed() {
      (a, b) = touching.runs(pair, base)
      cells.prefetch(Int(cells[a]) - base)
      cells.prefetch(Int(cells[b]) - base)
    }

    for pair in touching.listed() {
      (a, b) = touching.runs(pair, 0)
      (root_a, root_b) = (forest.parent(cells, base, a), forest.parent(cells, base, b))
      if forest.union(edit cells, base, root_a, root_b) is some(run) { adopted.push(u32(run)) }
    }
  }

  adopted
}
