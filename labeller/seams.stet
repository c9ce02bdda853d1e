// Joins the trees of slabs that have each been linked and measured alone. A seam goes by the number
// of the first voxel below it.

part proofs/seams

import parallel
import ../grid { Grid }
import ./contacts { Contacts, contact_starts, holds_above, is_sealed, volume }
import ./forest {
  Group, are_same_trees, have_parents, is_inside, is_light, is_whole, keeps_parents, weight,
}
import ./numbering { Numbering, Window, cut, started, starts_row, window_size, window_words }
import ./tallies { Words }

// The cells are for the runs of the voxels `first..end`. Two of those are in one tree exactly when
// contacts among those voxels link them, and each root has its tree's size.
pub spec fn is_slab(grid: Grid, cells: [u32], first: Int, end: Int) -> Bool {
  opaque
  base = started(grid, first)
  cells.size == started(grid, end) - base and is_inside(cells, base) and every group: Group {
    is_whole(cells, base, group) == is_sealed(grid, group, first, end)
      and if is_whole(cells, base, group) {
        weight(cells, base, group) == volume(grid, group, end) - volume(grid, group, first)
      }
  }
}

// That's true of the first few slabs of this size.
pub spec fn are_slabs(grid: Grid, cells: [u32], size: Int, count: Int) -> Bool {
  opaque
  cells.size == started(grid, grid.shape.voxel_count()) and every slab in 0..count {
    is_slab(
      grid,
      cells_of(grid, cells, size, slab),
      cut(grid, size, slab),
      cut(grid, size, slab + 1),
    )
  }
}

internal spec fn cells_of(grid: Grid, cells: [u32], size: Int, slab: Int) -> [u32] {
  (from, to) = (started(grid, cut(grid, size, slab)), started(grid, cut(grid, size, slab + 1)))
  if from <= to <= cells.size { cells[from..to] } else { [] }
}

// Joins slabs in pairs, then those pairs in pairs, and so on. No tree reaches outside the slabs
// that have been joined so far, so the seams of one round can go to separate threads.
//
// Afterward, no run is more than two steps from its root. That isn't proved, so it's checked where
// it's relied on.
pub fn join_all(numbering: Numbering, edit cells: [u32], slab_size: Int) {
  spec grid = numbering.grid

  require slab_size > 0
  proved require starts_row(slab_size, grid.shape.layer_size())
  proved require are_slabs(grid, cells, slab_size, grid.shape.voxel_count().ceil_div(slab_size))
  claim is_slab(grid, cells, 0, grid.shape.voxel_count())
  claim never panics
  claim terminates

  voxel_count = numbering.grid.shape.voxel_count()
  var joined_size = slab_size, adopted = List<List<u32>>()
  while joined_size < voxel_count {
    // What has been joined so far is just like a slab of that size.
    invariant joined_size > 0 and starts_row(joined_size, grid.shape.layer_size())
    invariant are_slabs(grid, cells, joined_size, voxel_count.ceil_div(joined_size))
    invariant every runs in adopted { have_parents(cells, 0, runs) }
    decreases voxel_count - joined_size

    adopted.append(join_pairs(numbering, edit cells, joined_size))
    proof contacts.slabs_are_layers(grid.shape, joined_size, 2)
    joined_size *= 2
  }

  // A former root's parent is a root, or stopped being one later. So going backward needs no
  // search.
  spec joined = cells
  for former_roots in reverse adopted {
    for run in reverse former_roots { forest.skip_parent(edit cells, run) }
  }

  proof one_slab_is_left(grid, joined, cells, joined_size)
}

// Joins each two slabs of this size. Returns what `join` does for each.
fn join_pairs(numbering: Numbering, edit cells: [u32], size: Int) -> List<List<u32>> {
  spec grid = numbering.grid

  proved require 0 < size < grid.shape.voxel_count(), starts_row(size, grid.shape.layer_size())
  proved require are_slabs(grid, cells, size, grid.shape.voxel_count().ceil_div(size))
  claim never panics
  claim terminates
  claim are_slabs(grid, cells, 2 * size, grid.shape.voxel_count().ceil_div(2 * size))
  claim keeps_parents(cells, old cells, 0)
  claim every runs in result { have_parents(cells, 0, runs) }

  voxel_count = numbering.grid.shape.voxel_count()
  bounds = numbering.bounds(2 * size)
  spec start = cells
  parallel.map_parts(edit cells, bounds, (number, edit pair) => {
    invariant every i in bounds[number]..cells.size { cells[i] == start[i] }

    seam = (2 * number + 1) * size
    spec earlier = cells
    prove pair == cells_of(grid, start, 2 * size, number)
    proof pair_can_be_joined(grid, start, size, number)
    adopted = if seam < voxel_count {
      join(numbering, edit pair, u32(bounds[number]), seam)
    } else {
      []
    }

    proof pair_is_joined(grid, start, pair, size, number)
    proof one_more_slab(grid, earlier, pair, 2 * size, number)
    adopted
  })
}

// Returns the runs that stopped being roots, in the order that they did.
simd fn join(numbering: Numbering, edit cells: [u32], base: u32, seam: Int) -> List<u32> {
  spec grid = numbering.grid
  spec layer = grid.shape.layer_size()

  proved require layer <= seam <= grid.shape.voxel_count() - layer, starts_row(seam, layer)
  proved require can_join(grid, cells, base, seam)
  claim never panics
  claim is_joined(grid, cells, old cells, base, seam, seam + grid.shape.layer_size())
  claim keeps_parents(cells, old cells, base) and have_parents(cells, base, result)
  claim terminates

  layer_size = numbering.grid.shape.layer_size()
  var below = Window(), above = Window(), marks: Words = [0; window_words], adopted = List<u32>()
  var touching = Contacts(layer_size)
  for at in seam..seam + layer_size by window_size {
    // The contacts before this window have been joined, and no others.
    invariant is_joined(grid, cells, old cells, base, seam, at)

    count = min(seam + layer_size - at, window_size)
    below.read(numbering, at, count)
    above.read(numbering, at - layer_size, count)
    for word in 0..below.word_count { marks[word] = contact_starts(below, above, word) }
    proof contacts.marks_hold_window(grid, below, above, marks, seam, at, count)
    proof contacts.marks_are_few(
      grid,
      below,
      above,
      marks,
      seam - layer_size,
      at,
      count,
      seam + layer_size,
    )
    prove contacts.are_within(below, above, marks, base, u32(base + cells.size))
    touching.list(below, above, marks)
    unite(edit cells, base, touching, edit adopted)
    prove is_joined(grid, cells, old cells, base, seam, at + count)
  }

  adopted
}

inline fn unite(edit cells: [u32], base: u32, touching: Contacts, edit adopted: List<u32>) {
  proved require is_inside(cells, base), is_light(cells, base), base + cells.size <= u32.max_value()
  proved require touching.are_within(base, base + cells.size)
  proved require have_parents(cells, base, adopted)
  claim never panics
  claim is_inside(cells, base)
  claim keeps_parents(cells, old cells, base) and have_parents(cells, base, adopted)
  claim every group: Group {
    is_united(cells, old cells, base, group, touching.are_held(group, touching.count))
  }

  // The roots are far apart, and the unions' branches would have them fetched one at a time.
  for pair in touching.listed() {
    (a, b) = touching.runs(pair, base)
    cells.prefetch(Int(cells[a]) - base)
    cells.prefetch(Int(cells[b]) - base)
  }

  for i, pair in touching.listed() {
    invariant every group: Group {
      is_united(cells, old cells, base, group, touching.are_held(group, i))
    }

    (a, b) = touching.runs(pair, 0)
    (root_a, root_b) = (forest.parent(cells, base, a), forest.parent(cells, base, b))

    if forest.union(edit cells, base, root_a, root_b) is some(run) { adopted.push(u32(run)) }
  }
}
