// Union-find with one 32-bit cell for each run.
//
// A tree's root is always its first run, so a parent comes before its children, and the root
// doesn't depend on the order of the unions. That leaves room for a number in the root's own cell:
//
//     cell < run     The cell is the run's parent.
//     cell >= run    The run is a root.
//
// While a slab is being linked, a root's cell is just the run. Once it's been measured, its tree
// has `cell - run + 1` voxels. In the end, the cell is the region's name. Both of those fit, since
// a run's number is at most that of its first voxel, and none of its tree comes before that.
//
// A thread sees only its own part of the cells, so each function takes `base`, the number of the
// run at `cells[0]`. Runs keep the numbers that they have in the whole grid.

part proofs/forest

// Any set of runs. The claims describe a forest by the groups that none of its trees reaches out
// of, since two runs are in one tree exactly when no such group has just one of them.
internal spec data Group { members: List<Bool> }

internal spec fn Group.has(self, run: Int) -> Bool {
  opaque
  0 <= run < @members.size and @members[run]
}

// What some voxels of a run add to the group's size.
internal spec fn Group.share(self, run: Int, voxels: Int) -> Int {
  if @has(run) { voxels } else { 0 }
}

// The group has all of each tree, or none of it.
internal spec fn is_whole(cells: [u32], base: Int, group: Group) -> Bool {
  every i, cell in cells { group.has(base + i) == group.has(min(cell, base + i)) }
}

// The sizes of the roots that are in the group, added up.
internal spec fn weight(cells: [u32], base: Int, group: Group) -> Int {
  if cells.size == 0 { return 0 }

  last = cells.size - 1
  weight(cells[..last], base, group) + own_weight(cells[last], base + last, group)
}

internal spec fn own_weight(cell: Int, run: Int, group: Group) -> Int {
  if cell >= run and group.has(run) { cell - run + 1 } else { 0 }
}

// Only the paths may differ, and not which runs are in a tree, which are roots, or what those hold.
internal spec fn are_same_trees(cells: [u32], others: [u32], base: Int) -> Bool {
  cells.size == others.size
    and (every i, cell in cells { cell == others[i] or max(cell, others[i]) < base + i })
    and (every group: Group {
      is_whole(cells, base, group) == is_whole(others, base, group)
    })
}

// Each of the runs is in the cells, and isn't a root.
internal spec fn have_parents(cells: [u32], base: Int, runs: [u32]) -> Bool {
  every run in runs { base <= run < base + cells.size and cells[run - base] < run }
}

// No run that had a parent has become a root.
internal spec fn keeps_parents(cells: [u32], before: [u32], base: Int) -> Bool {
  cells.size == before.size and every i, cell in before { cell >= base + i or cells[i] < base + i }
}

// No run points outside the cells.
internal spec fn is_inside(cells: [u32], base: Int) -> Bool {
  every cell in cells { cell >= base }
}

// This many voxels can be added to the number of the group's first run.
internal spec fn Group.has_room(self, voxels: Int) -> Bool {
  every first: u32 {
    if @is_from(first) { first + voxels <= u32.max_value() }
  }
}

internal spec fn Group.is_from(self, first: Int) -> Bool {
  every run in 0..first { not @has(run) }
}

// However the trees are joined, their sizes will fit in the roots' cells.
internal spec fn is_light(cells: [u32], base: Int) -> Bool {
  every group: Group {
    if is_whole(cells, base, group) { group.has_room(weight(cells, base, group)) }
  }
}

// A run's root, in the cells of a whole grid.
pub spec fn root_of(cells: [u32], run: Int) -> Int {
  decreases run
  claim result <= run
  claim if 0 <= run < cells.size { result >= 0 and cells[result] >= result }

  if 0 <= run < cells.size and cells[run] < run { root_of(cells, cells[run]) } else { run }
}

// A root is its own parent.
pub inline fn parent(cells: [u32], base: Int, run: Int) -> Int { min(Int(cells[run - base]), run) }

internal inline fn tree_size(cells: [u32], base: Int, root: Int) -> Int {
  Int(cells[root - base]) - root + 1
}

// Returns a run's root, and halves the path to it. Only the run and its ancestors are changed.
internal inline fn find(edit cells: [u32], base: Int, run: Int) -> Int {
  proved require is_inside(cells, base),
    0 <= base <= run < base + cells.size,
    base <= u32.max_value()
  claim never panics
  claim is_inside(cells, base)
  claim base <= result <= run < base + cells.size and cells[result - base] >= result
  claim every group: Group {
    if is_whole(cells, base, group) { group.has(result) == group.has(run) }
  }

  claim are_same_trees(cells, old cells, base)

  var at = run
  loop {
    invariant are_same_trees(cells, old cells, base)

    above = parent(cells, base, at)
    two_above = parent(cells, base, above)
    if two_above == above { return above }
    cells[at - base] = u32(two_above)
    at = two_above
  }
}

// Points a run that isn't a root at its grandparent.
internal inline fn skip_parent(edit cells: [u32], run: Int) {
  proved require 0 <= run < cells.size, cells[run] < run
  claim are_same_trees(cells, old cells, 0)

  cells[run] = u32(parent(cells, 0, cells[run]))
}

// Joins two trees that have been measured. Returns the run that's no longer a root, if there's one.
internal inline fn union(edit cells: [u32], base: Int, a: Int, b: Int) -> Int? {
  proved require is_inside(cells, base), is_light(cells, base), 0 <= base <= u32.max_value()
  proved require base <= min(a, b), max(a, b) < base + cells.size
  claim never panics
  claim is_inside(cells, base) and keeps_parents(cells, old cells, base)
  claim if result is some(run) { base <= run <= max(a, b) and cells[run - base] < run }

  // Those two trees become one, and no others do.
  claim every group: Group {
    is_whole(cells, base, group)
      == (is_whole(old cells, base, group) and group.has(a) == group.has(b))
  }

  // Each tree's size is the sum of those that it was made from.
  claim every group: Group {
    if is_whole(cells, base, group) { weight(cells, base, group) == weight(old cells, base, group) }
  }

  root_a = find(edit cells, base, a)
  proof same_trees_weigh_the_same(cells, old cells, base)
  spec halfway = cells
  root_b = find(edit cells, base, b)
  proof same_trees_weigh_the_same(cells, halfway, base)
  if root_a == root_b { return none }

  first = min(root_a, root_b)
  later = max(root_a, root_b)
  spec apart = cells
  proof sizes_have_room(cells, base, first, later)
  cells[first - base] += u32(tree_size(cells, base, later))
  proof one_cell_changes(apart, cells, base, first - base)
  spec grown = cells
  cells[later - base] = u32(first)
  proof one_cell_changes(grown, cells, base, later - base)
  proof adoption_joins_trees(apart, cells, base, first, later)
  later
}

// Adds voxels to the tree whose root is at `cells[at]`.
internal inline fn grow(edit cells: [u32], base: u32, at: Int, voxels: u32) {
  proved require 0 <= at < cells.size, cells[at] >= base + at
  proved require every group: Group {
    if is_whole(cells, base, group) {
      group.has_room(weight(cells, base, group) + group.share(base + at, voxels))
    }
  }

  claim never panics
  claim cells == (old cells).with_item_at(at, cells[at])
  claim cells[at] == (old cells)[at] + voxels
  claim every group: Group {
    weight(cells, base, group) == weight(old cells, base, group) + group.share(base + at, voxels)
  }

  proof root_has_room(cells, base, at, voxels)
  cells[at] += voxels
}

// Two runs whose trees have yet to be joined.
internal type Link { internal readonly later: u32, internal readonly earlier: u32 }
  claim @earlier <= @later

internal inline fn Link.between(a: u32, b: u32) -> Link {
  Link { later: max(a, b), earlier: min(a, b) }
}

// The group has both ends of each link, or neither.
internal spec fn holds_links(group: Group, links: [Link], from: Int, to: Int) -> Bool {
  require 0 <= from, to <= links.size

  every i in from..to { group.has(links[i].later) == group.has(links[i].earlier) }
}

internal spec fn are_links_within(links: [Link], count: Int, low: Int, high: Int) -> Bool {
  every i in 0..min(count, links.size) { low <= links[i].earlier and links[i].later < high }
}

// No tree reaches outside the cells, and no root has been given a size yet.
internal spec fn is_unmeasured(cells: [u32], base: Int) -> Bool {
  every i, cell in cells { base <= cell <= base + i }
}

// Joins the trees of each link, before any has been measured. It uses the links up.
//
// This is Rem's algorithm, with the links taking turns at one step each, so that no branch depends
// on how long a path is. A step gives the later run the earlier of its grandparent and its partner,
// and leaves those two to be joined. With its parent instead, two paths whose runs alternate would
// never get shorter, and every link between them would have to walk them to the end.
internal simd fn union_all(edit cells: [u32], base: u32, edit links: [Link]) {
  spec start = old cells
  spec asked = old links

  proved require is_unmeasured(cells, base),
    are_links_within(links, links.size, base, base + cells.size)

  // The trees of each link become one, and no others do.
  claim every group: Group {
    is_whole(cells, base, group)
      == (is_whole(start, base, group) and holds_links(group, asked, 0, asked.size))
  }

  claim is_unmeasured(cells, base)
  claim terminates
  claim never panics

  var count = links.size
  spec var limit = 1 << 33
  while count > 0 {
    // The trees and the links that are left always join just what was asked for.
    invariant every group: Group {
      (is_whole(cells, base, group) and holds_links(group, links, 0, count))
        == (is_whole(start, base, group) and holds_links(group, asked, 0, asked.size))
    }

    invariant is_unmeasured(cells, base) and are_links_within(links, count, base, base + cells.size)
    invariant every j in 0..count { links[j].later + links[j].earlier < limit }
    decreases limit

    var kept = 0
    for i in 0..count {
      invariant every group: Group {
        is_pending(cells, base, links, kept, i, count, group)
          == (is_whole(start, base, group) and holds_links(group, asked, 0, asked.size))
      }

      (later, earlier) = (links[i].later, links[i].earlier)
      above = u32(parent(cells, base, parent(cells, base, later)))
      cells[Int(later) - base] = min(above, earlier)
      links[kept] = Link.between(above, earlier)
      kept += Int((above != later) & (above != earlier))
    }

    count = kept
    spec limit -= 1
  }
}
