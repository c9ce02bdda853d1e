part of forest

internal proof fn skipping_keeps_trees(cells: [u32], base: Int, run: Int) {
  require base <= run < base + cells.size, base <= cells[run - base] < run

  spec above = cells[run - base]
  spec skipped = cells.with_item_at(run - base, min(cells[above - base], above))

  claim are_same_trees(skipped, cells, base)
}

internal proof fn same_trees_weigh_the_same(cells: [u32], others: [u32], base: Int) {
  require are_same_trees(cells, others, base)
  claim every group: Group { weight(cells, base, group) == weight(others, base, group) }
}

internal proof fn one_cell_changes(before: [u32], after: [u32], base: Int, at: Int) {
  require before.size == after.size, 0 <= at < before.size
  require every i, cell in before { i == at or cell == after[i] }
  claim every group: Group {
    weight(after, base, group) - own_weight(after[at], base + at, group)
      == weight(before, base, group) - own_weight(before[at], base + at, group)
  }

  if at < before.size - 1 {
    one_cell_changes(before[..before.size - 1], after[..before.size - 1], base, at)
  }
}

proof fn adoption_joins_trees(before: [u32], after: [u32], base: Int, first: Int, later: Int) {
  require before.size == after.size, base <= first < later < base + before.size
  require before[first - base] >= first, before[later - base] >= later
  require after[first - base] >= first, after[later - base] == first
  require every i, cell in before { base + i == first or base + i == later or cell == after[i] }
  claim every group: Group {
    is_whole(after, base, group)
      == (is_whole(before, base, group) and group.has(first) == group.has(later))
  }
}

// The group is whole, and holds the links that were kept, and those that have yet to take a step.
spec fn is_pending(
  cells: [u32],
  base: Int,
  links: [Link],
  kept: Int,
  next: Int,
  count: Int,
  group: Group,
) -> Bool {
  require kept <= links.size, 0 <= next, count <= links.size

  is_whole(cells, base, group)
    and holds_links(group, links, 0, kept)
    and holds_links(group, links, next, count)
}

// The cells can be cut in two anywhere, and each part looked at alone.
internal proof fn forest_splits(cells: [u32], base: Int, at: Int) {
  require 0 <= at <= cells.size
  claim every group: Group {
    is_whole(cells, base, group)
      == (is_whole(cells[..at], base, group) and is_whole(cells[at..], base + at, group))
  }

  claim every group: Group {
    weight(cells, base, group)
      == weight(cells[..at], base, group) + weight(cells[at..], base + at, group)
  }
}

internal spec fn tree_of(cells: [u32], root: Int) -> Group {
  opaque
  Group { members: range_list(0, cells.size).map(run => root_of(cells, run) == root) }
}

internal proof fn tree_is_whole(cells: [u32], root: Int) {
  claim every run in 0..cells.size {
    tree_of(cells, root).has(run) == (root_of(cells, run) == root)
  }

  claim is_whole(cells, 0, tree_of(cells, root))
}

internal proof fn root_is_inside(cells: [u32], group: Group, run: Int) {
  require is_whole(cells, 0, group)
  decreases run
  claim group.has(root_of(cells, run)) == group.has(run)

  if 0 <= run < cells.size and cells[run] < run { root_is_inside(cells, group, cells[run]) }
}

internal proof fn tree_weighs_its_root(cells: [u32], root: Int, end: Int) {
  require 0 <= root < cells.size, cells[root] >= root, 0 <= end <= cells.size
  decreases end
  claim weight(cells[..end], 0, tree_of(cells, root))
    == if root < end { cells[root] - root + 1 } else { 0 }

  if end > 0 { tree_weighs_its_root(cells, root, end - 1) }
}

// Whether a run's root is `first` or a later run.
spec fn is_rooted_from(cells: [u32], base: Int, first: Int, run: Int) -> Bool {
  decreases run - base
  claim if result { run >= first }

  if base <= run < base + cells.size and base <= cells[run - base] < run {
    is_rooted_from(cells, base, first, cells[run - base])
  } else if base <= run < base + cells.size {
    min(cells[run - base], run) >= first
  } else {
    run >= first
  }
}

spec fn trees_from(cells: [u32], base: Int, first: Int) -> Group {
  opaque
  Group {
    members: range_list(0, base + cells.size).map(run => is_rooted_from(cells, base, first, run)),
  }
}

proof fn later_trees_are_whole(cells: [u32], base: Int, first: Int) {
  spec group = trees_from(cells, base, first)

  require 0 <= base <= first <= base + cells.size

  claim is_whole(cells, base, group) and group.is_from(first)
  claim every i, cell in cells {
    if cell >= base + i >= first { group.has(base + i) }
  }
}

proof fn weight_has_both(cells: [u32], base: Int, group: Group, a: Int, b: Int) {
  require a != b
  claim weight(cells, base, group)
    >= (if 0 <= a < cells.size { own_weight(cells[a], base + a, group) } else { 0 })
      + (if 0 <= b < cells.size { own_weight(cells[b], base + b, group) } else { 0 })

  if cells.size > 0 { weight_has_both(cells[..cells.size - 1], base, group, a, b) }
}

proof fn sizes_have_room(cells: [u32], base: Int, first: Int, later: Int) {
  require is_light(cells, base), 0 <= base <= first < later < base + cells.size
  require cells[first - base] >= first, cells[later - base] >= later
  claim cells[first - base] + (cells[later - base] - later + 1) < u32.max_value()

  spec group = trees_from(cells, base, first)
  later_trees_are_whole(cells, base, first)
  weight_has_both(cells, base, group, first - base, later - base)
}

proof fn root_has_room(cells: [u32], base: u32, at: Int, voxels: u32) {
  require 0 <= at < cells.size, cells[at] >= base + at
  require every group: Group {
    if is_whole(cells, base, group) {
      group.has_room(weight(cells, base, group) + group.share(base + at, voxels))
    }
  }

  claim cells[at] + voxels < u32.max_value()

  later_trees_are_whole(cells, base, base + at)
}
