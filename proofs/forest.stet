part of forest

internal proof fn skipping_keeps_trees(cells: [u32], base: Int, run: Int) {
  require base <= run < base + cells.size, base <= cells[run - base] < run

  spec above = cells[run - base]
  spec skipped = cells.with_item_at(run - base, min(cells[above - base], above))

  claim are_same_trees(skipped, cells, base) by {
    prove every group: Group {
      is_whole(skipped, base, group) == is_whole(cells, base, group)
    } by {
      prove skipped[above - base] == cells[above - base]
      prove skipped[run - base] == min(cells[above - base], above)
    }
  }
}

internal proof fn same_trees_weigh_the_same(cells: [u32], others: [u32], base: Int) {
  require are_same_trees(cells, others, base)
  claim every group: Group { weight(cells, base, group) == weight(others, base, group) } by {
    same_roots_weigh_the_same(cells, others, base, group)
  }
}

proof fn same_roots_weigh_the_same(cells: [u32], others: [u32], base: Int, group: Group) {
  require cells.size == others.size
  require every i, cell in cells { cell == others[i] or max(cell, others[i]) < base + i }
  claim weight(cells, base, group) == weight(others, base, group)

  if cells.size > 0 {
    same_roots_weigh_the_same(cells[..cells.size - 1], others[..cells.size - 1], base, group)
  }
}

internal proof fn one_cell_changes(before: [u32], after: [u32], base: Int, at: Int) {
  require before.size == after.size, 0 <= at < before.size
  require every i, cell in before { i == at or cell == after[i] }
  claim every group: Group {
    weight(after, base, group) - own_weight(after[at], base + at, group)
      == weight(before, base, group) - own_weight(before[at], base + at, group)
  }

  if at < before.size - 1 {
    one_cell_changes(before[..before.size - 1], after[..before.size - 1], base, at)
  } else {
    prove before[..at] == after[..at]
  }
}

proof fn adoption_joins_trees(before: [u32], after: [u32], base: Int, first: Int, later: Int) {
  require before.size == after.size, base <= first < later < base + before.size
  require before[first - base] >= first, before[later - base] >= later
  require after[first - base] >= first, after[later - base] == first
  require every i, cell in before { base + i == first or base + i == later or cell == after[i] }
  claim every group: Group {
    is_whole(after, base, group)
      == (is_whole(before, base, group) and group.has(first) == group.has(later))
  }
}

// The group is whole, and holds the links that were kept, and those that have yet to take a step.
spec fn is_pending(
  cells: [u32],
  base: Int,
  links: [Link],
  kept: Int,
  next: Int,
  count: Int,
  group: Group,
) -> Bool {
  require kept <= links.size, 0 <= next, count <= links.size

  is_whole(cells, base, group)
    and holds_links(group, links, 0, kept)
    and holds_links(group, links, next, count)
}

proof fn step_keeps_links(
  cells: [u32],
  new_cells: [u32],
  base: Int,
  links: [Link],
  new_links: [Link],
  kept: Int,
  i: Int,
  count: Int,
  above: u32,
) {
  require 0 <= kept <= i < count <= links.size

  spec later = links[i].later
  spec earlier = links[i].earlier

  require base <= later < base + cells.size

  spec between = min(cells[later - base], later)

  require base <= between, above == min(cells[between - base], between)
  require new_cells == cells.with_item_at(later - base, min(above, earlier))
  require new_links == links.with_item_at(kept, Link.between(above, earlier))

  spec new_kept = kept + Int(above != later and above != earlier)

  claim every group: Group {
    is_pending(new_cells, base, new_links, new_kept, i + 1, count, group)
      == is_pending(cells, base, links, kept, i, count, group)
  } by {
    prove new_cells[later - base] == min(above, earlier)
    prove between == later or new_cells[between - base] == cells[between - base]
    prove (is_whole(new_cells, base, group)
        and (above == later or group.has(above) == group.has(earlier)))
      == (is_whole(cells, base, group) and group.has(later) == group.has(earlier))
    prove new_links[kept] == Link.between(above, earlier)
  }
}

// The cells can be cut in two anywhere, and each part looked at alone.
internal proof fn forest_splits(cells: [u32], base: Int, at: Int) {
  require 0 <= at <= cells.size
  claim every group: Group {
    is_whole(cells, base, group)
      == (is_whole(cells[..at], base, group) and is_whole(cells[at..], base + at, group))
  }

  claim every group: Group {
    weight(cells, base, group)
      == weight(cells[..at], base, group) + weight(cells[at..], base + at, group)
  } by {
    weight_splits(cells, base, at, group)
  }
}

proof fn weight_splits(cells: [u32], base: Int, at: Int, group: Group) {
  require 0 <= at <= cells.size
  claim weight(cells, base, group)
    == weight(cells[..at], base, group) + weight(cells[at..], base + at, group)

  if at < cells.size {
    spec most = cells[..cells.size - 1]
    weight_splits(most, base, at, group)
    prove most[..at] == cells[..at] and most[at..] == cells[at..][..cells.size - at - 1]
  }
}

internal spec fn tree_of(cells: [u32], root: Int) -> Group {
  opaque
  Group { members: range_list(0, cells.size).map(run => root_of(cells, run) == root) }
}

internal proof fn tree_is_whole(cells: [u32], root: Int) {
  claim every run in 0..cells.size {
    tree_of(cells, root).has(run) == (root_of(cells, run) == root)
  }

  claim is_whole(cells, 0, tree_of(cells, root))

  prove every run in 0..cells.size {
    tree_of(cells, root).has(run) == (root_of(cells, run) == root)
  }
}

internal proof fn root_is_inside(cells: [u32], group: Group, run: Int) {
  require is_whole(cells, 0, group)
  decreases run
  claim group.has(root_of(cells, run)) == group.has(run)

  if 0 <= run < cells.size and cells[run] < run { root_is_inside(cells, group, cells[run]) }
}

internal proof fn tree_weighs_its_root(cells: [u32], root: Int, end: Int) {
  require 0 <= root < cells.size, cells[root] >= root, 0 <= end <= cells.size
  decreases end
  claim weight(cells[..end], 0, tree_of(cells, root))
    == if root < end { cells[root] - root + 1 } else { 0 }

  if end > 0 {
    tree_weighs_its_root(cells, root, end - 1)
    tree_is_whole(cells, root)
    prove cells[..end][..end - 1] == cells[..end - 1]
  }
}

// Whether a run's root is `first` or a later run.
spec fn is_rooted_from(cells: [u32], base: Int, first: Int, run: Int) -> Bool {
  decreases run - base
  claim if result { run >= first }

  if base <= run < base + cells.size and base <= cells[run - base] < run {
    is_rooted_from(cells, base, first, cells[run - base])
  } else if base <= run < base + cells.size {
    min(cells[run - base], run) >= first
  } else {
    run >= first
  }
}

spec fn trees_from(cells: [u32], base: Int, first: Int) -> Group {
  opaque
  Group {
    members: range_list(0, base + cells.size).map(run => is_rooted_from(cells, base, first, run)),
  }
}

proof fn later_trees_are_whole(cells: [u32], base: Int, first: Int) {
  spec group = trees_from(cells, base, first)

  require 0 <= base <= first <= base + cells.size

  claim is_whole(cells, base, group) and group.is_from(first)
  claim every i, cell in cells {
    if cell >= base + i >= first { group.has(base + i) }
  }

  prove every run in 0..base + cells.size {
    group.has(run) == is_rooted_from(cells, base, first, run)
  }
}

proof fn weight_has_both(cells: [u32], base: Int, group: Group, a: Int, b: Int) {
  require a != b
  claim weight(cells, base, group)
    >= (if 0 <= a < cells.size { own_weight(cells[a], base + a, group) } else { 0 })
      + (if 0 <= b < cells.size { own_weight(cells[b], base + b, group) } else { 0 })

  if cells.size > 0 { weight_has_both(cells[..cells.size - 1], base, group, a, b) }
}

proof fn sizes_have_room(cells: [u32], base: Int, first: Int, later: Int) {
  require is_light(cells, base), 0 <= base <= first < later < base + cells.size
  require cells[first - base] >= first, cells[later - base] >= later
  claim cells[first - base] + (cells[later - base] - later + 1) < u32.max_value()

  spec group = trees_from(cells, base, first)
  later_trees_are_whole(cells, base, first)
  weight_has_both(cells, base, group, first - base, later - base)
  prove group.is_from(u32(first)) and group.has_room(weight(cells, base, group))
}

proof fn root_has_room(cells: [u32], base: u32, at: Int, voxels: u32) {
  require 0 <= at < cells.size, cells[at] >= base + at
  require every group: Group {
    if is_whole(cells, base, group) {
      group.has_room(weight(cells, base, group) + group.share(base + at, voxels))
    }
  }

  claim cells[at] + voxels < u32.max_value()

  spec later = trees_from(cells, base, base + at)
  later_trees_are_whole(cells, base, base + at)
  weight_has_both(cells, base, later, at, -1)
  prove later.is_from(u32(base + at)) and later.has_room(weight(cells, base, later) + voxels)
}
