part of seams

// The group is whole if it was before and it holds what was joined, and then weighs what it did.
spec fn is_united(cells: [u32], apart: [u32], base: Int, group: Group, is_held: Bool) -> Bool {
  is_whole(cells, base, group) == (is_whole(apart, base, group) and is_held)
    and if is_whole(cells, base, group) { weight(cells, base, group) == weight(apart, base, group) }
}

// The voxels `seam..end` have been joined to those above them.
spec fn is_joined(grid: Grid, cells: [u32], apart: [u32], base: Int, seam: Int, end: Int) -> Bool {
  cells.size == apart.size and is_inside(cells, base) and every group: Group {
    is_united(cells, apart, base, group, holds_above(grid, group, seam, end))
  }
}

// The cells have the runs on both sides of the seam, and room for their sizes.
spec fn can_join(grid: Grid, cells: [u32], base: Int, seam: Int) -> Bool {
  layer_size = grid.shape.layer_size()
  is_inside(cells, base)
    and is_light(cells, base)
    and base <= started(grid, seam - layer_size)
    and started(grid, seam + layer_size) <= base + cells.size <= u32.max_value()
}

proof fn halves_can_be_joined(grid: Grid, apart: [u32], first: Int, seam: Int, end: Int) {
  spec base = started(grid, first)
  spec middle = started(grid, seam) - base
  spec layer_size = grid.shape.layer_size()

  require 0 <= middle <= apart.size,
    first + layer_size <= seam,
    seam + layer_size <= end <= grid.shape.voxel_count()
  require is_slab(grid, apart[..middle], first, seam), is_slab(grid, apart[middle..], seam, end)

  claim can_join(grid, apart, base, seam)

  unfold is_slab(grid, apart[..middle], first, seam)
  forest.forest_splits(apart, base, middle)
  contacts.volume_has_room(grid, first, end)
  numbering.started_grows(grid, first, seam - layer_size)
  numbering.started_grows(grid, seam + layer_size, end)
}

// Each pair of slabs is one slab, or two that can be joined.
proof fn pair_can_be_joined(grid: Grid, start: [u32], size: Int, number: Int) {
  spec voxel_count = grid.shape.voxel_count()
  spec apart = cells_of(grid, start, 2 * size, number)
  spec first = cut(grid, 2 * size, number)
  spec seam = (2 * number + 1) * size
  spec end = cut(grid, 2 * size, number + 1)
  spec middle = started(grid, seam) - started(grid, first)
  spec layer_size = grid.shape.layer_size()

  require size > 0, starts_row(size, layer_size), 0 <= number < voxel_count.ceil_div(2 * size)
  require are_slabs(grid, start, size, voxel_count.ceil_div(size))

  claim if seam < voxel_count {
    0 <= middle <= apart.size
      and first + layer_size <= seam <= end - layer_size
      and is_slab(grid, apart[..middle], first, seam)
      and is_slab(grid, apart[middle..], seam, end)
      and can_join(grid, apart, started(grid, first), seam)
  } else {
    is_slab(grid, apart, first, end)
  }

  contacts.slabs_are_layers(grid.shape, size, 2 * number + 1)
  prove first == cut(grid, size, 2 * number) and end == cut(grid, size, 2 * number + 2)
  prove is_slab(
    grid,
    cells_of(grid, start, size, 2 * number),
    first,
    cut(grid, size, 2 * number + 1),
  )
  if seam < voxel_count {
    prove is_slab(grid, cells_of(grid, start, size, 2 * number + 1), seam, end)
    halves_can_be_joined(grid, apart, first, seam, end)
  }
}

proof fn halves_are_joined(
  grid: Grid,
  apart: [u32],
  cells: [u32],
  first: Int,
  seam: Int,
  end: Int,
) {
  spec base = started(grid, first)
  spec middle = started(grid, seam) - base
  spec layer_size = grid.shape.layer_size()

  require 0 <= middle <= apart.size, first + layer_size <= seam, seam + layer_size <= end
  require is_slab(grid, apart[..middle], first, seam), is_slab(grid, apart[middle..], seam, end)
  require is_joined(grid, cells, apart, base, seam, seam + layer_size)

  claim is_slab(grid, cells, first, end)

  forest.forest_splits(apart, base, middle)
}

proof fn pair_is_joined(grid: Grid, start: [u32], pair: [u32], size: Int, number: Int) {
  spec voxel_count = grid.shape.voxel_count()
  spec apart = cells_of(grid, start, 2 * size, number)
  spec first = cut(grid, 2 * size, number)
  spec seam = (2 * number + 1) * size
  spec end = cut(grid, 2 * size, number + 1)

  require size > 0,
    starts_row(size, grid.shape.layer_size()),
    0 <= number < voxel_count.ceil_div(2 * size)
  require are_slabs(grid, start, size, voxel_count.ceil_div(size))
  require if seam < voxel_count {
    is_joined(grid, pair, apart, started(grid, first), seam, seam + grid.shape.layer_size())
  } else {
    pair == apart
  }

  claim is_slab(grid, pair, first, end)

  pair_can_be_joined(grid, start, size, number)
  if seam < voxel_count { halves_are_joined(grid, apart, pair, first, seam, end) }
}

proof fn one_slab_is_left(grid: Grid, joined: [u32], cells: [u32], size: Int) {
  spec voxel_count = grid.shape.voxel_count()

  require size >= voxel_count, are_slabs(grid, joined, size, voxel_count.ceil_div(size))
  require are_same_trees(cells, joined, 0)

  claim is_slab(grid, cells, 0, voxel_count)

  prove voxel_count.ceil_div(size) == 1 and cells_of(grid, joined, size, 0) == joined
  prove is_slab(grid, joined, 0, voxel_count)
  forest.same_trees_weigh_the_same(cells, joined, 0)
}

// A pass that finishes its own slab, and changes no cell before it, adds one to those that are
// done.
pub proof fn one_more_slab(grid: Grid, cells: [u32], slab: [u32], size: Int, number: Int) {
  spec from = started(grid, cut(grid, size, number))
  spec to = started(grid, cut(grid, size, number + 1))

  require size > 0, number >= 0, are_slabs(grid, cells, size, number)
  require is_slab(grid, slab, cut(grid, size, number), cut(grid, size, number + 1))

  claim from <= to <= cells.size
    and are_slabs(grid, cells[..from] + slab + cells[to..], size, number + 1)

  spec after = cells[..from] + slab + cells[to..]
  prove every earlier in 0..number {
    cells_of(grid, after, size, earlier) == cells_of(grid, cells, size, earlier)
  } by {
    numbering.cuts_are_in_order(grid, size, earlier + 1, number)
  }
}
