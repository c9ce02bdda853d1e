// Shows that the trees of a finished forest are the grid's regions, as rules.stet defines those.

import ../../grid { Grid }
import ../../rules { Trail, are_linked, are_neighbours, is_label, is_name, size_of }
import ../../shape { Shape }
import ../contacts { has_behind, holds, is_sealed, volume }
import ../forest { Group, is_whole, root_of, weight }
import ../numbering { run_of, started, starts_row, starts_run }
import ../seams { is_slab }

// A voxel's place, as the labeller sees it.
pub proof fn place_is_known(shape: Shape, voxel: Int) {
  require 0 <= voxel < shape.voxel_count()

  spec at = shape.position_of(voxel)

  claim (at.x == 0) == starts_row(voxel, shape.width)
  claim (at.y > 0) == has_behind(shape, voxel)
  claim (at.z == 0) == (voxel < shape.layer_size())
  claim (at.z == shape.height - 1) == (voxel >= shape.voxel_count() - shape.layer_size())

  spec in_layer = at.y * shape.width + at.x
  prove 0 <= in_layer < shape.layer_size() and voxel == at.z * shape.layer_size() + in_layer
}

proof fn place_is_unique(shape: Shape, x: Int, y: Int, z: Int) {
  require shape.has(x, y, z)

  spec at = shape.position_of(shape.index_of(x, y, z))

  claim at.x == x and at.y == y and at.z == z

  index_splits(z * shape.depth + y, x, shape.width)
}

// `b` is the voxel before `a` in its row, or the one behind it, or the one above it.
spec fn comes_next_to(shape: Shape, a: Int, b: Int) -> Bool {
  (b == a - 1 and not starts_row(a, shape.width))
    or (b == a - shape.width and has_behind(shape, a))
    or b == a - shape.layer_size()
}

proof fn neighbours_are_next(shape: Shape, a: Int, b: Int) {
  require 0 <= a < shape.voxel_count(), 0 <= b < shape.voxel_count()
  claim are_neighbours(shape, a, b) == (comes_next_to(shape, a, b) or comes_next_to(shape, b, a))

  next_is_one_step(shape, a, b)
  next_is_one_step(shape, b, a)
}

proof fn next_is_one_step(shape: Shape, a: Int, b: Int) {
  require 0 <= a < shape.voxel_count(), 0 <= b < shape.voxel_count()

  spec p = shape.position_of(a)
  spec q = shape.position_of(b)

  claim (b == a - 1 and not starts_row(a, shape.width))
      == (q.x == p.x - 1 and q.y == p.y and q.z == p.z) by {
    if p.x > 0 { place_is_unique(shape, p.x - 1, p.y, p.z) }
  }

  claim (b == a - shape.width and has_behind(shape, a))
      == (q.x == p.x and q.y == p.y - 1 and q.z == p.z) by {
    if p.y > 0 { place_is_unique(shape, p.x, p.y - 1, p.z) }
  }

  claim (b == a - shape.layer_size()) == (q.x == p.x and q.y == p.y and q.z == p.z - 1) by {
    if p.z > 0 { place_is_unique(shape, p.x, p.y, p.z - 1) }
  }

  place_is_known(shape, a)
}

internal proof fn pore_links_itself(grid: Grid, voxel: Int) {
  require grid.is_pore(voxel)
  claim are_linked(grid, voxel, voxel)

  prove Trail { voxels: [voxel] }.leads(grid, voxel, voxel)
}

proof fn link_goes_on(grid: Grid, a: Int, b: Int, c: Int) {
  require are_linked(grid, a, b), are_neighbours(grid.shape, b, c), grid.is_pore(c)
  claim are_linked(grid, a, c)

  prove every trail: Trail {
    if trail.leads(grid, a, b) { are_linked(grid, a, c) }
  } by {
    prove Trail { voxels: trail.voxels + [c] }.leads(grid, a, c)
  }
}

proof fn next_is_linked_alike(grid: Grid, from: Int, a: Int, b: Int) {
  require grid.is_pore(a), grid.is_pore(b), comes_next_to(grid.shape, a, b)
  claim are_linked(grid, from, a) == are_linked(grid, from, b)

  neighbours_are_next(grid.shape, b, a)
  if are_linked(grid, from, a) { link_goes_on(grid, from, a, b) }
}

// Where a run starts, if that's before `end`.
pub spec fn first_voxel(grid: Grid, run: Int, end: Int) -> Int {
  claim if 0 <= run < started(grid, end) {
    0 <= result < end and starts_run(grid, result) and started(grid, result) == run
  }

  if end <= 0 or started(grid, end - 1) <= run { end - 1 } else { first_voxel(grid, run, end - 1) }
}

spec fn start_of(grid: Grid, run: Int) -> Int { first_voxel(grid, run, grid.shape.voxel_count()) }

// An empty voxel's run is one of the grid's, and is linked to all that its first voxel is.
pub proof fn pore_has_a_run(grid: Grid, from: Int, voxel: Int) {
  require grid.is_pore(voxel)
  decreases voxel
  claim 0 <= run_of(grid, voxel) < started(grid, grid.shape.voxel_count())
  claim are_linked(grid, from, voxel) == are_linked(grid, from, start_of(grid, run_of(grid, voxel)))

  if starts_run(grid, voxel) {
    spec start = start_of(grid, run_of(grid, voxel))
    numbering.started_grows(
      grid,
      min(start, voxel) + 1,
      max(max(start, voxel), min(start, voxel) + 1),
    )
  } else {
    pore_has_a_run(grid, from, voxel - 1)
    next_is_linked_alike(grid, from, voxel, voxel - 1)
  }
}

// The runs that are linked to a voxel.
spec fn linked_runs(grid: Grid, from: Int) -> Group {
  runs = range_list(0, started(grid, grid.shape.voxel_count()))
  Group { members: runs.map(run => are_linked(grid, from, start_of(grid, run))) }
}

proof fn linked_runs_are_sealed(grid: Grid, from: Int) {
  spec group = linked_runs(grid, from)
  spec shape = grid.shape

  claim is_sealed(grid, group, 0, shape.voxel_count())
  claim every voxel in 0..shape.voxel_count() {
    if grid.is_pore(voxel) {
      group.has(run_of(grid, voxel)) == are_linked(grid, from, voxel)
    }
  }

  prove every voxel in 0..shape.voxel_count() {
    if grid.is_pore(voxel) {
      group.has(run_of(grid, voxel)) == are_linked(grid, from, voxel)
    }
  } by {
    pore_has_a_run(grid, from, voxel)
  }

  prove every a in 0..shape.voxel_count() {
    every b in 0..a {
      if comes_next_to(shape, a, b) { holds(grid, group, a, b) }
    }
  } by {
    next_is_linked_alike(grid, from, a, b)
  }
}

// No trail leads out of a sealed group.
proof fn links_stay_inside(grid: Grid, group: Group, a: Int, b: Int) {
  require is_sealed(grid, group, 0, grid.shape.voxel_count()), are_linked(grid, a, b)
  claim grid.is_pore(a) and grid.is_pore(b) and holds(grid, group, a, b)

  prove every trail: Trail {
    if trail.leads(grid, a, b) {
      grid.is_pore(a) and grid.is_pore(b) and holds(grid, group, a, b)
    }
  } by {
    trail_stays_inside(grid, group, trail, a, b, trail.voxels.size - 1)
  }
}

proof fn trail_stays_inside(grid: Grid, group: Group, trail: Trail, a: Int, b: Int, steps: Int) {
  require is_sealed(grid, group, 0, grid.shape.voxel_count()), trail.leads(grid, a, b)
  require 0 <= steps < trail.voxels.size
  decreases steps
  claim grid.is_pore(a)
    and grid.is_pore(trail.voxels[steps])
    and holds(grid, group, a, trail.voxels[steps])

  if steps > 0 {
    spec (last, next) = (trail.voxels[steps - 1], trail.voxels[steps])
    trail_stays_inside(grid, group, trail, a, b, steps - 1)
    neighbours_are_next(grid.shape, last, next)
  }
}

pub proof fn links_go_both_ways(grid: Grid, a: Int, b: Int) {
  require are_linked(grid, a, b)
  claim grid.is_pore(a) and grid.is_pore(b) and are_linked(grid, b, a)

  linked_runs_are_sealed(grid, b)
  links_stay_inside(grid, linked_runs(grid, b), a, b)
  pore_links_itself(grid, b)
}

internal proof fn links_join(grid: Grid, a: Int, b: Int, c: Int) {
  require are_linked(grid, a, b), are_linked(grid, b, c)
  claim are_linked(grid, a, c)

  linked_runs_are_sealed(grid, a)
  links_stay_inside(grid, linked_runs(grid, a), b, c)
}

// The rules leave a voxel only one label.
pub proof fn label_is_unique(grid: Grid, voxel: Int, label: Int?, other: Int?) {
  require is_label(grid, voxel, label), is_label(grid, voxel, other)
  claim label == other

  if label is some(name) { links_go_both_ways(grid, name, voxel) }
  if label is some(a) and other is some(b) {
    links_join(grid, a, voxel, b)
    links_join(grid, b, voxel, a)
  }
}

pub proof fn labels_are_shared(grid: Grid, a: Int, b: Int, label: Int?, other: Int?) {
  require is_label(grid, a, label), is_label(grid, b, other)
  claim are_linked(grid, a, b) == (label is not none and label == other)

  if are_linked(grid, a, b) { links_go_both_ways(grid, a, b) }
  if label is some(name) {
    if are_linked(grid, a, b) {
      links_join(grid, name, a, b)
      label_is_unique(grid, b, label, other)
    } else if other == name {
      // Then they'd be linked after all, by way of the voxel that they're named after.
      links_join(grid, a, name, b)
    }
  }
}

pub spec fn root_under(grid: Grid, cells: [u32], voxel: Int) -> Int {
  root_of(cells, run_of(grid, voxel))
}

// Two voxels are linked exactly when they're empty and their runs are in one tree.
pub proof fn trees_are_regions(grid: Grid, cells: [u32], a: Int, b: Int) {
  require is_slab(grid, cells, 0, grid.shape.voxel_count())
  claim are_linked(grid, a, b)
    == (grid.is_pore(a)
      and grid.is_pore(b)
      and root_under(grid, cells, a) == root_under(grid, cells, b))

  if are_linked(grid, a, b) {
    spec tree = forest.tree_of(cells, root_under(grid, cells, a))
    forest.tree_is_whole(cells, root_under(grid, cells, a))
    links_stay_inside(grid, tree, a, b)
    pore_has_a_run(grid, a, a)
  } else if grid.is_pore(a) and grid.is_pore(b) {
    linked_runs_are_sealed(grid, a)
    pore_links_itself(grid, a)
    forest.root_is_inside(cells, linked_runs(grid, a), run_of(grid, a))
  }
}

// A voxel is a name exactly when it's the first of a root.
pub proof fn roots_are_names(grid: Grid, cells: [u32], voxel: Int) {
  spec run = started(grid, voxel)

  require is_slab(grid, cells, 0, grid.shape.voxel_count())

  claim is_name(grid, voxel) == (starts_run(grid, voxel) and run < cells.size and cells[run] >= run)

  if grid.is_pore(voxel) {
    pore_has_a_run(grid, voxel, voxel)
    if starts_run(grid, voxel) and cells[run] >= run {
      prove every earlier in 0..voxel { not are_linked(grid, earlier, voxel) } by {
        trees_are_regions(grid, cells, earlier, voxel)
      }
    } else {
      spec first = start_of(grid, root_under(grid, cells, voxel))
      trees_are_regions(grid, cells, first, voxel)
    }
  }
}

proof fn volume_is_count(grid: Grid, cells: [u32], name: Int, end: Int) {
  spec tree = forest.tree_of(cells, root_under(grid, cells, name))

  require is_slab(grid, cells, 0, grid.shape.voxel_count()), grid.is_pore(name), end >= 0
  require cells.size == started(grid, grid.shape.voxel_count())
  decreases end

  claim volume(grid, tree, end) == range_list(0, end).count(voxel => are_linked(grid, name, voxel))

  if end > 0 {
    volume_is_count(grid, cells, name, end - 1)
    trees_are_regions(grid, cells, name, end - 1)
    forest.tree_is_whole(cells, root_under(grid, cells, name))
    if grid.is_pore(end - 1) { pore_has_a_run(grid, name, end - 1) }
  }
}

// A root's cell has its region's size.
pub proof fn roots_have_sizes(grid: Grid, cells: [u32], name: Int) {
  spec root = started(grid, name)

  require is_slab(grid, cells, 0, grid.shape.voxel_count()), is_name(grid, name)

  claim root < cells.size and cells[root] - root + 1 == size_of(grid, name)

  unfold is_slab(grid, cells, 0, grid.shape.voxel_count())
  roots_are_names(grid, cells, name)
  forest.tree_is_whole(cells, root)
  forest.tree_weighs_its_root(cells, root, cells.size)
  volume_is_count(grid, cells, name, grid.shape.voxel_count())
}
