// Union-find with one 32-bit cell for each run.
//
// A tree's root is always its first run, so a parent comes before its children, and the root
// doesn't depend on the order of the unions. That leaves room for a number in the root's own cell:
//
//     cell < run     The cell is the run's parent.
//     cell >= run    The run is a root.
//
// While a slab is being linked, a root's cell is just the run. Once it's been measured, its tree
// has `cell - run + 1` voxels. In the end, the cell is the region's name. Both of those fit, since
// a run's number is at most that of its first voxel, and none of its tree comes before that.
//
// A thread sees only its own part of the cells, so each function takes `base`, the number of the
// run at `cells[0]`. Runs keep the numbers that they have in the whole grid.

// A root is its own parent.
internal inline fn parent(cells: [u32], base: Int, run: Int) -> Int {
  min(Int(cells[run - base]), run)
}

internal inline fn tree_size(cells: [u32], base: Int, root: Int) -> Int {
  Int(cells[root - base]) - root + 1
}

// Returns a run's root, and halves the path to it. Only the run and its ancestors are changed.
internal inline fn find(edit cells: [u32], base: Int, run: Int) -> Int {
  var at = run
  loop {
    above = parent(cells, base, at)
    two_above = parent(cells, base, above)
    if two_above == above { return above }
    cells[at - base] = u32(two_above)
    at = two_above
  }
}

// Joins two trees that have been measured. Returns the run that's no longer a root, if there's one.
internal inline fn union(edit cells: [u32], base: Int, a: Int, b: Int) -> Int? {
  root_a = find(edit cells, base, a)
  root_b = find(edit cells, base, b)
  if root_a == root_b { return none }

  first = min(root_a, root_b)
  later = max(root_a, root_b)
  cells[first - base] += u32(tree_size(cells, base, later))
  cells[later - base] = u32(first)
  later
}

// Two runs whose trees have yet to be joined.
internal data Link { later: u32, earlier: u32 }

internal inline fn Link.between(a: u32, b: u32) -> Link {
  Link { later: max(a, b), earlier: min(a, b) }
}

// Joins the trees of each link, before any has been measured. It uses the links up.
//
// This is Rem's algorithm, with the links taking turns at one step each, so that no branch depends
// on how long a path is. A step gives the later run the earlier of its grandparent and its partner,
// and leaves those two to be joined. With its parent instead, two paths whose runs alternate would
// never get shorter, and every link between them would have to walk them to the end.
internal simd fn union_all(edit cells: [u32], base: u32, edit links: [Link]) {
  var count = links.size
  while count > 0 {
    var kept = 0
    for i in 0..count {
      Link { later, earlier } = links[i]
      above = cells[Int(cells[Int(later) - base]) - base]
      cells[Int(later) - base] = min(above, earlier)
      links[kept] = Link.between(above, earlier)
      kept += Int((above != later) & (above != earlier))
    }

    count = kept
  }
}
