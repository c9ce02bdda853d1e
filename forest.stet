// Union-find inside the labels themselves, with one 32-bit cell for each voxel.
//
// A tree's root is always its first voxel, so a parent comes before its children, and the root
// doesn't depend on the order of the unions. That leaves room to keep sizes in the same cells:
//
//     cell < voxel     The cell is the voxel's parent.
//     cell >= voxel    The voxel is a root, and its tree has `cell - voxel + 1` voxels.
//
// A root's cell can't pass the grid's last voxel, since none of its tree comes before it.
//
// A thread sees only its own part of the cells, so each function takes `base`, the number of the
// voxel at `cells[0]`. Voxels keep the numbers that they have in the whole grid.

// Makes a tree of `size` voxels, whose first is `voxel`.
internal inline fn plant(edit cells: [u32], base: Int, voxel: Int, size: Int) {
  cells[voxel - base] = u32(voxel + size - 1)
}

// A root is its own parent.
internal inline fn parent(cells: [u32], base: Int, voxel: Int) -> Int {
  min(Int(cells[voxel - base]), voxel)
}

internal inline fn tree_size(cells: [u32], base: Int, root: Int) -> Int {
  Int(cells[root - base]) - root + 1
}

// Returns a voxel's root, and halves the path to it. Only the voxel and its ancestors are changed.
internal inline fn find(edit cells: [u32], base: Int, voxel: Int) -> Int {
  var at = voxel
  loop {
    above = parent(cells, base, at)
    two_above = parent(cells, base, above)
    if two_above == above { return above }
    cells[at - base] = u32(two_above)
    at = two_above
  }
}

// Points a voxel straight at its root, unless it is the root.
internal inline fn point_at_root(edit cells: [u32], base: Int, voxel: Int) {
  root = find(edit cells, base, voxel)
  if root != voxel { cells[voxel - base] = u32(root) }
}

internal inline fn union(edit cells: [u32], base: Int, a: Int, b: Int) {
  root_a = find(edit cells, base, a)
  root_b = find(edit cells, base, b)
  if root_a == root_b { return }

  first = min(root_a, root_b)
  later = max(root_a, root_b)
  cells[first - base] += u32(tree_size(cells, base, later))
  cells[later - base] = u32(first)
}
