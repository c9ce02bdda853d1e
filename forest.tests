import ./shape { max_voxels }

const voxel_count = 12

type Offset = Int where 0 <= it < voxel_count

test "a tree has its first voxel as its root, and knows its size" (pairs: List<(Offset, Offset)>) {
  // The second base is the end of the largest grid, where a cell has no bits to spare.
  base = each(0, max_voxels - voxel_count)
  var cells = [u32(0); voxel_count], names = List.filled_by(voxel_count, i => base + i)
  for voxel in names { plant(edit cells, base, voxel, 1) }
  for (a, b) in pairs {
    union(edit cells, base, base + a, base + b)
    kept = min(names[a], names[b])
    dropped = max(names[a], names[b])
    names = names.map(name => if name == dropped { kept } else { name })
  }

  for offset, name in names {
    expect find(edit cells, base, base + offset) == name
    expect tree_size(cells, base, name) == names.count(other => other == name)
  }
}

test "finding a root halves the path to it" {
  var cells: List<u32> = [4, 0, 1, 2, 3]
  expect find(edit cells, 0, 4) == 0
  expect cells == [4, 0, 0, 2, 2]
}
