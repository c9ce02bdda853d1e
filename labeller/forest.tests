import ../shape { max_voxels }

const run_count = 12

type Offset = Int where 0 <= it < run_count

// Returns each run's root, by renaming a whole tree at every union.
fn plain_roots(base: Int, pairs: [(Offset, Offset)]) -> List<Int> {
  var names = List.filled_by(run_count, i => base + i)
  for (a, b) in pairs {
    kept = min(names[a], names[b])
    dropped = max(names[a], names[b])
    names = names.map(name => if name == dropped { kept } else { name })
  }

  names
}

test "a tree has its first run as its root, and knows its size" (pairs: List<(Offset, Offset)>) {
  // The second base is the end of the largest grid, where a cell has no bits to spare.
  base = each(0, max_voxels - run_count)
  var cells = List.filled_by(run_count, i => u32(base + i)), adopted = List<Int>()
  for (a, b) in pairs {
    if union(edit cells, base, base + a, base + b) is some(run) { adopted.push(run) }
  }

  names = plain_roots(base, pairs)
  for offset, name in names {
    expect find(edit cells, base, base + offset) == name
    expect tree_size(cells, base, name) == names.count(other => other == name)
    expect adopted.count(run => run == base + offset) == Int(name != base + offset)
  }
}

test "links that take turns make the same trees" (pairs: List<(Offset, Offset)>, cut: u8) {
  base = each(0, max_voxels - run_count)
  var cells = List.filled_by(run_count, i => u32(base + i))
  var links = pairs.map(((a, b)) => Link.between(u32(base + a), u32(base + b)))
  middle = Int(cut) % (links.size + 1)
  union_all(edit cells, u32(base), edit links[..middle])
  union_all(edit cells, u32(base), edit links[middle..])
  for offset, name in plain_roots(base, pairs) {
    expect find(edit cells, base, base + offset) == name and cells[name - base] == name
  }
}

test "finding a root halves the path to it" {
  var cells: List<u32> = [4, 0, 1, 2, 3]
  expect find(edit cells, 0, 4) == 0
  expect cells == [4, 0, 0, 2, 2]
}

test "a link halves both of its paths, even if their runs alternate" {
  var cells = List.filled_by(1000, run => u32(if run < 2 { run } else { run - 2 }))
  var links = [Link.between(998, 999)]
  union_all(edit cells, 0, edit links)
  var at = each(998, 999), steps = 0
  while at != 0 { (at, steps) = (parent(cells, 0, at), steps + 1) }
  expect steps <= 251
}
