// A plain flood fill, for the tests to compare the package with. It's written from SPEC.md, and
// must share no code with the package.

pub data Pool { first: Int, size: Int = 0, touches_top: Bool = false, touches_bottom: Bool = false }
pub data Flooded { labels: List<u32?>, pools: List<Pool> }

const faces = [(-1, 0, 0), (1, 0, 0), (0, -1, 0), (0, 1, 0), (0, 0, -1), (0, 0, 1)]

pub fn flood(width: Int, depth: Int, height: Int, is_empty: fn(Int, Int, Int) -> Bool) -> Flooded {
  var labels = List<u32?>.filled(width * depth * height, none), waiting = Deque<Int>()
  var pools = List<Pool>()
  for first in 0..labels.size {
    (first_x, first_y, first_z) = place(width, depth, first)
    if labels[first] is not none or not is_empty(first_x, first_y, first_z) { continue }

    var pool = Pool { first }
    labels[first] = u32(first)
    waiting.push_back(first)
    while waiting.pop_front() is some(voxel) {
      (from_x, from_y, from_z) = place(width, depth, voxel)
      pool.size += 1
      if from_z == 0 { pool.touches_top = true }
      if from_z == height - 1 { pool.touches_bottom = true }
      for (dx, dy, dz) in faces {
        (x, y, z) = (from_x + dx, from_y + dy, from_z + dz)
        if not (0 <= x < width and 0 <= y < depth and 0 <= z < height) { continue }

        neighbour = x + y * width + z * width * depth
        if labels[neighbour] is none and is_empty(x, y, z) {
          labels[neighbour] = u32(first)
          waiting.push_back(neighbour)
        }
      }
    }

    pools.push(pool)
  }

  Flooded { labels, pools }
}

fn place(width: Int, depth: Int, voxel: Int) -> (Int, Int, Int) {
  (voxel % width, voxel / width % depth, voxel / (width * depth))
}
