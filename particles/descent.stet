// Finds how deep a particle gets for each clearance that it might need, in one flood from the top.
//
// The flood begins with the largest particle that can enter, and shrinks it whenever it's stuck. A
// smaller one can go wherever a larger one has been, so no voxel is visited twice.

import ../grid { Grid }
import ../shape { Shape }

// A particle that needs this much clearance reaches this many layers, and one that needs any more
// reaches fewer.
pub data Step { room: u32, layers: Int }

// Each step is narrower and deeper than those before it, and all are within the grid.
pub spec fn are_in_order(found: [Step], height: Int) -> Bool {
  (every step in found { 1 <= step.layers <= height }) and every i, step in found {
    every k in 0..i { found[k].room > step.room and found[k].layers < step.layers }
  }
}

// The flood moves on from this many voxels together, so that their waits for memory overlap.
const batch_size = 64

// Returns the steps from the top down. No two have the same clearance or the same layers, so
// they're few even in a very tall grid.
pub fn steps(size: Shape, clearances: [u32]) -> List<Step> {
  claim are_in_order(result, size.height)

  top = clearances[..size.layer_size()]
  widest = top.max() else panic("a layer has a voxel")
  var flood = Flood(size, clearances, widest)
  for voxel, room in top {
    if flood.meet(voxel) { flood.hold(voxel, room) }
  }

  var found = List<Step>(), layers = 0
  for room in reverse u32(1)..=widest {
    invariant flood.size == size and layers >= 0 and are_in_order(found, size.height)
    invariant every step in found { step.room > room and step.layers <= layers }

    reached = flood.spread(clearances, room)
    if reached > layers {
      found.push(Step { room, layers: reached })
      layers = reached
    }

    if layers == size.height { break }
  }

  found
}

// Each voxel that the flood has met waits for the largest particle that can get to it, in the stack
// for that one's clearance.
//
// The stacks share one list, in order of clearance, and each has a place for every voxel with its
// clearance. Only the stack that's being emptied also gets wider voxels. Their places come after
// its own and are no longer in use, so it can grow into those.
type Flood {
  size: Shape,
  unseen: Grid,  // The empty voxels that it hasn't met.
  waiting: List<u32>,
  starts: List<u32>,  // Where each clearance's stack starts and ends.
  ends: List<u32>,

  // The flood stops at the bottom layer, so only the best of the voxels there is kept, as the
  // clearance that it waits for. That makes up for the many stacks that a flat grid can have.
  throat: u32 = 0,
}

fn Flood.new(size: Shape, clearances: [u32], widest: u32) -> Flood {
  var starts = List.filled(Int(widest) + 1, u32(0)), total = u32(0)
  for room in clearances[..clearances.size - size.layer_size()] {
    starts[Int(min(room, widest))] += 1
  }

  // Solid voxels need no places.
  for edit start in starts[1..] { (start, total) = (total, total + start) }
  unseen = Grid.of_cells(size, clearances, room => room > 0)
  Flood { size, unseen, waiting: List.filled(Int(total), u32(0)), starts, ends: starts }
}

// Returns whether a voxel is empty, and hadn't been met before.
inline fn Flood.meet(edit self, voxel: Int) -> Bool {
  is_new = @unseen.is_empty(voxel)
  @unseen.fill(voxel)
  is_new
}

inline fn Flood.hold(edit self, voxel: Int, room: u32) {
  if voxel >= @size.voxel_count() - @size.layer_size() {
    @throat = max(@throat, room)
    return
  }

  edit end = @ends[Int(room)]
  @waiting[Int(end)] = u32(voxel)
  end += 1
}

// Goes everywhere new that a particle which needs this clearance can, once all larger ones have.
// Returns how many layers there are down to the deepest of those voxels, or 0 if there are none.
inline fn Flood.spread(edit self, clearances: [u32], room: u32) -> Int {
  claim @size == old @size and result <= @size.height

  size = @size
  (stack, width, layer_size) = (Int(room), Int(size.width), size.layer_size())
  var layers = 0
  while @throat < room and @ends[stack] > @starts[stack] {
    end = Int(@ends[stack])
    first = max(end - batch_size, @starts[stack])
    @ends[stack] = u32(first)

    // Whether a neighbour is new is hard to predict, so it's stored either way.
    var met = [u32(0); 6 * batch_size], count = 0
    for place in first..end {
      voxel = Int(@waiting[place])
      at = size.position_of(voxel)
      layers = max(layers, at.z + 1)
      for (is_inside, neighbour) in [
        (at.z > 0, voxel - layer_size),
        (at.y > 0, voxel - width),
        (at.y < size.depth - 1, voxel + width),
        (at.x > 0, voxel - 1),
        (at.x < width - 1, voxel + 1),
        (true, voxel + layer_size),
      ] {
        if is_inside {
          met[count] = u32(neighbour)
          count += Int(@meet(neighbour))
        }
      }
    }

    for voxel in met[..count] { clearances.prefetch(Int(voxel)) }
    for voxel in met[..count] { @hold(voxel, min(room, clearances[Int(voxel)])) }
  }

  if @throat >= room { size.height } else { layers }
}
