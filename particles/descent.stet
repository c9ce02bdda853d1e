// Finds how deep a particle gets for each clearance that it might need, in one flood from the top.
//
// The flood begins with the largest particle that can enter, and shrinks it whenever it's stuck. A
// smaller one can go wherever a larger one has been, so no voxel is visited twice.

import ../grid { Grid }
import ../shape { Shape }

// A particle that needs this much clearance reaches this many layers, and one that needs any more
// reaches fewer.
pub data Step { clearance: u32, layers: Int }

// Each step is narrower and deeper than those before it, and all are within the grid.
pub spec fn are_in_order(found: [Step], height: Int) -> Bool {
  (every step in found { 1 <= step.layers <= height }) and every i, step in found {
    every k in 0..i {
      found[k].clearance > step.clearance and found[k].layers < step.layers
    }
  }
}

// The flood moves on from this many voxels together, so that their waits for memory overlap.
const batch_size = 64

// Returns the steps from the top down. No two have the same clearance or the same layers, so
// they're few even in a very tall grid.
pub fn steps(shape: Shape, clearances: [u32]) -> List<Step> {
  claim are_in_order(result, shape.height)

  top = clearances[..shape.layer_size()]
  widest = top.max() else panic("a layer has a voxel")
  var flood = Flood(shape, clearances, widest)
  for voxel, clearance in top {
    if flood.meet(voxel) { flood.hold(voxel, clearance) }
  }

  var found = List<Step>(), layers = 0
  for clearance in reverse u32(1)..=widest {
    invariant flood.shape == shape and layers >= 0 and are_in_order(found, shape.height)
    invariant every step in found { step.clearance > clearance and step.layers <= layers }

    reached = flood.spread(clearances, clearance)
    if reached > layers {
      found.push(Step { clearance, layers: reached })
      layers = reached
    }

    if layers == shape.height { break }
  }

  found
}

// Each voxel that the flood has met waits for the largest particle that can get to it, in the stack
// for that one's clearance.
//
// The stacks share one list, in order of clearance, and each has a place for every voxel with its
// clearance. Only the stack that's being emptied also gets wider voxels. Their places come after
// its own and are no longer in use, so it can grow into those.
type Flood {
  shape: Shape,
  unseen: Grid,  // The empty voxels that it hasn't met.
  waiting: List<u32>,
  starts: List<u32>,  // Where each clearance's stack starts and ends.
  ends: List<u32>,

  // The flood stops at the bottom layer, so only the best of the voxels there is kept, as the
  // clearance that it waits for. That makes up for the many stacks that a flat grid can have.
  throat: u32 = 0,
}

fn Flood.new(shape: Shape, clearances: [u32], widest: u32) -> Flood {
  var starts = List.filled(Int(widest) + 1, u32(0)), total = u32(0)
  for clearance in clearances[..clearances.size - shape.layer_size()] {
    starts[Int(min(clearance, widest))] += 1
  }

  // Solid voxels need no places.
  for edit start in starts[1..] { (start, total) = (total, total + start) }
  unseen = Grid.of_cells(shape, clearances, clearance => clearance > 0)
  Flood { shape, unseen, waiting: List.filled(Int(total), u32(0)), starts, ends: starts }
}

// Returns whether a voxel is empty, and hadn't been met before.
inline fn Flood.meet(edit self, voxel: Int) -> Bool {
  is_new = @unseen.is_empty(voxel)
  @unseen.fill(voxel)
  is_new
}

inline fn Flood.hold(edit self, voxel: Int, clearance: u32) {
  if voxel >= @shape.voxel_count() - @shape.layer_size() {
    @throat = max(@throat, clearance)
    return
  }

  edit end = @ends[Int(clearance)]
  @waiting[Int(end)] = u32(voxel)
  end += 1
}

// Goes everywhere new that a particle which needs this clearance can, once all larger ones have.
// Returns how many layers there are down to the deepest of those voxels, or 0 if there are none.
inline fn Flood.spread(edit self, clearances: [u32], clearance: u32) -> Int {
  claim @shape == old @shape and result <= @shape.height

  shape = @shape
  (stack, width, layer_size) = (Int(clearance), Int(shape.width), shape.layer_size())
  var layers = 0
  while @throat < clearance and @ends[stack] > @starts[stack] {
    end = Int(@ends[stack])
    first = max(end - batch_size, @starts[stack])
    @ends[stack] = u32(first)

    // Whether a neighbour is new is hard to predict, so it's stored either way.
    var met = [u32(0); 6 * batch_size], count = 0
    for place in first..end {
      voxel = Int(@waiting[place])
      at = shape.position_of(voxel)
      layers = max(layers, at.z + 1)
      for (is_inside, neighbour) in [
        (at.z > 0, voxel - layer_size),
        (at.y > 0, voxel - width),
        (at.y < shape.depth - 1, voxel + width),
        (at.x > 0, voxel - 1),
        (at.x < width - 1, voxel + 1),
        (true, voxel + layer_size),
      ] {
        if is_inside {
          met[count] = u32(neighbour)
          count += Int(@meet(neighbour))
        }
      }
    }

    for voxel in met[..count] { clearances.prefetch(Int(voxel)) }
    for voxel in met[..count] { @hold(voxel, min(clearance, clearances[Int(voxel)])) }
  }

  if @throat >= clearance { shape.height } else { layers }
}
