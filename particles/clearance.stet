// Finds each voxel's clearance, which is the square of the distance from its centre to the nearest
// solid voxel's. That's a whole number, and 0 for a solid voxel.
//
// A squared distance is a sum of one square for each axis, so it's found an axis at a time: first
// along z, then along y, and then along x.

import ../grid { Grid }
import ../shape { Shape }

// Fewer voxels than this aren't worth a thread.
const smallest_part = 1 << 13

// The cells in a line of the processor's cache, and in all of a typical core's, which has room for
// at least eight lines however they're spaced.
const line_cells = 16
const cache_cells = 1 << 18

// Returns the clearances in scan order.
pub fn clearances_of(grid: Grid) -> List<u32> {
  shape = grid.shape
  (width, layer_size, reach) = (Int(shape.width), shape.layer_size(), farthest(shape))

  // In a narrow grid, the copy would be a large share of a layer.
  copies_columns = crowds_cache(shape) and width >= 8 * line_cells
  var cells = upright_distances(grid, reach)
  cells.parallel_chunks(smallest_part.round_up(layer_size), (_, edit part) => {
    for edit cell in part { cell *= cell }

    var sites = Deque<Site>(), columns = List<u32>()
    for first in 0..part.size by layer_size {
      edit layer = part[first..first + layer_size]
      if copies_columns {
        sweep_copies(edit layer, shape, edit columns, edit sites)
      } else {
        for x in 0..width {
          sweep(edit layer[x..], width, shape.depth, reach, edit sites)
        }
      }

      for row in 0..layer_size by width { sweep(edit layer[row..], 1, width, reach, edit sites) }
    }
  })

  cells
}

// No voxel is farther than this from the solid beyond the sides, so nothing farther off matters.
// It's at most 2^15, which keeps a clearance within 32 bits however tall the grid is.
fn farthest(shape: Shape) -> Int { min(shape.width, shape.depth).ceil_div(2) }

// Returns how far each voxel is from a solid one straight above or below it, up to `reach`.
fn upright_distances(grid: Grid, reach: Int) -> List<u32> {
  layer_size = grid.shape.layer_size()
  var cells = List.filled(grid.shape.voxel_count(), u32(0))
  for voxel in 0..cells.size {
    distance = if voxel < layer_size { reach } else { min(cells[voxel - layer_size] + 1, reach) }
    cells[voxel] = u32(distance * Int(grid.is_empty(voxel)))
  }

  for voxel in reverse layer_size..cells.size {
    cells[voxel - layer_size] = min(cells[voxel - layer_size], cells[voxel] + 1)
  }

  cells
}

// Whether going down a column would miss the cache. That uses one cell of each line, and the larger
// the power of two that divides the width, the fewer of the cache's places those lines can have.
fn crowds_cache(shape: Shape) -> Bool {
  spacing = (1 << u64(shape.width).trailing_zeros()).clamp(line_cells, cache_cells / 8)
  spacing * shape.depth > cache_cells
}

// Sweeps a layer's columns in a copy, a line's worth at a time.
fn sweep_copies(edit layer: [u32], shape: Shape, edit columns: List<u32>, edit sites: Deque<Site>) {
  (width, depth, reach) = (Int(shape.width), Int(shape.depth), farthest(shape))

  // The copies are an odd number of lines apart, so that they don't crowd the cache too.
  pitch = (depth.ceil_div(line_cells) | 1) * line_cells
  columns.grow_to(line_cells * pitch, 0)
  for left in 0..width by line_cells {
    count = min(line_cells, width - left)
    for y in 0..depth {
      for k, cell in layer[y * width + left..][..count] { columns[k * pitch + y] = cell }
    }

    for k in 0..count {
      sweep(edit columns[k * pitch..], 1, depth, reach, edit sites)
    }

    for y in 0..depth {
      for k, edit cell in layer[y * width + left..][..count] { cell = columns[k * pitch + y] }
    }
  }
}

// A voxel of a line, with its clearance by the axes that have been done.
data Site { at: Int, clearance: Int }

// The squared distance from another voxel of the line to the solid that's nearest to this one.
fn Site.seen_from(self, at: Int) -> Int { @clearance + (at - @at) * (at - @at) }

// Whether one of the two sites on either side is at least as near, from anywhere on the line.
fn Site.is_hidden(self, before: Site, after: Site) -> Bool {
  (back, ahead) = (@at - before.at, after.at - @at)
  back * after.seen_from(@at) + ahead * before.seen_from(@at) <= (back + ahead) * @clearance
}

// Takes one more axis into account, for the line of `count` cells that are `stride` apart.
fn sweep(edit cells: [u32], stride: Int, count: Int, reach: Int, edit sites: Deque<Site>) {
  // Nothing beyond a solid voxel can be nearer than it is, so each run is done by itself.
  var first = 0
  while first < count {
    var end = first
    while end < count and cells[end * stride] > 0 { end += 1 }
    if end > first {
      sweep_run(edit cells[first * stride..], stride, end - first, reach, edit sites)
    }

    first = end + 1
  }
}

// The same, where there's solid just beyond each end. No cell may be over `reach` squared.
//
// `sites` holds those that may yet be the nearest, in order. Each joins and leaves it once, so wide
// pores take no longer. It's only filled as far as `reach` ahead, so a long run takes no more room.
fn sweep_run(edit cells: [u32], stride: Int, count: Int, reach: Int, edit sites: Deque<Site>) {
  sites.clear()
  sites.push_back(Site { at: -1, clearance: 0 })
  var next = 0
  for at in 0..count {
    while next <= min(at + reach, count) {
      clearance = if next == count { 0 } else { Int(cells[next * stride]) }
      add_site(edit sites, Site { at: next, clearance })
      next += 1
    }

    while sites.size > 1 and sites[1].seen_from(at) <= sites[0].seen_from(at) { sites.pop_front() }
    cells[at * stride] = u32(sites[0].seen_from(at))
  }
}

inline fn add_site(edit sites: Deque<Site>, site: Site) {
  while sites.size > 1 and sites[sites.size - 1].is_hidden(sites[sites.size - 2], site) {
    sites.pop_back()
  }

  sites.push_back(site)
}
