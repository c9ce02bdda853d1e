// Compares a labelling with what the plain flood fill finds.

import ../../pores { Grid, Labelling, Region, Shape }
import ../models/flood { Flooded, Pool, flood }

pub fn flood_grid(grid: Grid) -> Flooded {
  shape = grid.shape
  flood(shape.width, shape.depth, shape.height, (x, y, z) => grid.is_empty_at(x, y, z))
}

pub fn region_of(pool: Pool) -> Region {
  Region {
    name: pool.first,
    size: pool.size,
    carries_water: pool.touches_top and pool.touches_bottom,
  }
}

// The right answers for a grid: some voxels' numbers with their labels, and all of its regions.
pub data Expected { shape: Shape, labels: List<(Int, Int?)>, regions: List<Region> }

// This has the label of every voxel.
pub fn Expected.of(grid: Grid) -> Expected {
  flooded = flood_grid(grid)
  labels =
    List.filled_by(flooded.labels.size, voxel => (voxel, flooded.labels[voxel].map(it => Int(it))))
  Expected { shape: grid.shape, labels, regions: flooded.pools.map(region_of) }
}

// Names the first answer that's wrong, if any is.
pub fn Expected.mistake_in(self, found: Labelling) -> Text? {
  if found.shape != @shape { return "shape" }
  for (voxel, label) in @labels {
    if found.label_of(voxel) != label { return "label for voxel {voxel}" }
  }

  if found.regions().list() != @regions { return "regions" }
  if found.wet_regions() != @regions.filter(region => region.carries_water) { return "water" }
  for region in @regions {
    at = @shape.position_of(region.name)
    if found.region_at(at.x, at.y, at.z) != region { return "region {region.name}" }
  }

  none
}
