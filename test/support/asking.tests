// What the tests of particles share: some small grids, and short ways to ask about one.

import ../../particles { Diameter, VoxelSize, measure }
import ../../pores { Grid, Shape }
import ../models/plain_particles {
  distinct, plain_depth, plain_fitting, plain_profile, plain_widths,
}

pub fn open(shape: Shape) -> Grid { Grid.of(shape, (_, _, _) => true) }

// Layer 3 is solid, but for any hole in its middle.
pub fn plate(has_hole: Bool) -> Grid {
  Grid.of(Shape(5, 5, 7), (x, y, z) => z != 3 or (has_hole and x == 2 and y == 2))
}

pub fn cavity_behind_neck() -> Grid {
  Grid.of(Shape(7, 7, 9), (x, y, z) => z > 1 or (x == 3 and y == 3))
}

pub fn pit_and_shaft() -> Grid {
  Grid.of(Shape(9, 3, 4), (x, y, z) => (x < 3 and z < 3) or (x == 6 and y == 1))
}

pub fn one_solid_voxel() -> Grid { Grid.of(Shape(5, 5, 1), (x, y, _) => (x, y) != (1, 1)) }

// Each region's name and size, and whether the particle gets through it.
pub fn regions(
  grid: Grid,
  diameter: Diameter,
  voxel_size: VoxelSize = 1.0,
) -> List<(Int, Int, Bool)> {
  found = measure(grid, voxel_size).label(diameter)
  found.regions().map(it => (it.name, it.size, it.carries_water))
}

pub fn figures(grid: Grid, voxel_size: VoxelSize = 1.0) -> List<F64?> {
  measure(grid, voxel_size).profile().layers().list()
}

pub fn throat_of(grid: Grid, voxel_size: VoxelSize) -> F64? {
  measure(grid, voxel_size).profile().throat()
}

pub fn depth_of(grid: Grid, diameter: Diameter, voxel_size: VoxelSize = 1.0) -> Int? {
  measure(grid, voxel_size).profile().depth_reached(diameter)
}

pub fn just_over(width: F64) -> F64 { width.nextafter(F64.infinity()) }

// Tries each width that the grid has as a diameter, and the next number above it.
pub fn expect_plain_answers(grid: Grid, voxel_size: VoxelSize = 1.0) {
  shape = grid.shape
  (widths, expected) = (measure(grid, voxel_size), plain_widths(grid, voxel_size))
  for index, width in expected {
    at = shape.position_of(index)
    expect widths.width_at(at.x, at.y, at.z) == width
  }

  profile = widths.profile()
  expect profile.layers().list() == plain_profile(shape, expected)
  for width in distinct(expected) {
    for diameter in [width, just_over(width)] {
      (found, fitting) = (widths.label(diameter), plain_fitting(shape, expected, diameter))
      expect found == pores.label(fitting)
      expect profile.depth_reached(diameter) == plain_depth(fitting)
      expect found.wet_regions().is_empty() == not (profile.throat() is some(it) and diameter <= it)
    }
  }
}
