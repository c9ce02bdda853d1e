// Plain answers about widths and particles, for the tests to compare the package with. They're
// written from rules 7 to 9 of NOTES.md, and must share no code with the package but its grids.

import ../../pores { Grid, Shape }
import ./flood { flood }

// Every voxel's width times the voxel size, in scan order.
pub fn plain_widths(grid: Grid, voxel_size: F64) -> List<F64?> {
  List.filled_by(grid.shape.voxel_count(), index => {
    at = grid.shape.position_of(index)
    plain_width(grid, at.x, at.y, at.z).map(width => plain_scaled(width, voxel_size))
  })
}

// A whole width is at least the decimal that long multiplication gives, for a size of up to nine
// significant digits.
pub fn plain_scaled(width: F64, voxel_size: F64) -> F64 {
  product = width * voxel_size
  written = voxel_size.without_exponent()
  (units, after_point) = written.cut('.')
  places = after_point else ""
  digits = "{units}{places}".to_int() else panic("a voxel shape has at most 17 digits")
  if width != width.round() or "{digits}".size > 9 { return product }

  decimal = "{width.to_int_clamped() * digits}e-{places.size}"
  max(product, decimal.to_float() else panic("it's a number"))
}

// Each width once, from the narrowest.
pub fn distinct(widths: [F64?]) -> List<F64> {
  var found = List<F64>()
  for width in widths {
    if width is some(it) { found.push_unique(it) }
  }

  found.sorted_by(it => it)
}

// The grid in which only the voxels where a particle fits are empty.
pub fn plain_fitting(shape: Shape, widths: [F64?], diameter: F64) -> Grid {
  Grid.of(shape, (x, y, z) => widths[shape.index_of(x, y, z)] is some(width) and width >= diameter)
}

// The deepest layer of any region that touches the top, in the grid where a particle fits.
pub fn plain_depth(fitting: Grid) -> Int? {
  shape = fitting.shape
  found = flood(shape.width, shape.depth, shape.height, (x, y, z) => fitting.is_empty_at(x, y, z))
  last = found.labels.find_last_where(label => label is some(name) and name < shape.layer_size())
  last.map(index => index / shape.layer_size())
}

// Tries a particle of every width.
pub fn plain_profile(shape: Shape, widths: [F64?]) -> List<F64?> {
  var figures = List<F64?>.filled(shape.height, none)
  for diameter in distinct(widths) {
    depth = plain_depth(plain_fitting(shape, widths, diameter)) else continue
    figures[..depth + 1].fill(diameter)
  }

  figures
}

// Looks through larger and larger cubes around a voxel, until no solid one outside can be nearer.
pub fn plain_width(grid: Grid, x: Int, y: Int, z: Int) -> F64? {
  if is_solid(grid, x, y, z) { return none }

  var nearest = Int.max_value(), radius = 1
  while radius * radius < nearest {
    for dz in -radius..=radius {
      for dy in -radius..=radius {
        // The cube's inside has been seen already.
        step = if max(dy.abs(), dz.abs()) == radius { 1 } else { 2 * radius }
        for dx in -radius..=radius by step {
          if is_solid(grid, x + dx, y + dy, z + dz) {
            nearest = min(nearest, dx * dx + dy * dy + dz * dz)
          }
        }
      }
    }

    radius += 1
  }

  2.0 * F64(nearest).sqrt() - 1.0
}

fn is_solid(grid: Grid, x: Int, y: Int, z: Int) -> Bool {
  if not (0 <= x < grid.shape.width and 0 <= y < grid.shape.depth) { return true }

  0 <= z < grid.shape.height and not grid.is_empty_at(x, y, z)
}
