part of specks

// The voxel is in the ground's cube, and is number `step` along this side of it.
spec fn is_in_cube(centre: F64, voxel: Int, step: Int) -> Bool {
  0 <= step < 3
    and 0 <= voxel <= max_voxels
    and 0.0 <= centre <= 4.3e9
    and F64(voxel) - centre.floor() == F64(step - 1)
}

// Single precision puts a voxel on the right side of a speck's surface, unless it's in doubt.
internal proof fn sure_voxel_is_exact(
  sides: Shape,
  ground: Ground,
  x: Int,
  y: Int,
  z: Int,
  column: Int,
  row: Int,
  layer: Int,
) {
  require sides.has(x, y, z), 0.0 <= ground.radius <= largest_radius
  require is_in_cube(ground.x, x, column),
    is_in_cube(ground.y, y, row),
    is_in_cube(ground.z, z, layer)

  spec depth = depth_of(
    in_voxel(ground.x),
    in_voxel(ground.y),
    in_voxel(ground.z),
    F32(ground.radius),
    column,
    row,
    layer,
  )

  claim if depth.abs() > doubt { (depth > 0.0) == ground.fills(sides, x, y, z) }

  spec (dx, dy, dz) = (F64(x) + 0.5 - ground.x, F64(y) + 0.5 - ground.y, F64(z) + 0.5 - ground.z)
  square_is_close(ground.x, x, column)
  square_is_close(ground.y, y, row)
  square_is_close(ground.z, z, layer)
  spec squared_radius = ground.radius * ground.radius
  spec reach_squared = squared_radius - dz * dz - dy * dy
  depth_is_close(
    ground.radius,
    squared(in_voxel(ground.x), column),
    squared(in_voxel(ground.y), row),
    squared(in_voxel(ground.z), layer),
    dx * dx,
    dy * dy,
    dz * dz,
  )
  prove (F64(depth) - (reach_squared - dx * dx)).abs() <= 0.00003
  prove if depth > doubt { reach_squared - dx * dx >= 0.00006 }
  prove if depth < -doubt { reach_squared - dx * dx <= -0.00006 }
  inside_is_within_reach(ground.radius, dx * dx, dy * dy, dz * dz)
  span_is_by_distance(ground.y, ground.radius, squared_radius, sides.depth, y)
  span_is_by_distance(ground.z, ground.radius, squared_radius, sides.height, z)
  if reach_squared >= 0.0 {
    span_is_by_distance(ground.x, reach_squared.sqrt(), reach_squared, sides.width, x)
  }
}

// Nor does a speck fill any voxel outside its cube.
internal proof fn cube_is_enough(centre: F64, reach: F64, side: Side, voxel: Int) {
  require 0.0 <= centre <= 5e9, 0.0 <= reach <= largest_radius + 0.001, 0 <= voxel < side
  claim if grounds.is_spanned(centre, reach, side, voxel) {
    (F64(voxel) - centre.floor()).abs() < 2.0
  }
}

proof fn depth_is_close(
  radius: F64,
  x: F32,
  y: F32,
  z: F32,
  exact_x: F64,
  exact_y: F64,
  exact_z: F64,
) {
  require 0.0 <= radius <= largest_radius
  require 0.0 <= exact_x <= 2.26, (F64(x) - exact_x).abs() <= 0.000008
  require 0.0 <= exact_y <= 2.26, (F64(y) - exact_y).abs() <= 0.000008
  require 0.0 <= exact_z <= 2.26, (F64(z) - exact_z).abs() <= 0.000008
  claim (
    F64(F32(radius) * F32(radius) - z - y - x) - (radius * radius - exact_z - exact_y - exact_x)
  ).abs() <= 0.00003
}

proof fn inside_is_within_reach(radius: F64, x: F64, y: F64, z: F64) {
  require 0.0 <= radius <= largest_radius, 0.0 <= x <= 2.26, 0.0 <= y <= 2.26, 0.0 <= z <= 2.26

  spec squared_radius = radius * radius
  spec reach_squared = squared_radius - z - y

  claim if reach_squared - x >= 0.00006 {
    squared_radius - y >= 0.00005 and squared_radius - z >= 0.00005 and reach_squared >= 0.0
  }

  claim if reach_squared >= 0.0 {
    0.0 <= reach_squared.sqrt() <= 1.5
      and (reach_squared.sqrt() * reach_squared.sqrt() - reach_squared).abs() <= 1e-12
  }
}

proof fn square_is_close(centre: F64, voxel: Int, step: Int) {
  require is_in_cube(centre, voxel, step)

  spec distance = F64(voxel) + 0.5 - centre

  claim distance.abs() <= 1.501 and 0.0 <= distance * distance <= 2.26
  claim (F64(squared(in_voxel(centre), step)) - distance * distance).abs() <= 0.000008

  prove 0.0 <= centre - centre.floor() <= 1.0
  prove (distance - (F64(step) - 0.5 - (centre - centre.floor()))).abs() <= 0.0000018
}

// A span has the voxels that are clearly within its reach, and none that are clearly beyond it.
proof fn span_is_by_distance(middle: F64, reach: F64, reach_squared: F64, side: Side, voxel: Int) {
  spec distance = F64(voxel) + 0.5 - middle

  require 0 <= voxel < side, 0.0 <= middle <= 5e9, 0.0 <= reach <= 1.5, distance.abs() <= 1.501
  require (reach * reach - reach_squared).abs() <= 1e-12

  claim if reach_squared - distance * distance >= 0.00005 {
    grounds.is_spanned(middle, reach, side, voxel)
  } by {
    prove reach - distance.abs() >= 0.00001
    prove middle - reach + 0.5 < F64(voxel + 1) <= middle + reach + 0.5
  }

  claim if reach_squared - distance * distance <= -0.00005 {
    not grounds.is_spanned(middle, reach, side, voxel)
  } by {
    prove distance.abs() - reach >= 0.00001
    prove middle - reach + 0.5 >= F64(voxel + 1) or F64(voxel + 1) > middle + reach + 0.5
  }
}

// The first `done` voxels are marked if they're inside, and if the cube is sure, none is in doubt.
spec fn is_cube(
  x: F32,
  y: F32,
  z: F32,
  radius: F32,
  inside: u32,
  is_sure: Bool,
  done: Int,
) -> Bool {
  every voxel in 0..27 {
    depth = depth_at(x, y, z, radius, voxel)
    has_bit(inside, voxel) == (voxel < done and depth > 0.0)
      and not (is_sure and voxel < done and depth.abs() <= doubt)
  }
}

spec fn depth_at(x: F32, y: F32, z: F32, radius: F32, voxel: Int) -> F32 {
  opaque

  require 0 <= voxel < 27

  depth_of(x, y, z, radius, voxel % 3, voxel / 3 % 3, voxel / 9)
}

spec fn are_cubes(
  x: Floats,
  y: Floats,
  z: Floats,
  radius: Floats,
  inside: [u32; lanes],
  closest: Floats,
  done: Int,
  ahead: Int,
) -> Bool {
  every k in 0..lanes {
    closest[k] <= 1.0
      and is_cube(x[k], y[k], z[k], radius[k], inside[k], closest[k] > doubt, done + Int(k < ahead))
  }
}
