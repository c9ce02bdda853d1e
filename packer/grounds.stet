// The shapes that a puck is made of. Every way of packing has to round exactly as these do, or a
// recipe would make another puck.

import random
import ../shape { Shape, Side }

// A ball. The voxel at (0, 0, 0) has its centre at (0.5, 0.5, 0.5).
internal data Ground { x: F64, y: F64, z: F64, radius: F64 }

internal const handful_size = 64

// Some grounds, with each field side by side.
internal data Handful {
  x: [F64; handful_size] = [0.0; handful_size],
  y: [F64; handful_size] = [0.0; handful_size],
  z: [F64; handful_size] = [0.0; handful_size],
  radius: [F64; handful_size] = [0.0; handful_size],
}

internal inline fn Handful.ground(self, i: Int) -> Ground {
  Ground { x: @x[i], y: @y[i], z: @z[i], radius: @radius[i] }
}

// What's dropped into a grid: grounds of two typical diameters.
pub data Mix { shape: Shape, grind: F64, fine_diameter: F64, fine_chance: F64 }

pub fn Mix.new(shape: Shape, grind: F64, fines: F64) -> Mix {
  fine_diameter = typical_fine(grind)
  Mix { shape, grind, fine_diameter, fine_chance: share_by_count(fines, grind / fine_diameter) }
}

pub fn typical_fine(grind: F64) -> F64 { max(grind / 4.0, 1.0) }

// Turns the fines' share of the volume into their share of the grounds.
fn share_by_count(fines: F64, size_ratio: F64) -> F64 {
  fine_count = fines * size_ratio * size_ratio * size_ratio
  fine_count / (fine_count + (1.0 - fines))
}

internal const draws_per_ground = 5

internal inline fn Mix.draw(self, edit rng: random.Rng) -> Ground {
  radius = @radius(rng.float(), rng.float())
  x = centre(rng.float(), F64(@shape.width), radius)
  y = centre(rng.float(), F64(@shape.depth), radius)
  z = centre(rng.float(), F64(@shape.height), radius)
  Ground { x, y, z, radius }
}

// Takes two numbers from 0 to 1, which pick the kind of ground and how it differs from the typical.
internal inline fn Mix.radius(self, kind: F64, size: F64) -> F64 {
  (fine, coarse) = (@fine_diameter / 2.0, @grind / 2.0)
  (if kind < @fine_chance { fine } else { coarse }) * (0.7 + 0.6 * size)
}

// A ground's centre may be outside the grid, or the puck would be looser near its faces.
internal inline fn centre(share: F64, side: F64, radius: F64) -> F64 {
  share * (side + 2.0 * radius) - radius
}

// Returns the range of a row's voxels that are in the basket.
internal fn basket_row(shape: Shape, y: Int) -> (Int, Int) {
  half_width = F64(shape.width) / 2.0
  across = (2.0 * F64(y) + 1.0) / F64(shape.depth) - 1.0
  span(half_width, half_width * (1.0 - across * across).sqrt(), shape.width)
}

// Returns the range of voxels along one side whose centres are within `reach` of `middle`.
internal inline fn span(middle: F64, reach: F64, side: Int) -> (Int, Int) {
  ((middle - reach + 0.5).to_int_clamped(0, side), (middle + reach + 0.5).to_int_clamped(0, side))
}

// Whether a ground fills a voxel of the grid. This is the exact arithmetic, which defines a puck.
internal spec fn Ground.fills(self, shape: Shape, x: Int, y: Int, z: Int) -> Bool {
  require shape.has(x, y, z)

  (dy, dz) = (F64(y) + 0.5 - @y, F64(z) + 0.5 - @z)
  reach_squared = @radius * @radius - dz * dz - dy * dy
  is_spanned(@z, @radius, shape.height, z)
    and is_spanned(@y, @radius, shape.depth, y)
    and reach_squared >= 0.0
    and is_spanned(@x, reach_squared.sqrt(), shape.width, x)
}

internal spec fn is_spanned(middle: F64, reach: F64, side: Side, voxel: Int) -> Bool {
  (first, end) = span(middle, reach, side)
  first <= voxel < end
}
