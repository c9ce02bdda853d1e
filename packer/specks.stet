// Grounds that fit in a cube of 3 x 3 x 3 voxels. A fine grind has ten of them for every other
// ground, so their voxels are worked out for sixteen grounds at once, with no square roots.

part proofs/specks

import ../shape { Shape, Side, max_voxels }
import ./grounds { Ground, Handful, handful_size }
import ./strips { Bands, Layout }

// The cube is around the voxel that the centre is in, so any other voxel is at least 1.5 away.
internal const largest_radius = 1.49

// If any voxel's squared distance is this close to the surface's, the ground isn't treated as a
// speck. `sure_voxel_is_exact` proves that rounding then changes no voxel.
const doubt: F32 = 0.0001

// A bit for each voxel of the cube, in scan order, and above them the place of its first voxel
// among the bits of its band.
internal type Speck = u64

const cube_bits = (1 << 27) - 1

inline fn speck(place: u64, voxels: u64) -> Speck { (place << 27) | voxels }

// The specks in a handful of grounds. The other grounds' entries mean nothing.
internal type Found {
  internal readonly whole: u64 = 0,  // A bit for each speck that's in one band.
  internal readonly cut: u64 = 0,    // And for each that reaches into the next.
  internal readonly specks: [Speck; handful_size] = [0; handful_size],
  internal readonly bands: [u8; handful_size] = [0; handful_size],
}

internal fn Found.new() -> Found { Found {} }

const lanes = 16
type Floats = [F32; lanes]

// Finds the small grounds whose cubes are in one strip, and clear of the grid's faces.
internal simd fn Found.find(edit self, handful: Handful, bands: Bands) {
  shape = bands.layout.shape
  (width, depth) = (F64(shape.width), F64(shape.depth))
  (thickness, layer_words) = (F64(bands.layers), F64(bands.layout.layer_words))
  per_thickness = 1.0 / thickness
  last_band = shape.height % bands.layers

  // A band must hold a cube.
  height = F64(shape.height - if last_band < 3 { last_band } else { 0 })
  var are_specks = u64(0), are_cut = u64(0)
  for at in 0..handful_size by lanes {
    var x: Floats = [0; lanes], y: Floats = [0; lanes], z: Floats = [0; lanes]
    var radius: Floats = [0; lanes], places = [u64(0); lanes], fits = u32(0), cut = u32(0)
    for k in 0..lanes {
      ground = handful.ground(at + k)
      (mid_x, mid_y, mid_z) = (ground.x.floor(), ground.y.floor(), ground.z.floor())
      (x[k], y[k], z[k]) = (in_voxel(ground.x), in_voxel(ground.y), in_voxel(ground.z))
      radius[k] = F32(ground.radius)

      // Where the cube's first voxel is. These are all whole numbers.
      strip = (mid_x / 64.0).floor()
      column = mid_x - 1.0 - 64.0 * strip
      band = ((mid_z - 0.5) * per_thickness).floor()
      layer = mid_z - 1.0 - band * thickness
      place = 64.0 * (layer * layer_words + strip * depth + mid_y - 1.0) + column

      is_clear = (mid_x >= 1.0)
        & (mid_x < width)
        & (column >= 0.0)
        & (column <= 61.0)
        & (mid_y >= 1.0)
        & (mid_y + 1.0 < depth)
        & (mid_z >= 1.0)
        & (mid_z + 1.0 < height)
      fits |= if is_clear & (ground.radius <= largest_radius) { u32(1) << k } else { 0 }
      cut |= if layer + 3.0 > thickness { u32(1) << k } else { 0 }

      // These are out of range only for a ground that doesn't fit.
      places[k] = u64(place.to_int_clamped(0, 1 << 36))
      @bands[at + k] = u8(band.to_int_clamped(0, 255))
    }

    (voxels, are_sure) = cubes(x, y, z, radius)
    for k in 0..lanes { @specks[at + k] = speck(places[k], voxels[k]) }
    are_specks |= u64(fits & are_sure) << at
    are_cut |= u64(cut) << at
  }

  (@whole, @cut) = (are_specks & ~are_cut, are_specks & are_cut)
}

inline fn in_voxel(place: F64) -> F32 { F32(place - place.floor()) }

// Takes each centre's place within its voxel, from 0 to 1. Returns the voxels of each cube that are
// in its ground, and a bit for each cube in which none is in doubt.
inline fn cubes(x: Floats, y: Floats, z: Floats, radius: Floats) -> ([u32; lanes], u32) {
  claim every k in 0..lanes {
    is_cube(x[k], y[k], z[k], radius[k], result.0[k], has_bit(result.1, k), 27)
  }

  var inside = [u32(0); lanes], closest: Floats = [1; lanes], are_sure = u32(0)
  for layer in 0..3 {
    for row in 0..3 {
      invariant are_cubes(x, y, z, radius, inside, closest, 9 * layer + 3 * row, 0)

      for column in 0..3 {
        invariant are_cubes(x, y, z, radius, inside, closest, 9 * layer + 3 * row + column, 0)

        for k in 0..lanes {
          depth = depth_of(x[k], y[k], z[k], radius[k], column, row, layer)
          prove identical(
            depth,
            depth_at(x[k], y[k], z[k], radius[k], 9 * layer + 3 * row + column),
          )
          inside[k] = if depth > 0.0 {
            inside[k] | (u32(1) << (9 * layer + 3 * row + column))
          } else {
            inside[k]
          }

          closest[k] = if depth.abs() < closest[k] { depth.abs() } else { closest[k] }
        }
      }
    }
  }

  for k in 0..lanes {
    are_sure |= if closest[k] > doubt { u32(1) << k } else { 0 }
  }

  (inside, are_sure)
}

// How far inside a ground one of its cube's voxels is, as a difference of squares.
inline fn depth_of(x: F32, y: F32, z: F32, radius: F32, column: Int, row: Int, layer: Int) -> F32 {
  radius * radius - squared(z, layer) - squared(y, row) - squared(x, column)
}

// The square of the distance along one side to the cube's first, middle or last voxel.
inline fn squared(place: F32, voxel: Int) -> F32 {
  distance = F32(voxel) - 0.5 - place
  distance * distance
}

// Cuts a speck whose last one or two layers are below its band, into one for each of the two bands.
internal inline fn split(whole: Speck, bands: Bands) -> (Speck, Speck) {
  (place, voxels, layer_bits) = (whole >> 27, whole & cube_bits, u64(64 * bands.layout.layer_words))
  below = if place >= u64(bands.layers - 1) * layer_bits { 2 } else { 1 }
  upper = speck(place - u64(below) * layer_bits, (voxels << (9 * below)) & cube_bits)
  lower = speck(place - u64(bands.layers - 3 + below) * layer_bits, voxels >> (27 - 9 * below))
  (upper, lower)
}

// Fills the specks' voxels, in the words of their band.
internal simd fn add(layout: Layout, edit words: [u64], specks: [Speck]) {
  layer_words = u32(layout.layer_words)
  for one in specks {
    column = Int((one >> 27) & 63)
    edit cube = words[Int(one >> 33)..Int(one >> 33) + 2 * Int(layer_words) + 4]
    all = [one; 4]
    for layer in 0..3 {
      at = layer * Int(layer_words)
      for k in 0..4 {
        cube[at + k] &= ~(((all[k] >> (9 * layer + 3 * k)) & row_bits[k]) <<% column)
      }
    }
  }
}

// The fourth row only fills out the vector.
const row_bits: [u64; 4] = [7, 7, 7, 0]
