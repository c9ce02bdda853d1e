// Turns a clearance into a width, for a voxel size. All the rounding in a width is done here.

import ../particles { Diameter, VoxelSize }

// A voxel size as a decimal fraction, such as 12 / 10 for 1.2. Its digits times a whole width are
// exact, so the division rounds just as reading that width's decimal would.
//
// Not every size has one. That's a flag, and not an optional, since an optional would keep a
// caller's loop over `width_at` from being vectorized.
pub type Written { exists: Bool, digits: F64 = 1.0, scale: F64 = 1.0 }
  where 1.0 <= scale <= 1e11 and 1.0 <= digits <= 1e9

// A size has no fraction if it's whole, since its products are then exact anyway, or if it has over
// nine significant digits.
pub fn as_written(size: VoxelSize) -> Written {
  (digits, exponent) = size.decimal_digits() else panic("a voxel size is finite")
  if exponent >= 0 or digits >= 1_000_000_000 { return Written { exists: false } }

  Written { exists: true, digits: F64(digits), scale: F64.from_decimal(1, -exponent) }
}

// The fraction, if there is one, is this size.
pub fn is_written(size: VoxelSize, written: Written) -> Bool {
  not written.exists or written.digits / written.scale == size
}

pub fn width_of(clearance: u32, size: VoxelSize, written: Written) -> F64 {
  claim if clearance == 0 { result < 0.0 }  // So nothing fits at a solid voxel.
  claim result >= in_voxels(clearance) * size

  voxels = in_voxels(clearance)
  multiplied = voxels * size
  if not written.exists or voxels != voxels.floor() { return multiplied }

  // A caller may multiply a diameter out or type it, and either can be the larger: 3 * 0.1 is over
  // 0.3, and 3 * 0.3 is under 0.9.
  typed = voxels * written.digits / written.scale
  if typed > multiplied { typed } else { multiplied }
}

fn in_voxels(clearance: u32) -> F64 { 2.0 * F64(clearance).sqrt() - 1.0 }

// Returns the largest clearance at which a particle doesn't fit. Comparing with that saves working
// out each voxel's width.
//
// It searches the very widths that are reported. Squaring the diameter, or dividing it by the voxel
// size, would round another way, and then a particle might not fit at a voxel whose width it was
// given.
pub fn largest_too_small(diameter: Diameter, size: VoxelSize, written: Written) -> u32 {
  proved require is_written(size, written)
  claim every clearance: u32 {
    (diameter <= width_of(clearance, size, written)) == (clearance > result)
  } by {
    widths_are_in_order(clearance, result, size, written)
    if result < u32.max_value() { widths_are_in_order(result + 1, clearance, size, written) }
  }

  var too_small = 0, enough = 1 << 32
  while enough - too_small > 1 {
    invariant diameter > width_of(u32(too_small), size, written)
    invariant enough == 1 << 32 or diameter <= width_of(u32(enough), size, written)

    middle = (too_small + enough) / 2
    if diameter <= width_of(u32(middle), size, written) {
      enough = middle
    } else {
      too_small = middle
    }
  }

  u32(too_small)
}

// Rounding never puts two widths out of order.
pub proof fn widths_are_in_order(a: u32, b: u32, size: VoxelSize, written: Written) {
  require is_written(size, written)
  claim if a < b { width_of(a, size, written) < width_of(b, size, written) }

  if a < b {
    prove in_voxels(a) + 1e-5 < in_voxels(b)
    prove in_voxels(a) * size + 1e-6 * size < in_voxels(b) * size
    if written.exists {
      prove in_voxels(a) * written.digits / written.scale <= in_voxels(a) * size + 1e-6 * size
    }
  }
}
