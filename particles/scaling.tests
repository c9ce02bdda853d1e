// Diameters that are within a rounding error of a width.
import random
import ../particles { channel, measure }
import ../pores { Shape }
import ../puck
import ../test/models/plain_particles { distinct, plain_widths }
import ../test/support/asking {
  depth_of, expect_plain_answers, just_over, open, regions, throat_of,
}
import ../test/support/patterns { noise }

// Reads a number as a person would type it.
fn typed(digits: Int, exponent: Int) -> F64 {
  "{digits}e{exponent}".to_float() else panic("it's a number")
}

// A caller may type the diameter or multiply it out, and the width is no more than those need.
fn expect_exact_fit(across: Int, digits: Int, exponent: Int) {
  voxel_size = typed(digits, exponent)
  (written, multiplied) = (typed(across * digits, exponent), F64(across) * voxel_size)
  (widths, profile) = channel(across, voxel_size)
  for diameter in [written, multiplied] {
    expect profile.depth_reached(diameter) == 0 and widths.label(diameter).wet_regions().size == 1
  }

  width = max(written, multiplied)
  expect widths.width_at(0, 0, 0) == width and profile.throat() == width
  expect profile.depth_reached(just_over(width)) is none
  expect widths.label(just_over(width)).regions().count() == 0
}

// The reported width decides.

test "a reported throat gets through, though dividing it by the voxel size makes it too large" {
  grid = open(Shape(3, 3, 2))
  throat = measure(grid, 0.1).profile().throat() else panic("the grid is open")
  expect throat / 0.1 > 3.0
  expect regions(grid, throat, 0.1) == [(4, 2, true)] and depth_of(grid, throat, 0.1) == 1
}

test "nothing over the reported throat gets through, though dividing it gives the width in voxels" {
  grid = open(Shape(3, 3, 2))
  diameter = just_over(0.96)
  expect throat_of(grid, 0.32) == 0.96
  expect diameter / 0.32 == 3.0
  expect regions(grid, diameter, 0.32) == [] and depth_of(grid, diameter, 0.32) is none
}

test "a puck has the plain answers with voxel sizes whose products round" {
  set_time_limit(120s)
  grid = puck.pack(Shape(20, 18, 8), puck.Recipe { grind: 6.0, porosity: 0.8 })
  expect_plain_answers(grid, each(0.001, 0.1, 0.3, 0.7, 10.0, 1_000_000.0))
}

test "but for rounding, a diameter gets the answers of its quotient by the voxel size" (
  voxel_size: VoxelSize,
  seed: Int,
) {
  set_time_limit(120s)
  grid = noise(Shape(7, 7, 5), 95, seed)
  for width in distinct(plain_widths(grid, voxel_size)) {
    for diameter in [width * (1.0 - 1e-15), width * (1.0 + 1e-15)] {
      expect regions(grid, diameter, voxel_size) == regions(grid, diameter / voxel_size)
      expect depth_of(grid, diameter, voxel_size) == depth_of(grid, diameter / voxel_size)
    }
  }
}

// Exact fits.

test "a particle that exactly fits the demo's first puck gets through it" {
  set_time_limit(120s)
  widths = measure(puck.pack(Shape(200, 200, 60), puck.Recipe { grind: 12.0, porosity: 0.3 }), 1.2)
  profile = widths.profile()
  expect profile.throat() == 3.6
  expect profile.depth_reached(3.6) == 59 and profile.depth_reached(3.61) == 30
  expect widths.label(3.6).wet_regions().map(it => (it.name, it.size)) == [(36_309, 8219)]
  expect widths.label(3.61).wet_regions().is_empty()
}

test "a particle that exactly fits a channel gets through it, and a wider one can't enter" {
  (across, voxel_size, exact, throat, wider) = each(
    (3, 0.3, 0.9, 0.9, 0.9000001),
    (3, 0.1, 0.3, 0.30000000000000004, 0.3000001),
    (3, 25.0, 75.0, 75.0, 75.00000000000001),
    (7, 0.7, 4.9, 4.9, 4.9000001),
  )

  grid = open(Shape(across, across, 2))
  expect throat_of(grid, voxel_size) == throat
  for diameter in [exact, throat] {
    expect regions(grid, diameter, voxel_size) == [(if across == 3 { 4 } else { 24 }, 2, true)]
    expect depth_of(grid, diameter, voxel_size) == 1
  }

  expect regions(grid, wider, voxel_size) == [] and depth_of(grid, wider, voxel_size) is none
}

test "a round diameter fits the whole width that it equals" {
  set_time_limit(120s)
  for tenths in 1..=500 {
    for across in [1, 3, 5, 7, 9, 65_535] { expect_exact_fit(across, tenths, -1) }
  }
}

test "any whole width fits its decimal, for a voxel size of up to nine digits" (seed: Int) {
  set_time_limit(120s)
  var rng = random.new(seed)
  for length in 1..=9 {
    digits = rng.between(10.pow(length - 1), 10.pow(length) - 1)
    across = 2 * rng.below(1 << rng.between(0, 15)) + 1
    for leading_place in -3..6 { expect_exact_fit(across, digits, leading_place + 1 - length) }
  }
}

test "a voxel size of over nine digits gives just the product" {
  grid = open(Shape(3, 3, 2))
  expect 3.0 * 1.00000009 < 3.00000027 and throat_of(grid, 1.00000009) == 3.00000027
  expect 3.0 * 1.000000002 < 3.000000006 and throat_of(grid, 1.000000002) == 3.0 * 1.000000002
}
