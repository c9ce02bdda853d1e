part of balls

// A fine ground is at least 0.7 voxels across.
const smallest_radius = 0.35

// A row that isn't in doubt begins and ends at the voxels that the exact arithmetic gives. The row
// is `dy` and `dz` from the ground's centre, and its mask has bit 0 for voxel `origin`.
internal proof fn sure_row_is_exact(x: F64, radius: F64, dy: F64, dz: F64, width: Side) {
  require -20.0 <= x <= 4.3e9, smallest_radius <= radius <= 5e9
  require dy.abs() <= radius + 0.0001, dz.abs() <= radius + 0.0001
  require doubt_of(x, radius) < most_doubt

  spec doubt = doubt_of(x, radius)
  spec origin = middle_of(x).0 - 16
  spec ends = mask_ends(middle_of(x).1, doubt)
  spec reach = reach_of(in_square_units(radius * radius - dz * dz) - in_square_units(dy * dy))
  spec exact = root(radius * radius - dz * dz - dy * dy)

  claim if not is_in_doubt(ends.0 - reach, ends.1 - reach, doubt) {
    span(x, exact, width).0 == (origin + ((ends.0 - reach) >> unit_bits)).clamp(0, width)
      and span(x, exact, width).1 == (origin + 32 - ((ends.1 - reach) >> unit_bits)).clamp(0, width)
  }

  prove radius <= largest_radius
  doubt_is_enough(x, radius)
  squares_are_close(radius, dy, dz)
  if not is_in_doubt(ends.0 - reach, ends.1 - reach, doubt) {
    spec rough = in_square_units(radius * radius - dz * dz) - in_square_units(dy * dy)
    spec square = radius * radius - dz * dz - dy * dy
    spec (before, after) = ((ends.0 - reach) >> unit_bits, (ends.1 - reach) >> unit_bits)
    sure_ends_are_clear(middle_of(x).1, doubt, reach)
    both_ends_are_exact(
      rough,
      square,
      radius,
      fraction_of(x),
      middle_of(x).1,
      doubt,
      15 - before,
      15 - after,
    )
    span_is_exact(x, exact, middle_of(x).0, 15 - before, 15 - after, width)
  }
}

// The rough reach ends well between two centres, if the first is `first` from the ground's own.
spec fn is_clear(reach: Int, first: Int, doubt: Int, passed: Int) -> Bool {
  -1 <= passed <= 16
    and doubt < reach - first - passed * (1 << unit_bits) <= (1 << unit_bits) - doubt
}

proof fn sure_ends_are_clear(fraction: Fraction, doubt: u32, reach: u32) {
  spec ends = mask_ends(fraction, doubt)

  require 0 < doubt < most_doubt,
    reach <= 16 << unit_bits,
    not is_in_doubt(ends.0 - reach, ends.1 - reach, doubt)

  claim is_clear(reach, fraction, doubt, 15 - ((ends.0 - reach) >> unit_bits))
  claim is_clear(reach, (1 << unit_bits) - fraction, doubt, 15 - ((ends.1 - reach) >> unit_bits))
}

proof fn both_ends_are_exact(
  rough: F32,
  square: F64,
  radius: F64,
  fraction: F64,
  units: Fraction,
  doubt: u32,
  left: Int,
  right: Int,
) {
  spec nearest = to_nearest(fraction)

  require smallest_radius <= radius <= largest_radius, is_close(rough, square, radius)
  require 0.0 <= fraction <= 1.0,
    60.0 / unit <= nearest <= 0.5,
    (F64(units) - fraction * unit).abs() <= 1.01
  require doubt < most_doubt, F64(doubt) >= 4.0 * radius * radius / nearest + 94.0
  require is_clear(reach_of(rough), units, doubt, left),
    is_clear(reach_of(rough), (1 << unit_bits) - units, doubt, right)

  claim is_between(root(square), fraction, left) and is_between(root(square), 1.0 - fraction, right)
  claim 0.0 <= root(square) <= 17.0

  end_is_exact(rough, square, radius, nearest, doubt, fraction, units, left)
  end_is_exact(
    rough,
    square,
    radius,
    nearest,
    doubt,
    1.0 - fraction,
    (1 << unit_bits) - units,
    right,
  )
}

// A span's ends, given how many centres its reach passes on each side, less one.
proof fn span_is_exact(x: F64, reach: F64, middle: Int, left: Int, right: Int, width: Side) {
  spec fraction = fraction_of(x)

  require -20.0 <= x <= 4.3e9, -1 <= left <= 16, -1 <= right <= 16, -21 <= middle <= 4_300_000_001
  require F64(middle) == (x + 0.5).floor(), 0.0 <= reach <= 17.0
  require is_between(reach, fraction, left), is_between(reach, 1.0 - fraction, right)

  claim span(x, reach, width).0 == (middle - 1 - left).clamp(0, width)
  claim span(x, reach, width).1 == (middle + 1 + right).clamp(0, width)

  splits_at_floor(x + 0.5)
  first_is_exact(x, reach, middle, left, width)
  last_is_exact(x, reach, middle, right, width)
}

proof fn first_is_exact(x: F64, reach: F64, middle: Int, passed: Int, width: Side) {
  spec fraction = x + 0.5 - F64(middle)

  require -20.0 <= x <= 4.3e9, -1 <= passed <= 16, -21 <= middle <= 4_300_000_001
  require 0.0 <= fraction <= 1.0, 0.0 <= reach <= 17.0, is_between(reach, fraction, passed)

  claim (x - reach + 0.5).to_int_clamped(0, width) == (middle - 1 - passed).clamp(0, width)

  ends_are_close(x, reach, middle, passed)
  ends_are_close(x, reach, middle, passed + 1)
  keeps_sign(x - reach + 0.5, middle - passed, fraction + F64(passed), reach)
  keeps_sign(x - reach + 0.5, middle - (passed + 1), fraction + F64(passed + 1), reach)
}

proof fn last_is_exact(x: F64, reach: F64, middle: Int, passed: Int, width: Side) {
  spec fraction = x + 0.5 - F64(middle)

  require -20.0 <= x <= 4.3e9, -1 <= passed <= 16, -21 <= middle <= 4_300_000_001
  require 0.0 <= fraction <= 1.0, 0.0 <= reach <= 17.0, is_between(reach, 1.0 - fraction, passed)

  claim (x + reach + 0.5).to_int_clamped(0, width) == (middle + 1 + passed).clamp(0, width)

  ends_are_close(x, reach, middle, passed)
  ends_are_close(x, reach, middle, passed + 1)
  keeps_sign(x + reach + 0.5, middle + 1 + passed, reach, 1.0 - fraction + F64(passed))
  keeps_sign(x + reach + 0.5, middle + 1 + (passed + 1), reach, 1.0 - fraction + F64(passed + 1))
}

proof fn keeps_sign(place: F64, whole: Int, a: F64, b: F64) {
  require -100.0 <= place <= 4.4e9,
    -100 <= whole <= 4_400_000_000,
    -2.0 <= a <= 20.0,
    -2.0 <= b <= 20.0
  require (place - F64(whole) - (a - b)).abs() <= 55.0 / unit
  claim if b + 58.0 / unit <= a or b <= a - 58.0 / unit { place >= F64(whole) }
  claim if a + 58.0 / unit <= b or a <= b - 58.0 / unit { place < F64(whole) }

  prove if b + 58.0 / unit <= a or b <= a - 58.0 / unit { place - F64(whole) >= 1.0 / unit }
}

// The exact arithmetic rounds too, most of all at the far end of the widest grid.
proof fn ends_are_close(x: F64, reach: F64, middle: Int, steps: Int) {
  spec fraction = x + 0.5 - F64(middle)

  require -20.0 <= x <= 4.3e9, -1 <= steps <= 17, -21 <= middle <= 4_300_000_001
  require 0.0 <= fraction <= 1.0, 0.0 <= reach <= 17.0

  claim (x - reach + 0.5 - F64(middle - steps) - (fraction + F64(steps) - reach)).abs()
    <= 55.0 / unit
  claim (x + reach + 0.5 - F64(middle + 1 + steps) - (reach - (1.0 - fraction + F64(steps)))).abs()
    <= 55.0 / unit
}

proof fn reach_is_truncated(reach: F32) {
  require 0.0 <= reach <= 268_435_456.0
  claim (F64(reach.to_int_clamped(0, 16 << unit_bits)) - F64(reach)).abs() <= 1.0001
}

// The reach ends clear of two centres, which are one apart.
spec fn is_between(reach: F64, first: F64, passed: Int) -> Bool {
  require -1 <= passed <= 16

  first + F64(passed) + 58.0 / unit <= reach <= first + F64(passed + 1) - 58.0 / unit
}

spec fn root(square: F64) -> F64 {
  (if square > 0.0 { square } else { 0.0 }).sqrt()
}

proof fn doubt_is_enough(x: F64, radius: F64) {
  spec fraction = fraction_of(x)
  spec nearest = to_nearest(fraction)

  require -20.0 <= x <= 4.3e9, smallest_radius <= radius <= largest_radius
  require doubt_of(x, radius) < most_doubt

  claim 0.0 <= fraction <= 1.0 and 60.0 / unit <= nearest <= 0.5
  claim F64(doubt_of(x, radius)) >= 4.0 * radius * radius / nearest + 94.0
  claim (F64(middle_of(x).1) - fraction * unit).abs() <= 1.01
  claim F64(middle_of(x).0) == (x + 0.5).floor() and -21 <= middle_of(x).0 <= 4_300_000_001

  splits_at_floor(x + 0.5)
  doubt_is_rounded(radius, nearest)
  fraction_is_rounded(fraction)
}

proof fn splits_at_floor(place: F64) {
  require -20.0 <= place <= 4.4e9
  claim 0.0 <= place - place.floor() <= 1.0
  claim F64(place.floor().to_int_clamped(-(1 << 33), 1 << 33)) == place.floor()
}

proof fn fraction_is_rounded(fraction: F64) {
  require 0.0 <= fraction <= 1.0
  claim (F64((fraction * unit).to_int_clamped(0, 1 << unit_bits)) - fraction * unit).abs() <= 1.01
}

proof fn doubt_is_rounded(radius: F64, nearest: F64) {
  spec doubt = (4.0 * radius * radius / nearest + 96.0).to_int_clamped(0, most_doubt)

  require smallest_radius <= radius <= largest_radius, 1e-9 <= nearest <= 0.5

  claim if nearest < 60.0 / unit { doubt == most_doubt }
  claim if doubt < most_doubt { F64(doubt) >= 4.0 * radius * radius / nearest + 94.0 }
}

spec fn is_close(rough: F32, square: F64, radius: F64) -> Bool {
  -255.0 <= square <= 253.0
    and -256.0 <= F64(rough) / (unit * unit) <= 254.0
    and (F64(rough) / (unit * unit) - square).abs() <= radius * radius * (3.5 / unit)
}

proof fn squares_are_close(radius: F64, dy: F64, dz: F64) {
  require smallest_radius <= radius <= largest_radius
  require dy.abs() <= radius + 0.0001, dz.abs() <= radius + 0.0001
  claim is_close(
    in_square_units(radius * radius - dz * dz) - in_square_units(dy * dy),
    radius * radius - dz * dz - dy * dy,
    radius,
  )

  difference_is_close(radius * radius, radius * radius - dz * dz, dy * dy)
}

proof fn difference_is_close(most: F64, slice: F64, across: F64) {
  spec rough = in_square_units(slice) - in_square_units(across)

  require 0.12 <= most <= 253.0, -0.002 * most <= slice <= most, 0.0 <= across <= 1.001 * most

  claim (F64(rough) / (unit * unit) - (slice - across)).abs() <= most * (3.4 / unit)

  conversion_is_close(most, slice)
  conversion_is_close(most, across)
  subtraction_is_close(in_square_units(slice), in_square_units(across), 1.002 * most)
}

proof fn conversion_is_close(most: F64, area: F64) {
  require 0.12 <= most <= 253.0, -0.002 * most <= area <= 1.001 * most
  claim (F64(in_square_units(area)) / (unit * unit) - area).abs() <= most * (1.1 / unit) by {
    cases area >= 0.0
  }
}

proof fn subtraction_is_close(a: F32, b: F32, most: F64) {
  require 0.1 <= most <= 300.0, -1e18 <= a <= 1e18, 0.0 <= b <= 1e18
  require -0.01 * most <= F64(a) / (unit * unit) <= most, F64(b) / (unit * unit) <= most
  claim (F64(a - b) - (F64(a) - F64(b))).abs() / (unit * unit) <= most * (1.1 / unit) by {
    cases a - b >= 0.0
  }
}

// The centres on one side of a ground are `first` from its own, and then one apart. If the rough
// reach ends well between two of them, so does the exact one.
proof fn end_is_exact(
  rough: F32,
  square: F64,
  radius: F64,
  nearest: F64,
  doubt: u32,
  first: F64,
  first_units: Int,
  passed: Int,
) {
  require smallest_radius <= radius <= largest_radius, is_close(rough, square, radius)
  require 60.0 / unit <= nearest <= first <= 1.0, nearest <= 1.0 - first + 1e-12
  require doubt < most_doubt, F64(doubt) >= 4.0 * radius * radius / nearest + 94.0
  require -1 <= passed <= 16, 0 <= first_units <= 1 << unit_bits
  require (F64(first_units) - first * unit).abs() <= 1.1
  require is_clear(reach_of(rough), first_units, doubt, passed)
  claim is_between(root(square), first, passed)

  spec near = max(F64(rough) / (unit * unit), 0.0)
  spec exact = max(square, 0.0)
  reach_is_close(rough)
  if passed >= 0 {
    stays_beyond(near, exact, first + F64(passed), nearest, radius)
  }

  stays_short(near, exact, first + F64(passed + 1), nearest, radius)
  prove root(square) == exact.sqrt() and root(square) >= 0.0
  prove root(square) <= first + F64(passed + 1) - 58.0 / unit
  prove first + F64(passed) + 58.0 / unit <= root(square) by { cases passed >= 0 }
}

proof fn reach_is_close(rough: F32) {
  require -256.0 <= F64(rough) / (unit * unit) <= 254.0
  claim (F64(reach_of(rough)) / unit - max(F64(rough) / (unit * unit), 0.0).sqrt()).abs()
    <= 18.0 / unit

  if rough > 0.0 {
    prove rough <= F32(255.0 * unit * unit)
    prove (F64(rough.sqrt()) - F64(rough).sqrt()).abs() <= 16.5
    prove 0.0 <= rough.sqrt() <= F32(16.0 * unit)
    reach_is_truncated(rough.sqrt())
    prove reach_of(rough) == rough.sqrt().to_int_clamped(0, 16 << unit_bits)
    prove (F64(rough).sqrt() / unit - (F64(rough) / (unit * unit)).sqrt()).abs() <= 0.1 / unit
  }
}

proof fn stays_beyond(near: F64, exact: F64, centre: F64, nearest: F64, radius: F64) {
  require smallest_radius <= radius <= largest_radius, 0.000001 <= nearest <= centre <= 18.0
  require 0.0 <= near <= 256.0,
    0.0 <= exact <= 256.0,
    (near - exact).abs() <= radius * radius * (3.6 / unit)
  require near.sqrt() - centre >= (4.0 * radius * radius / nearest + 70.0) / unit
  claim exact.sqrt() - centre >= 59.0 / unit
}

proof fn stays_short(near: F64, exact: F64, centre: F64, nearest: F64, radius: F64) {
  require smallest_radius <= radius <= largest_radius, 0.000001 <= nearest <= centre <= 18.0
  require 0.0 <= near <= 256.0,
    0.0 <= exact <= 256.0,
    (near - exact).abs() <= radius * radius * (3.6 / unit)
  require centre - near.sqrt() >= (4.0 * radius * radius / nearest + 70.0) / unit
  claim centre - exact.sqrt() >= 59.0 / unit

  spec gap = 4.0 * radius * radius / nearest / unit
  spec limit = centre - 60.0 / unit
  prove gap * centre >= radius * radius * (3.99 / unit)
  prove centre * centre >= 0.48 / unit
  square_is_under(near, limit - gap, limit)
}

proof fn square_is_under(square: F64, low: F64, high: F64) {
  require 0.0 <= square <= 256.0, square.sqrt() <= low <= high <= 18.0
  claim square <= low * high + 1e-11
}

// The mask has the voxels between a row's ends, and isn't called sure if those are in doubt.
spec fn is_row(
  mask: u32,
  is_sure: Bool,
  reach_squared: F32,
  left: u32,
  right: u32,
  doubt: u32,
) -> Bool {
  reach = reach_of(reach_squared)
  reach <= min(left, right)
    and not (is_sure and is_in_doubt(left - reach, right - reach, doubt))
    and every k in 0..32 {
      has_bit(mask, k) == ((left - reach) >> unit_bits <= k < 32 - ((right - reach) >> unit_bits))
    }
}
