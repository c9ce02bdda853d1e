test first_stops {
  0, 0, 0                               => 0
  0b1101_1100, 0b0100_0100, 0b0001_1001 => 0b1000_1000
  0b1111, 0b0101, 0b0100                => 0b0110
  0b0111_0011, 0b0001_0000, 0b0010_0001 => 0b0010_0000
  0xffff_ffff_ffff_ffff, 1, 0           => 0x8000_0000_0000_0000
}

test "each run gives its first stop, or else its last bit" (bits: u64, cuts: u64, stops: u64) {
  // Bit 0 may be in a run that began in the word before.
  starts = (run_starts(bits) & ~u64(1)) | (bits & cuts)
  var expected = u64(0), is_looking = false
  for k in 0..64 {
    if ((starts >> k) & 1) == 1 { is_looking = true }
    is_last = k == 63 or (((bits & ~starts) >> (k + 1)) & 1) == 0
    if is_looking and (is_last or ((stops >> k) & 1) == 1) {
      expected |= u64(1) << k
      is_looking = false
    }
  }

  expect first_stops(bits, starts, stops) == expected
}
