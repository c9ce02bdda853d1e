// Finds the runs of set bits in a word, which stand for unbroken lines of empty voxels.

// Keeps only the lowest bit of each run.
internal inline fn run_starts(bits: u64) -> u64 {
  claim every k in 0..64 {
    has_bit(result, k) == (has_bit(bits, k) and (k == 0 or not has_bit(bits, k - 1)))
  }

  bits & ~(bits <<% 1)
}

// Returns the lowest of the `stops` in each run that has any, or else the run's highest bit. A run
// begins at each of `starts`, so runs may touch, and bits before the first start are left out.
internal inline fn first_stops(bits: u64, starts: u64, stops: u64) -> u64 {
  // Adding a run's first bit sends a carry along it, as far as the first gap.
  passed = bits & ~stops & ((bits & ~starts) >> 1)
  (passed +% starts) & ~passed & bits
}
