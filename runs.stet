// Finds the runs of set bits in a word, which stand for unbroken lines of empty voxels.

// Keeps only the lowest bit of each run.
internal inline fn run_starts(bits: u64) -> u64 {
  claim every k in 0..64 {
    has_bit(result, k) == (has_bit(bits, k) and (k == 0 or not has_bit(bits, k - 1)))
  }

  bits & ~(bits <<% 1)
}

// Returns the lowest bit of the run that bit `at` is in.
internal inline fn start_of_run(bits: u64, at: Int) -> Int {
  require 0 <= at < 64
  claim if has_bit(bits, at) {
    0 <= result <= at and (result == 0 or not has_bit(bits, result - 1)) and every k in 0..64 {
      if result <= k <= at { has_bit(bits, k) }
    }
  }

  (~bits & ((u64(1) << at) - 1)).bit_width()
}

// Calls `visit(start, end)` for each run, lowest first. Bit `end` is the first one after the run.
internal inline fn each_run(bits: u64, visit: fn(Int, Int)) {
  var starts = run_starts(bits), lasts = bits & ~(bits >> 1)
  while starts != 0 {
    visit(starts.trailing_zeros(), lasts.trailing_zeros() + 1)
    starts &= starts - 1
    lasts &= lasts - 1
  }
}

spec fn has_bit(bits: u64, k: Int) -> Bool { 0 <= k < 64 and ((bits >> k) & 1) == 1 }
