// Finds the runs of set bits in a word, which stand for unbroken lines of empty voxels.

import ../proofs/bits as words { lowest, one_more_bit }

// Keeps only the lowest bit of each run.
internal inline fn run_starts(bits: u64) -> u64 {
  claim every k in 0..64 {
    has_bit(result, k) == (has_bit(bits, k) and (k == 0 or not has_bit(bits, k - 1)))
  }

  bits & ~(bits <<% 1)
}

// Returns the lowest of the `stops` in each run that has any, or else the run's highest bit. A run
// begins at each of `starts`, so runs may touch, and bits before the first start are left out.
internal inline fn first_stops(bits: u64, starts: u64, stops: u64) -> u64 {
  claim if starts & ~bits == 0 {
    is_search(bits, starts, searched(bits, starts, stops), result)
  }

  // Adding a run's first bit sends a carry along it, as far as the first gap.
  passed = bits & ~stops & ((bits & ~starts) >> 1)
  (passed +% starts) & ~passed & bits
}

// The bits that `first_stops` looks at.
internal spec fn searched(bits: u64, starts: u64, stops: u64) -> u64 {
  opaque
  passed = bits & ~stops & ((bits & ~starts) >> 1)
  ((passed +% starts) ^ passed) | starts
}

// A search begins at each start, and goes on until a mark, without leaving its run.
internal spec fn is_search(bits: u64, starts: u64, seen: u64, marks: u64) -> Bool {
  passed = seen & ~marks
  marks & ~seen == 0
    and seen & ~bits == 0
    and seen == starts | (passed <<% 1)
    and passed & ~(~starts >> 1) == 0
}

internal proof fn search_goes_on(bits: u64, starts: u64, seen: u64, marks: u64, k: Int) {
  require is_search(bits, starts, seen, marks), 0 <= k < 64
  claim if has_bit(marks, k) or has_bit(starts, k) { has_bit(seen, k) }
  claim if has_bit(seen, k) { has_bit(bits, k) }
  claim (has_bit(seen, k) and not has_bit(marks, k))
    == (has_bit(seen, k + 1) and not has_bit(starts, k + 1))
  claim has_bit(seen, 0) == has_bit(starts, 0)
}

// Each start has one mark, which comes before the next start.
internal proof fn marks_follow_starts(bits: u64, starts: u64, seen: u64, marks: u64, k: Int) {
  require is_search(bits, starts, seen, marks), 0 <= k <= 64
  decreases k
  claim (starts & lowest(k)).count_ones()
    == (marks & lowest(k)).count_ones() + Int(has_bit(seen, k) and not has_bit(starts, k))

  search_goes_on(bits, starts, seen, marks, max(k - 1, 0))
  if k > 0 {
    marks_follow_starts(bits, starts, seen, marks, k - 1)
    one_more_bit(starts, k - 1)
    one_more_bit(marks, k - 1)
  }
}
