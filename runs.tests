fn runs_of(bits: u64) -> List<(Int, Int)> {
  var found = List<(Int, Int)>()
  each_run(bits, (start, end) => found.push((start, end)))
  found
}

test runs_of {
  0                     => []
  0b1101_1100           => [(2, 5), (6, 8)]
  0x8000_0000_0000_0001 => [(0, 1), (63, 64)]
  0xffff_ffff_ffff_ffff => [(0, 64)]
}

test "the runs are apart, and make up the whole word" (bits: u64) {
  var rebuilt = u64(0), last_end = -1
  for (start, end) in runs_of(bits) {
    expect last_end < start < end
    last_end = end
    for at in start..end {
      rebuilt |= u64(1) << at
      expect start_of_run(bits, at) == start
    }
  }

  expect rebuilt == bits
}
