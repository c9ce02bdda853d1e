import random

const word_count = 3 * lanes

// Words with anything from no bits to all of them.
fn random_words(edit rng: random.Rng) -> List<u64> {
  List.filled_by(word_count, _ => match rng.below(5) {
    0 => 0
    1 => u64.max_value()
    2 => rng.next()
    else => rng.next() & rng.next() & rng.next()
  })
}

fn plain_list(marks: [u64], counted: [u64], bases: [u16]) -> List<Int> {
  var out = List<Int>()
  for i, word in marks {
    var tally = Int(bases[i])
    for bit in 0..64 {
      tally += Int((counted[i] >> bit) & 1)
      if ((word >> bit) & 1) == 1 { out.push(tally) }
    }
  }

  out
}

test "tallies are those that a plain loop counts" (seed: Int) {
  var rng = random.new(seed)
  (marks, first, second) = (random_words(edit rng), random_words(edit rng), random_words(edit rng))
  first_bases = List.filled_by(word_count, _ => u16(rng.below(65_000)))
  second_bases = first_bases.reversed()
  firsts = plain_list(marks, first, first_bases)
  seconds = plain_list(marks, second, second_bases)
  var out = List.filled(firsts.size + slack, u32(0))
  expect list(marks, first, first_bases, edit out) == firsts.size
  expect out[..firsts.size].map(tally => Int(tally)) == firsts

  expect list_pairs(marks, first, first_bases, second, second_bases, edit out) == firsts.size
  expect out[..firsts.size].map(pair => (first_of(pair), second_of(pair))).sorted()
    == List.filled_by(firsts.size, i => (firsts[i], seconds[i])).sorted()
}
