import random

const word_count = 2 * batch_words

// Words with anything from no bits to all of them.
fn random_words(edit rng: random.Rng) -> List<u64> {
  List.filled_by(word_count, _ => match rng.below(5) {
    0 => 0
    1 => u64.max_value()
    2 => rng.next()
    else => rng.next() & rng.next() & rng.next()
  })
}

fn plain_list(marks: [u64], counted: [u64], bases: [Count]) -> List<Int> {
  var out = List<Int>()
  for i, word in marks {
    var tally = Int(bases[i])
    for bit in 0..64 {
      tally += Int((counted[i] >> bit) & 1)
      if ((word >> bit) & 1) == 1 { out.push(tally) }
    }
  }

  out
}

fn padded(words: [u64]) -> Words {
  var all: Words = [0; most_words]
  all[..words.size].copy_from(words)
  all
}

test "the bits before each word are counted" (seed: Int) {
  var rng = random.new(seed), before: Counts = [0; most_words]
  words = random_words(edit rng)
  expect count_before(padded(words), word_count, edit before) == words.sum(it => it.count_ones())
  for i in 0..word_count { expect before[i] == words[..i].sum(it => it.count_ones()) }
}

test "tallies are those that a plain loop counts" (seed: Int) {
  var rng = random.new(seed)
  (marks, first, second) = (random_words(edit rng), random_words(edit rng), random_words(edit rng))
  first_bases: List<Count> = List.filled_by(word_count, _ => Count(rng.below(64 * most_words)))
  second_bases = first_bases.reversed()
  firsts = plain_list(marks, first, first_bases)
  seconds = plain_list(marks, second, second_bases)
  var before: Counts = [0; most_words], numbers: Numbers = [0; capacity]
  _ = count_before(padded(marks), word_count, edit before)
  list(padded(marks), before, word_count, edit numbers, (word, up_to) => {
    u64(first_bases[word]) + tally(first[word], up_to)
  })

  expect numbers[..firsts.size].map(number => Int(number)) == firsts

  var out = List.filled(firsts.size + slack, u32(0))
  expect list_pairs(marks, first, first_bases, second, second_bases, edit out) == firsts.size
  expect out[..firsts.size].map(pair => (first_of(pair), second_of(pair))).sorted()
    == List.filled_by(firsts.size, i => (firsts[i], seconds[i])).sorted()
}
