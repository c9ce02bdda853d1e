// Words that claims use for a list of bits, in which the lowest bit of the first word comes first.

internal spec fn bit(words: [u64], at: Int) -> Bool {
  0 <= at < 64 * words.size and has_bit(words[at / 64], at % 64)
}

// How many bits are set before this one.
internal spec fn ones(words: [u64], end: Int) -> Int {
  claim 0 <= result <= max(end, 0)

  if end <= 0 { 0 } else { ones(words, end - 1) + Int(bit(words, end - 1)) }
}

// A word whose lowest bits are set.
internal spec fn lowest(count: Int) -> u64 {
  if count <= 0 { 0 } else { u64.max_value() >> (64 - min(count, 64)) }
}

internal proof fn ones_grow(words: [u64], from: Int, to: Int) {
  require from <= to
  claim 0 <= ones(words, to) - ones(words, from) <= to - from
}

internal proof fn ones_in_word(words: [u64], word: Int, count: Int) {
  require 0 <= word < words.size, 0 <= count <= 64
  decreases count
  claim ones(words, 64 * word + count)
    == ones(words, 64 * word) + (words[word] & lowest(count)).count_ones()

  if count > 0 {
    ones_in_word(words, word, count - 1)
    one_more_bit(words[word], count - 1)
  }
}

internal proof fn one_more_bit(word: u64, k: Int) {
  require 0 <= k < 64
  claim (word & lowest(k + 1)).count_ones()
    == (word & lowest(k)).count_ones() + Int(has_bit(word, k))
}

internal proof fn shift_keeps_lowest(word: u64, count: Int) {
  require 0 < count <= 64
  claim (word <<% (64 - count)).count_ones() == (word & lowest(count)).count_ones()
}
