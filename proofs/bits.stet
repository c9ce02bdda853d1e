// Words that claims use for a list of bits, in which the lowest bit of the first word comes first.

pub spec fn bit(words: [u64], at: Int) -> Bool {
  0 <= at < 64 * words.size and has_bit(words[at / 64], at % 64)
}

// How many bits are set before this one.
pub spec fn ones(words: [u64], end: Int) -> Int {
  claim 0 <= result <= max(end, 0)

  if end <= 0 { 0 } else { ones(words, end - 1) + Int(bit(words, end - 1)) }
}

// A word whose lowest bits are set.
pub spec fn lowest(count: Int) -> u64 {
  if count <= 0 { 0 } else { u64.max_value() >> (64 - min(count, 64)) }
}

pub proof fn ones_grow(words: [u64], from: Int, to: Int) {
  require from <= to
  claim 0 <= ones(words, to) - ones(words, from) <= to - from
}

pub proof fn ones_in_word(words: [u64], word: Int, count: Int) {
  require 0 <= word < words.size, 0 <= count <= 64
  decreases count
  claim ones(words, 64 * word + count)
    == ones(words, 64 * word) + (words[word] & lowest(count)).count_ones()

  if count > 0 {
    ones_in_word(words, word, count - 1)
    one_more_bit(words[word], count - 1)
  }
}

pub proof fn one_more_bit(word: u64, k: Int) {
  require 0 <= k < 64
  claim (word & lowest(k + 1)).count_ones()
    == (word & lowest(k)).count_ones() + Int(has_bit(word, k))
}

pub proof fn shift_keeps_lowest(word: u64, count: Int) {
  require 0 < count <= 64
  claim (word <<% (64 - count)).count_ones() == (word & lowest(count)).count_ones()
}

// A word without its lowest set bits.
pub spec fn dropped(word: u64, count: Int) -> u64 {
  claim result.count_ones() == max(word.count_ones() - max(count, 0), 0)
  claim (result == 0) == (word.count_ones() <= max(count, 0)) by { none_are_set(result) }

  if count <= 0 { word } else { without_lowest(dropped(word, count - 1)) }
}

pub spec fn without_lowest(word: u64) -> u64 {
  claim result.count_ones() == max(word.count_ones() - 1, 0)

  word & (word -% 1)
}

pub proof fn dropping_reaches(word: u64, k: Int) {
  require 0 <= k <= 64
  decreases k
  claim dropped(word, (word & lowest(k)).count_ones()) == word & ~lowest(k)

  if k > 0 {
    dropping_reaches(word, k - 1)
    one_more_bit(word, k - 1)
    prove word & ~lowest(k)
      == if has_bit(word, k - 1) {
        without_lowest(word & ~lowest(k - 1))
      } else {
        word & ~lowest(k - 1)
      } by bits
  }
}

// Where the set bit is that has `count` others before it, or else `end`.
pub spec fn place(words: [u64], count: Int, end: Int) -> Int {
  require end >= 0
  claim 0 <= result <= end
  claim if 0 <= count < ones(words, end) {
    result < end and bit(words, result) and ones(words, result) == count
  } else {
    result == end
  }

  if not (0 <= count < ones(words, end)) { return end }
  if count == ones(words, end - 1) { end - 1 } else { place(words, count, end - 1) }
}

proof fn none_are_set(word: u64) { claim (word == 0) == (word.count_ones() == 0) by bits }

pub proof fn prefix_has_same_ones(words: [u64], size: Int, end: Int) {
  require 0 <= size <= words.size, end <= 64 * size
  claim ones(words[..size], end) == ones(words, end)
}

pub proof fn ones_stop(words: [u64], from: Int, to: Int) {
  require 0 <= from <= to, every at in from..to { not bit(words, at) }
  claim ones(words, to) == ones(words, from)
}
