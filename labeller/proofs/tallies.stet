part of tallies

// The bits up to and including the mark that has `count` others before it.
spec fn up_to_mark(marks: u64, count: Int) -> u64 {
  opaque
  up_to_lowest(dropped(marks, count))
}

spec fn quarter(word: u64, number: Int) -> u16 {
  opaque
  if 0 <= number < 4 { u16.wrap(word >> (16 * number)) } else { 0 }
}

spec fn number_in(round: Round, lane: Int, step: Int) -> u16 {
  opaque
  if 0 <= lane < lanes and 0 <= step < 8 { quarter(round[step / 4][lane], step % 4) } else { 0 }
}

// Each word's marks have room before the next word's.
spec fn are_spaced(marks: Words, before: Counts, word_count: Int) -> Bool {
  word_count <= most_words and every later in 0..word_count {
    every word in 0..later { before[word] + marks[word].count_ones() <= before[later] }
  }
}

spec fn are_listed(
  marks: Words,
  before: Counts,
  word_count: Int,
  out: Numbers,
  number: fn(Word, u64) -> Number,
) -> Bool {
  word_count <= most_words and every word in 0..word_count {
    every n in 0..marks[word].count_ones() {
      out[before[word] + n] == number(word, up_to_mark(marks[word], n))
    }
  }
}

// Every lane has taken `steps` marks, and the first few lanes one more.
spec fn is_taken_so_far(
  start: [u64; lanes],
  left: [u64; lanes],
  numbers: Round,
  group: Int,
  steps: Int,
  ahead: Int,
  number: fn(Word, u64) -> Number,
) -> Bool {
  require 0 <= group <= most_words - lanes

  (every k in 0..lanes { left[k] == dropped(start[k], steps + Int(k < ahead)) })
    and every k in 0..lanes {
      every n in 0..8 {
        number_in(numbers, k, n)
          == if n < steps + Int(k < ahead) { number(group + k, up_to_mark(start[k], n)) } else { 0 }
      }
    }
}

// Every lane has written the rounds from `round` on, and the first few lanes the one before that.
spec fn is_written_so_far(
  rounds: [Round; 8],
  round_count: Int,
  marks: Words,
  before: Counts,
  group: Int,
  round: Int,
  ahead: Int,
  out: Numbers,
) -> Bool {
  require 0 <= group <= most_words - lanes

  every word in group..group + lanes {
    every n in 0..marks[word].count_ones() {
      if round - Int(word - group < ahead) <= n / 8 < round_count {
        out[before[word] + n] == number_in(rounds[n / 8], word - group, n % 8)
      }
    }
  }
}

proof fn quarter_is_filled(word: u64, number: Int, value: Number) {
  require 0 <= number < 4, quarter(word, number) == 0
  claim every other in 0..4 {
    quarter(word | (value <<% (16 * number)), other)
      == if other == number { value } else { quarter(word, other) }
  }
}

proof fn dropping_adds_up(marks: [u64], group: Int, count: Int) {
  require 0 <= group <= marks.size - lanes, count >= 0
  claim every k in 0..lanes {
    every more in 0..=8 {
      dropped(dropped(marks[group + k], count), more) == dropped(marks[group + k], count + more)
        and up_to_mark(dropped(marks[group + k], count), more)
          == up_to_mark(marks[group + k], count + more)
    }
  }
}

proof fn counted_words_are_spaced(marks: Words, before: Counts, word_count: Int) {
  claim if are_counted(marks, before, word_count) { are_spaced(marks, before, word_count) } by {
    prove every later in 0..word_count {
      every word in 0..later { before[word] + marks[word].count_ones() <= before[later] }
    } by {
      bits.ones_in_word(marks, word, 64)
      bits.ones_grow(marks, 64 * word + 64, 64 * later)
    }
  }
}

// A mark can be found by how many others come before it in its word.
spec fn rank(marks: [u64], mark: Int) -> Int { ones(marks, mark) - ones(marks, 64 * (mark / 64)) }

proof fn marks_are_numbered(marks: [u64], word_count: Int) {
  require word_count <= marks.size
  claim every mark in 0..64 * word_count {
    if bit(marks, mark) {
      0 <= rank(marks, mark) < marks[mark / 64].count_ones()
        and up_to_mark(marks[mark / 64], rank(marks, mark)) == lowest(mark % 64 + 1)
    }
  } by {
    bits.ones_in_word(marks, mark / 64, mark % 64)
    lowest_is_next(marks[mark / 64], mark % 64)
  }
}

proof fn lowest_is_next(marks: u64, k: Int) {
  require has_bit(marks, k)

  spec below = (marks & lowest(k)).count_ones()

  claim below < marks.count_ones() and up_to_mark(marks, below) == lowest(k + 1)

  bits.dropping_reaches(marks, k)
  prove up_to_lowest(marks & ~lowest(k)) == lowest(k + 1) by bits
  prove (marks & ~lowest(k)).count_ones() > 0 by bits
}

spec fn half(word: u64, number: Int) -> u32 {
  opaque
  if 0 <= number < 2 { u32.wrap(word >> (32 * number)) } else { 0 }
}

spec fn pair_in(round: Round, lane: Int, step: Int) -> u32 {
  opaque
  if 0 <= lane < lanes and 0 <= step < 4 { half(round[step / 2][lane], step % 2) } else { 0 }
}

proof fn half_is_filled(word: u64, number: Int, value: u64) {
  require 0 <= number < 2, half(word, number) == 0, value < 1 << 32
  claim every other in 0..2 {
    half(word | (value <<% (32 * number)), other)
      == if other == number { value } else { half(word, other) }
  }
}

spec fn Tallied.bases(self, word: Int) -> Int {
  require 0 <= word < @marks.size

  @first_bases[word] + 65_536 * @second_bases[word]
}

// The pair for the mark that has `rank` others before it in its word.
spec fn Tallied.at_rank(self, word: Int, rank: Int) -> Int {
  opaque

  claim 0 <= result < 1 << 32

  if 0 <= word < @marks.size { @pair(word, up_to_mark(@marks[word], rank)) } else { 0 }
}

spec fn Tallied.count(self, word: Int) -> Int {
  claim 0 <= result <= 64

  if 0 <= word < @marks.size { @marks[word].count_ones() } else { 0 }
}

// The lowest `ranks` marks of each of these words have been listed.
spec fn Tallied.are_listed(self, from: Int, to: Int, ranks: Int, out: [Pair], count: Int) -> Bool {
  every word in from..to {
    every rank in 0..min(ranks, @count(word)) { is_among(@at_rank(word, rank), out, count) }
  }
}

spec fn Tallied.are_all(self, out: [Pair], count: Int) -> Bool {
  every i in 0..min(count, out.size) { @has(out[i]) }
}

spec fn Tallied.is_taken_so_far(
  self,
  group: Int,
  done: Int,
  left: [u64; lanes],
  pairs: Round,
  steps: Int,
  ahead: Int,
) -> Bool {
  require 0 <= group <= @marks.size - lanes

  (every k in 0..lanes {
    left[k] == dropped(@marks[group + k], done + steps + Int(k < ahead))
  })
    and every k in 0..lanes {
      every n in 0..4 {
        pair_in(pairs, k, n)
          == if n < steps + Int(k < ahead) { @at_rank(group + k, done + n) } else { 0 }
      }
    }
}

// The first `count` items are the pairs that were taken in the first few lanes.
spec fn is_round(pairs: Round, taken: [Taken; lanes], ahead: Int, out: [Pair], count: Int) -> Bool {
  require ahead <= lanes

  (every k in 0..ahead {
    every n in 0..taken[k] { is_among(pair_in(pairs, k, n), out, count) }
  }) and every i in 0..min(count, out.size) { was_taken(pairs, taken, out[i]) }
}

spec fn was_taken(pairs: Round, taken: [Taken; lanes], pair: Pair) -> Bool {
  any k in 0..lanes {
    any n in 0..taken[k] { pair == pair_in(pairs, k, n) }
  }
}

proof fn rank_is_a_mark(tallied: Tallied, word: Int, number: Int) {
  require 0 <= number < tallied.count(word)
  claim tallied.has(tallied.at_rank(word, number))

  spec marks = tallied.marks
  spec mark = bits.place(marks, ones(marks, 64 * word) + number, 64 * word + 64)
  bits.ones_in_word(marks, word, 64)
  prove mark >= 64 * word

  marks_are_numbered(marks, marks.size)
}

proof fn round_is_listed(
  tallied: Tallied,
  group: Int,
  done: Int,
  pairs: Round,
  taken: [Taken; lanes],
  earlier: [Pair],
  out: [Pair],
  listed: Int,
  count: Int,
) {
  require 0 <= done, 0 <= listed <= out.size - slack, earlier.size == out.size, 0 <= count <= slack
  require every i in 0..listed { out[i] == earlier[i] }
  require is_round(pairs, taken, lanes, out[listed..listed + slack], count)
  require every k in 0..lanes { taken[k] == (tallied.count(group + k) - done).clamp(0, 4) }
  require every k in 0..lanes {
    every n in 0..4 { pair_in(pairs, k, n) == tallied.at_rank(group + k, done + n) }
  }

  require tallied.are_listed(0, group, 64, earlier, listed), tallied.are_all(earlier, listed)
  require tallied.are_listed(group, group + lanes, done, earlier, listed)
  claim tallied.are_listed(0, group, 64, out, listed + count)
  claim tallied.are_listed(group, group + lanes, done + 4, out, listed + count)

  claim tallied.are_all(out, listed + count) by {
    prove every k in 0..lanes {
      every n in 0..taken[k] { tallied.has(pair_in(pairs, k, n)) }
    } by {
      rank_is_a_mark(tallied, group + k, done + n)
    }
  }
}

proof fn marks_are_listed(tallied: Tallied, out: [Pair], count: Int) {
  require count <= out.size
  require tallied.are_listed(0, tallied.marks.size, 64, out, count), tallied.are_all(out, count)
  claim every mark in 0..64 * tallied.marks.size {
    if bit(tallied.marks, mark) { is_among(tallied.at_mark(mark), out, count) }
  } by {
    marks_are_numbered(tallied.marks, tallied.marks.size)
    prove tallied.at_mark(mark) == tallied.at_rank(mark / 64, rank(tallied.marks, mark))
  }
}

// How many marks the first few words of a group have, counting at most `done` in each.
spec fn Tallied.taken(self, group: Int, count: Int, done: Int) -> Int {
  if count <= 0 {
    0
  } else {
    @taken(group, count - 1, done) + min(@count(group + count - 1), done)
  }
}

spec fn taken_in(taken: [Taken; lanes], count: Int) -> Int {
  if 0 < count <= lanes { taken_in(taken, count - 1) + taken[count - 1] } else { 0 }
}

proof fn group_is_counted(tallied: Tallied, group: Int, count: Int, done: Int) {
  spec all = ones(tallied.marks, 64 * (group + count)) - ones(tallied.marks, 64 * group)

  require 0 <= group, 0 <= count, group + count <= tallied.marks.size, done >= 0
  decreases count

  claim tallied.taken(group, count, done) <= all and tallied.taken(group, count, 0) == 0
  claim if every word in group..group + count { tallied.count(word) <= done } {
    tallied.taken(group, count, done) == all
  }

  if count > 0 {
    group_is_counted(tallied, group, count - 1, done)
    bits.ones_in_word(tallied.marks, group + count - 1, 64)
  }
}

proof fn round_is_counted(
  tallied: Tallied,
  group: Int,
  count: Int,
  done: Int,
  taken: [Taken; lanes],
) {
  require 0 <= count <= lanes,
    every k in 0..lanes { taken[k] == (tallied.count(group + k) - done).clamp(0, 4) }
  decreases count
  claim tallied.taken(group, count, done + 4)
    == tallied.taken(group, count, done) + taken_in(taken, count)

  if count > 0 { round_is_counted(tallied, group, count - 1, done, taken) }
}
