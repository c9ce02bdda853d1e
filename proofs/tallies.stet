part of tallies

// The bits up to and including the mark that has `count` others before it.
spec fn up_to_mark(marks: u64, count: Int) -> u64 {
  opaque
  up_to_lowest(dropped(marks, count))
}

spec fn quarter(word: u64, number: Int) -> u16 {
  opaque
  if 0 <= number < 4 { u16.wrap(word >> (16 * number)) } else { 0 }
}

spec fn number_in(round: Round, lane: Int, step: Int) -> u16 {
  opaque
  if 0 <= lane < lanes and 0 <= step < 8 { quarter(round[step / 4][lane], step % 4) } else { 0 }
}

// Each word's marks have room before the next word's.
spec fn are_spaced(marks: Words, before: Counts, word_count: Int) -> Bool {
  word_count <= most_words and every later in 0..word_count {
    every word in 0..later { before[word] + marks[word].count_ones() <= before[later] }
  }
}

spec fn are_listed(
  marks: Words,
  before: Counts,
  word_count: Int,
  out: Numbers,
  number: fn(Int, u64) -> Number,
) -> Bool {
  word_count <= most_words and every word in 0..word_count {
    every n in 0..marks[word].count_ones() {
      out[before[word] + n] == number(word, up_to_mark(marks[word], n))
    }
  }
}

// Every lane has taken `steps` marks, and the first few lanes one more.
spec fn is_taken_so_far(
  start: [u64; lanes],
  left: [u64; lanes],
  numbers: Round,
  group: Int,
  steps: Int,
  ahead: Int,
  number: fn(Int, u64) -> Number,
) -> Bool {
  (every k in 0..lanes { left[k] == dropped(start[k], steps + Int(k < ahead)) })
    and every k in 0..lanes {
      every n in 0..8 {
        number_in(numbers, k, n)
          == if n < steps + Int(k < ahead) { number(group + k, up_to_mark(start[k], n)) } else { 0 }
      }
    }
}

// Every lane has written the rounds from `round` on, and the first few lanes the one before that.
spec fn is_written_so_far(
  rounds: [Round; 8],
  round_count: Int,
  marks: Words,
  before: Counts,
  group: Int,
  round: Int,
  ahead: Int,
  out: Numbers,
) -> Bool {
  require 0 <= group <= most_words - lanes

  every word in group..group + lanes {
    every n in 0..marks[word].count_ones() {
      if round - Int(word - group < ahead) <= n / 8 < round_count {
        out[before[word] + n] == number_in(rounds[n / 8], word - group, n % 8)
      }
    }
  }
}

proof fn quarter_is_filled(word: u64, number: Int, value: Number) {
  require 0 <= number < 4, quarter(word, number) == 0
  claim every other in 0..4 {
    quarter(word | (value <<% (16 * number)), other)
      == if other == number { value } else { quarter(word, other) }
  }
}

proof fn dropping_adds_up(marks: [u64], group: Int, count: Int) {
  require 0 <= group <= marks.size - lanes, count >= 0
  claim every k in 0..lanes {
    every more in 0..=8 {
      dropped(dropped(marks[group + k], count), more) == dropped(marks[group + k], count + more)
        and up_to_mark(dropped(marks[group + k], count), more)
          == up_to_mark(marks[group + k], count + more)
    }
  } by {
    prove every n in 0..=8 {
      dropped(dropped(marks[group + k], count), n) == dropped(marks[group + k], count + n)
    }
  }
}

proof fn counted_words_are_spaced(marks: Words, before: Counts, word_count: Int) {
  claim if are_counted(marks, before, word_count) { are_spaced(marks, before, word_count) } by {
    prove every later in 0..word_count {
      every word in 0..later { before[word] + marks[word].count_ones() <= before[later] }
    } by {
      bits.ones_in_word(marks, word, 64)
      bits.ones_grow(marks, 64 * word + 64, 64 * later)
    }
  }
}

// A mark can be found by how many others come before it in its word.
spec fn rank(marks: [u64], mark: Int) -> Int { ones(marks, mark) - ones(marks, 64 * (mark / 64)) }

proof fn marks_are_numbered(marks: [u64], word_count: Int) {
  require word_count <= marks.size
  claim every mark in 0..64 * word_count {
    if bit(marks, mark) {
      0 <= rank(marks, mark) < marks[mark / 64].count_ones()
        and up_to_mark(marks[mark / 64], rank(marks, mark)) == lowest(mark % 64 + 1)
    }
  } by {
    bits.ones_in_word(marks, mark / 64, mark % 64)
    lowest_is_next(marks[mark / 64], mark % 64)
  }
}

proof fn lowest_is_next(marks: u64, k: Int) {
  require has_bit(marks, k)

  spec below = (marks & lowest(k)).count_ones()

  claim below < marks.count_ones() and up_to_mark(marks, below) == lowest(k + 1)

  bits.dropping_reaches(marks, k)
  prove up_to_lowest(marks & ~lowest(k)) == lowest(k + 1) by bits
  prove (marks & ~lowest(k)).count_ones() > 0 by bits
}
