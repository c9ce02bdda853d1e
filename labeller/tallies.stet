// Turns marked bits into lists of numbers. A mark's *tally* in another word is the number of that
// word's set bits up to and including the mark's place.
//
// A loop over each word's marks would end at a time that the processor can't predict. So eight
// words give up their lowest marks side by side, a few to a round. Every word then writes a whole
// round's worth, and the next word writes over the part that stood for no mark.

part proofs/tallies

import ../proofs/bits { bit, dropped, lowest, ones }

// Words give up their marks in groups, with one word in each lane of a vector.
internal const group_words = 8
const lanes = group_words

// Words are used in whole batches.
internal const batch_words = 32
internal const most_words = 128
internal type Word = Int where 0 <= it < most_words  // A word's place in a list of them.
internal type Words = [u64; most_words]
internal type Count = u16 where it <= 64 * most_words
internal type Counts = [Count; most_words]
internal const capacity = 64 * most_words + slack
internal type Numbers = [u16; capacity]

// A lane that holds a 16-bit number.
internal type Number = u64 where it <= 0xffff

// The capacity that a list needs beyond its items.
internal const slack = 64

// Lists a 16-bit number for each mark, in order. `before` says how many marks come before each
// word. `number(word, up_to)` is given the bits up to and including the mark, or all 64 for no
// mark.
internal inline fn list(
  marks: Words,
  before: Counts,
  word_count: Int,
  edit out: Numbers,
  number: fn(Word, u64) -> Number,
) {
  require 0 <= word_count <= most_words, word_count % lanes == 0
  claim if are_counted(marks, before, word_count) {
    every mark in 0..64 * word_count {
      if bit(marks, mark) {
        out[ones(marks, mark)] == number(mark / 64, lowest(mark % 64 + 1))
      }
    }
  }

  proof counted_words_are_spaced(marks, before, word_count)
  var rounds: [Round; 8] = [[[0; lanes]; 2]; 8]
  for group in 0..word_count - (lanes - 1) by lanes {
    invariant group % lanes == 0
    invariant if are_spaced(marks, before, word_count) {
      are_listed(marks, before, group, out, number)
    }

    var left = [u64(0); lanes], round_count = 0
    for k in 0..lanes { left[k] = marks[group + k] }
    while has_any(left) {
      invariant every k in 0..lanes { left[k] == dropped(marks[group + k], 8 * round_count) }
      invariant every k in 0..lanes {
        every n in 0..8 * round_count {
          number_in(rounds[n / 8], k, n % 8) == number(group + k, up_to_mark(marks[group + k], n))
        }
      }

      rounds[round_count] = take_round(edit left, group, number)
      proof dropping_adds_up(marks, group, 8 * round_count)
      round_count += 1
    }

    write_rounds(rounds, round_count, marks, before, group, edit out)
    prove if are_spaced(marks, before, word_count) {
      are_listed(marks, before, group + lanes, out, number)
    }
  }

  proof marks_are_numbered(marks, word_count)
}

// Eight 16-bit numbers for each lane.
type Round = [[u64; lanes]; 2]

// Takes the eight lowest marks from each of a group's words, and returns their numbers.
inline fn take_round(
  edit left: [u64; lanes],
  group: Int,
  number: fn(Word, u64) -> Number,
) -> Round {
  spec start = old left

  proved require 0 <= group <= most_words - lanes
  claim every k in 0..lanes { left[k] == dropped(start[k], 8) }
  claim every k in 0..lanes {
    every n in 0..8 {
      number_in(result, k, n) == number(group + k, up_to_mark(start[k], n))
    }
  }

  var numbers: Round = [[0; lanes]; 2]
  for step in 0..8 {
    invariant is_taken_so_far(start, left, numbers, group, step, 0, number)

    for k in 0..lanes {
      invariant is_taken_so_far(start, left, numbers, group, step, k, number)

      next = number(group + k, up_to_lowest(left[k]))
      prove next == number(group + k, up_to_mark(start[k], step))
      put_number(edit numbers, k, step, next)
      left[k] &= left[k] -% 1
    }
  }

  numbers
}

inline fn put_number(edit numbers: Round, lane: Int, step: Int, number: Number) {
  proved require 0 <= lane < lanes, 0 <= step < 8, number_in(numbers, lane, step) == 0
  claim every k in 0..lanes {
    every n in 0..8 {
      number_in(numbers, k, n)
        == if k == lane and n == step { number } else { number_in(old numbers, k, n) }
    }
  }

  proof quarter_is_filled(numbers[step / 4][lane], step % 4, number)
  numbers[step / 4][lane] |= number <<% (16 * (step % 4))
}

// Later rounds go first, as what they write in vain may lie where an earlier round belongs.
inline fn write_rounds(
  rounds: [Round; 8],
  round_count: Int,
  marks: Words,
  before: Counts,
  group: Int,
  edit out: Numbers,
) {
  proved require 0 <= round_count <= 8, 0 <= group <= most_words - lanes
  spec is_spaced = are_spaced(marks, before, group + lanes)

  claim if is_spaced {
    is_written_so_far(rounds, round_count, marks, before, group, 0, 0, out)
  }

  claim if is_spaced {
    every at in 0..before[group] { out[at] == (old out)[at] }
  }

  for round in reverse 0..round_count {
    invariant if is_spaced {
      is_written_so_far(rounds, round_count, marks, before, group, round, 0, out)
        and every at in 0..before[group] { out[at] == (old out)[at] }
    }

    numbers = copy rounds[round]
    for k in 0..lanes {
      invariant if is_spaced {
        is_written_so_far(rounds, round_count, marks, before, group, round + 1, k, out)
          and every at in 0..before[group] { out[at] == (old out)[at] }
      }

      write_lane(numbers, k, 8 * round + before[group + k], edit out)
    }
  }
}

inline fn write_lane(numbers: Round, k: Int, at: Int, edit out: Numbers) {
  claim every i, written in out {
    written == if at <= i < at + 8 { number_in(numbers, k, i - at) } else { (old out)[i] }
  }

  for step in 0..8 {
    out[at + step] = u16.wrap(numbers[step / 4][k] >> (16 * (step % 4)))
  }
}

// Says how many bits are set before each word, and returns how many are in all.
internal inline fn count_before(words: Words, word_count: Int, edit before: Counts) -> Int {
  require 0 <= word_count <= most_words, word_count % batch_words == 0
  claim are_counted(words, before, word_count) and result == ones(words, 64 * word_count)
  claim never panics

  var total = u16(0)
  for first in 0..word_count by 32 {
    invariant are_counted(words, before, first) and total == ones(words, 64 * first)

    var own = [u16(0); 32]
    for k in 0..32 {
      invariant every j in 0..k { own[j] == ones_between(words, first + j, first + j + 1) }

      proof bits.ones_in_word(words, first + k, 64)
      own[k] = u16(words[first + k].count_ones())
    }

    var sums = copy own
    for step in 0..5 {
      invariant every j in 0..32 {
        sums[j] == ones_between(words, first + max(j + 1 - (1 << step), 0), first + j + 1)
      }

      earlier = copy sums
      for k in 0..32 {
        sums[k] += if k >= 1 << step { earlier[(k - (1 << step)) & 31] } else { 0 }
      }
    }

    for k in 0..32 { before[first + k] = total + sums[k] - own[k] }

    total += sums[31]
  }

  total
}

// Each of the first words has the number of bits that are set before it.
internal spec fn are_counted(words: [u64], before: [Count], word_count: Int) -> Bool {
  word_count <= before.size
    and every word in 0..word_count { before[word] == ones(words, 64 * word) }
}

spec fn ones_between(words: [u64], first_word: Int, end_word: Int) -> Int {
  ones(words, 64 * end_word) - ones(words, 64 * first_word)
}

// Two 16-bit numbers, which `first_of` and `second_of` take apart.
internal type Pair = u32

internal inline fn first_of(pair: Pair) -> Int { Int(pair & 0xffff) }
internal inline fn second_of(pair: Pair) -> Int { Int(pair >> 16) }

// How many marks a word gives up in one round of `list_pairs`.
type Taken = u8 where it <= 4

// Like `list`, with a tally in each of two lists of words. Only the groups are in order.
internal simd fn list_pairs(
  marks: [u64],
  first: [u64],
  first_bases: [Count],
  second: [u64],
  second_bases: [Count],
  edit out: [Pair],
) -> Int {
  require marks.size % lanes == 0, first.size == marks.size, first_bases.size == marks.size
  require second.size == marks.size, second_bases.size == marks.size
  spec tallied = Tallied { marks, first, first_bases, second, second_bases }

  proved require ones(marks, 64 * marks.size) + slack <= out.size
  claim terminates
  claim never panics

  // Every mark is listed, and nothing else is.
  claim 0 <= result <= min(out.size, ones(marks, 64 * marks.size))
  claim every mark in 0..64 * marks.size {
    if bit(marks, mark) { is_among(tallied.at_mark(mark), out, result) }
  }

  claim every i in 0..result { tallied.has(out[i]) }

  var listed: Size = 0
  for group in 0..marks.size - (lanes - 1) by lanes {
    invariant group % lanes == 0 and listed <= out.size and listed == ones(marks, 64 * group)
    invariant tallied.are_listed(0, group, 64, out, listed) and tallied.are_all(out, listed)

    var left = [u64(0); lanes], bases = [u64(0); lanes]
    for k in 0..lanes {
      invariant every j in 0..k {
        left[j] == marks[group + j] and bases[j] == tallied.bases(group + j)
      }

      left[k] = marks[group + k]
      bases[k] = u64(first_bases[group + k]) | (u64(second_bases[group + k]) << 16)
    }

    spec var done = 0
    while has_any(left) {
      invariant 0 <= done and listed <= out.size
      invariant listed == ones(marks, 64 * group) + tallied.taken(group, lanes, done)
      invariant every k in 0..lanes { left[k] == dropped(marks[group + k], done) }
      invariant tallied.are_listed(0, group, 64, out, listed) and tallied.are_all(out, listed)
      invariant tallied.are_listed(group, group + lanes, done, out, listed)
      decreases 64 - done

      var taken: [Taken; lanes] = [0; lanes], pairs: Round = [[0; lanes]; 2]
      for k in 0..lanes { taken[k] = u8(min(left[k].count_ones(), 4)) }
      prove every k in 0..lanes {
        taken[k] == (marks[group + k].count_ones() - done).clamp(0, 4)
      }

      for step in 0..4 {
        for k in 0..lanes {
          invariant tallied.is_taken_so_far(group, done, left, pairs, step, k)

          in_first = tally(first[group + k], up_to_lowest(left[k]))
          in_second = tally(second[group + k], up_to_lowest(left[k]))
          pair = bases[k] + in_first + (in_second << 16)
          prove up_to_lowest(left[k]) == up_to_mark(marks[group + k], done + step)
          prove pair == tallied.pair(group + k, up_to_lowest(left[k]))
          prove pair == tallied.at_rank(group + k, done + step)
          put_pair(edit pairs, k, step, pair)
          left[k] &= left[k] -% 1
        }
      }

      spec earlier = out
      proof group_is_counted(tallied, group, lanes, done)
      proof bits.ones_grow(marks, 64 * (group + lanes), 64 * marks.size)
      proof round_is_counted(tallied, group, lanes, done, taken)
      count = write_pairs(pairs, taken, edit out[listed..listed + slack])
      proof round_is_listed(tallied, group, done, pairs, taken, earlier, out, listed, count)
      listed += count
      spec done += 4
    }

    prove every word in group..group + lanes { tallied.count(word) <= done }

    proof group_is_counted(tallied, group, lanes, done)
  }

  proof marks_are_listed(tallied, out, listed)
  listed
}

inline fn put_pair(edit pairs: Round, lane: Int, step: Int, pair: u64) {
  proved require 0 <= lane < lanes, 0 <= step < 4, pair_in(pairs, lane, step) == 0, pair < 1 << 32
  claim every k in 0..lanes {
    every n in 0..4 {
      pair_in(pairs, k, n) == if k == lane and n == step { pair } else { pair_in(old pairs, k, n) }
    }
  }

  proof half_is_filled(pairs[step / 2][lane], step % 2, pair)
  pairs[step / 2][lane] |= pair <<% (32 * (step % 2))
}

// Writes the pairs that were taken, and returns how many there are.
inline fn write_pairs(pairs: Round, taken: [Taken; lanes], edit out: [Pair]) -> Size {
  proved require out.size >= slack
  claim result <= 4 * lanes and is_round(pairs, taken, lanes, out, result)
  claim result == taken_in(taken, lanes)
  claim never panics

  var at: Size = 0
  for k in 0..lanes {
    spec earlier = out
    for step in 0..4 {
      invariant every i in 0..at + step {
        i < out.size and out[i] == if i < at { earlier[i] } else { pair_in(pairs, k, i - at) }
      }

      out[at + step] = u32.wrap(pairs[step / 2][k] >> (32 * (step % 2)))
    }

    at += taken[k]
  }

  at
}

// The lists of words that `list_pairs` is given.
internal spec data Tallied {
  marks: List<u64>,
  first: List<u64>,
  first_bases: List<Count>,
  second: List<u64>,
  second_bases: List<Count>,
}
  where first.size == marks.size
    and first_bases.size == marks.size
    and second.size == marks.size
    and second_bases.size == marks.size

internal spec fn Tallied.at_mark(self, mark: Int) -> Int {
  require 0 <= mark < 64 * @marks.size

  @pair(mark / 64, lowest(mark % 64 + 1))
}

internal spec fn Tallied.has(self, pair: Int) -> Bool {
  opaque
  any mark in 0..64 * @marks.size { bit(@marks, mark) and pair == @at_mark(mark) }
}

internal spec fn Tallied.pair(self, word: Int, up_to: u64) -> Int {
  require 0 <= word < @marks.size

  @first_bases[word]
    + tally(@first[word], up_to)
    + 65_536 * (@second_bases[word] + tally(@second[word], up_to))
}

internal spec fn is_among(pair: Int, out: [Pair], count: Int) -> Bool {
  any i in 0..min(count, out.size) { out[i] == pair }
}

internal inline fn tally(counted: u64, up_to: u64) -> u64 { u64((counted & up_to).count_ones()) }

inline fn up_to_lowest(marks: u64) -> u64 { marks ^ (marks -% 1) }

inline fn has_any(vector: [u64; lanes]) -> Bool {
  claim result == any k in 0..lanes { vector[k] != 0 }

  var any_bits = u64(0)
  for k in 0..lanes { any_bits |= vector[k] }
  any_bits != 0
}
