// Turns marked bits into lists of numbers. A mark's *tally* in another word is the number of that
// word's set bits up to and including the mark's place.
//
// A loop over each word's marks would end at a time that the processor can't predict. So eight
// words give up their lowest marks side by side, a few to a round. Every word then writes a whole
// round's worth, and the next word writes over the part that stood for no mark.

// Words come in whole groups of this many.
internal const lanes = 8

// The room that a list needs beyond its items.
internal const slack = 256 * lanes

// Lists each mark's tally in `counted`, plus its word's base, in order. Returns how many there are.
internal simd fn list(marks: [u64], counted: [u64], bases: [u16], edit out: [u32]) -> Int {
  require marks.size % lanes == 0, counted.size == marks.size, bases.size == marks.size

  var rounds = [[u64(0); lanes]; 8], listed: Size = 0
  for group in 0..marks.size - (lanes - 1) by lanes {
    var left = [u64(0); lanes], round_count = 0
    for k in 0..lanes { left[k] = marks[group + k] }
    while has_any(left) {
      var bytes = [u64(0); lanes]
      for step in 0..8 {
        for k in 0..lanes {
          bytes[k] |= tally_of_lowest(left[k], counted[group + k]) << (8 * step)
          left[k] &= left[k] -% 1
        }
      }

      rounds[round_count] = bytes
      round_count += 1
    }

    // Later rounds go first, as what they write in vain may lie where an earlier round belongs.
    edit room = out[listed..listed + slack]
    var at: Size = 0
    for round in reverse 0..round_count {
      at = 0
      for k in 0..lanes {
        bytes = rounds[round][k].le_bytes()
        base = u32(bases[group + k])
        for step in 0..8 { room[8 * round + at + step] = base + u32(bytes[step]) }
        at += marks[group + k].count_ones()
      }
    }

    listed += at
  }

  listed
}

// Two 16-bit numbers, which `first_of` and `second_of` take apart.
internal type Pair = u32

internal inline fn first_of(pair: Pair) -> Int { Int(pair & 0xffff) }
internal inline fn second_of(pair: Pair) -> Int { Int(pair >> 16) }

// Like `list`, with a tally in each of two lists of words. Only the groups are in order.
internal simd fn list_pairs(
  marks: [u64],
  first: [u64],
  first_bases: [u16],
  second: [u64],
  second_bases: [u16],
  edit out: [Pair],
) -> Int {
  require marks.size % lanes == 0, first.size == marks.size, first_bases.size == marks.size
  require second.size == marks.size, second_bases.size == marks.size

  var listed: Size = 0
  for group in 0..marks.size - (lanes - 1) by lanes {
    var left = [u64(0); lanes], bases = [u64(0); lanes]
    for k in 0..lanes {
      left[k] = marks[group + k]
      bases[k] = u64(first_bases[group + k]) | (u64(second_bases[group + k]) << 16)
    }

    while has_any(left) {
      var taken = [u8(0); lanes], pairs = [[u64(0); lanes]; 2]
      for k in 0..lanes { taken[k] = u8(min(left[k].count_ones(), 4)) }
      for step in 0..4 {
        for k in 0..lanes {
          in_first = tally_of_lowest(left[k], first[group + k])
          in_second = tally_of_lowest(left[k], second[group + k])
          pairs[step / 2][k] |= (bases[k] + in_first + (in_second << 16)) <<% (32 * (step % 2))
          left[k] &= left[k] -% 1
        }
      }

      edit room = out[listed..listed + slack]
      var at: Size = 0
      for k in 0..lanes {
        for step in 0..4 {
          room[at + step] = u32.wrap(pairs[step / 2][k] >> (32 * (step % 2)))
        }

        at += taken[k]
      }

      listed += at
    }
  }

  listed
}

inline fn tally_of_lowest(marks: u64, counted: u64) -> u64 {
  u64((counted & (marks ^ (marks -% 1))).count_ones())
}

inline fn has_any(row: [u64; lanes]) -> Bool {
  var any_bits = u64(0)
  for k in 0..lanes { any_bits |= row[k] }
  any_bits != 0
}
