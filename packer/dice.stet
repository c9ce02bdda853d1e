// Draws the numbers of one `random.Rng` from anywhere in its sequence, and from eight places at
// once.
//
// The generator is xoshiro256**, which `random` promises not to change. Its step is linear over
// single bits, so the state that's n steps ahead is a sum of some of the next 256 states. Which
// ones is given by x^n modulo the step's characteristic polynomial.

import random

type Bits = [u64; 4]

// The characteristic polynomial, lowest term first, without its x^256.
const polynomial: Bits = [
  0x9d11_6f2b_b0f0_f001,
  0x0280_002b_cefd_1a5e,
  0x04b4_edcf_2625_9f85,
  0x0003_c03c_3f3e_cb19,
]

// Jump k is for 2^k steps.
const jumps = make_jumps()

fn make_jumps() -> List<Bits> {
  var made: List<Bits> = [[2, 0, 0, 0]]
  for k in 0..62 { made.push(squared(made[k])) }
  made
}

fn squared(terms: Bits) -> Bits {
  var sum: Bits = [0; 4]
  for power in reverse 0..256 {
    overflows = (sum[3] >> 63) == 1
    for i in reverse 0..4 {
      sum[i] = (sum[i] <<% 1) | (if i > 0 { sum[i - 1] >> 63 } else { 0 })
    }

    for i in 0..4 {
      if overflows { sum[i] ^= polynomial[i] }
      if has_term(terms, power) { sum[i] ^= terms[i] }
    }
  }

  sum
}

inline fn has_term(terms: Bits, power: Int) -> Bool {
  ((terms[power >> 6] >> (power & 63)) & 1) == 1
}

inline fn step(a: u64, b: u64, c: u64, d: u64) -> (u64, u64, u64, u64) {
  (a ^ d ^ b, b ^ c ^ a, c ^ a ^ (b <<% 17), (d ^ b).rotate_left(45))
}

internal const lanes = 8
type Vector = [u64; lanes]

// Eight generators, one in each lane.
internal type Dice { a: Vector, b: Vector, c: Vector, d: Vector }

// Lane k draws what `rng` would after `skipped + k * gap` draws.
internal simd fn Dice.new(rng: random.Rng, skipped: Size, gap: Size) -> Dice {
  (a, b, c, d) = rng.stand_in()
  var dice = Dice { a: [a; lanes], b: [b; lanes], c: [c; lanes], d: [d; lanes] }
  var skips = [0; lanes]
  for k in 0..lanes { skips[k] = skipped + k * gap }
  for power, jump in jumps {
    var chosen: Vector = [0; lanes]
    for k in 0..lanes {
      chosen[k] = if ((skips[k] >> power) & 1) == 1 { u64.max_value() } else { 0 }
    }

    if chosen != [0; lanes] { dice.jump(jump, chosen) }
  }

  dice
}

// Moves the lanes whose bits are all set in `chosen`.
inline fn Dice.jump(edit self, terms: Bits, chosen: Vector) {
  var at = copy self
  for k in 0..lanes {
    (@a[k], @b[k], @c[k], @d[k]) =
      (@a[k] & ~chosen[k], @b[k] & ~chosen[k], @c[k] & ~chosen[k], @d[k] & ~chosen[k])
  }

  for power in 0..256 {
    wanted = if has_term(terms, power) { u64.max_value() } else { 0 }
    for k in 0..lanes {
      mask = chosen[k] & wanted
      @a[k] ^= at.a[k] & mask
      @b[k] ^= at.b[k] & mask
      @c[k] ^= at.c[k] & mask
      @d[k] ^= at.d[k] & mask
      (at.a[k], at.b[k], at.c[k], at.d[k]) = step(at.a[k], at.b[k], at.c[k], at.d[k])
    }
  }
}

// Like `Rng.float`, in each lane.
internal inline fn Dice.floats(edit self) -> [F64; lanes] {
  var drawn = [0.0; lanes]
  for k in 0..lanes {
    drawn[k] = F64(Int(((@b[k] *% 5).rotate_left(7) *% 9) >> 11)) * (1.0 / F64(1 << 53))
    (@a[k], @b[k], @c[k], @d[k]) = step(@a[k], @b[k], @c[k], @d[k])
  }

  drawn
}

// Returns a generator that goes on from the first lane.
internal fn Dice.first(self) -> random.Rng {
  random.Rng.from_stand_in((@a[0], @b[0], @c[0], @d[0]))
    else panic("a jump never makes a zero state")
}
