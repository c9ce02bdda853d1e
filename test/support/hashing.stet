// Boils many answers down to one number, so that a script can compare two runs.

pub data Hash { bits: u64 = 1 }

// Each step can be undone, so one wrong number always changes the hash.
pub fn Hash.add(edit self, number: u64) {
  @bits = ((@bits ^ number) *% 0x9e37_79b9_7f4a_7c15).rotate_left(29)
}
