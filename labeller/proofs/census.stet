part of census

proof fn small_are_skipped(entries: [Entry], from: Int, to: Int) {
  require 0 <= from <= to <= entries.size, every i in from..to { entries[i].size < large_mark }
  decreases to
  claim only_large(entries[..to]) == only_large(entries[..from])

  if from < to { small_are_skipped(entries, from, to - 1) }
}

proof fn next_entry(entries: [Entry], at: Int, first_voxel: u32) {
  require 0 <= at < entries.size

  spec entry = entries[at]
  spec large_count = only_large(entries[..at]).size

  claim named(entries[at..], first_voxel)
    == [Named { name: first_voxel + entry.offset, size: entry.size }]
      + named(entries[at + 1..], first_voxel)
  claim only_large(entries[..at + 1]).size == large_count + Int(entry.size >= large_mark)
  claim if entry.size >= large_mark { only_large(entries).get(large_count) == entry }
}
