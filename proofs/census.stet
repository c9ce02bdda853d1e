part of census

proof fn one_more_entry(entries: [Entry], at: Int) {
  require 0 <= at < entries.size
  claim only_large(entries[..at + 1])
    == only_large(entries[..at]) + if entries[at].size >= large_mark { [entries[at]] } else { [] }

  prove entries[..at + 1] == entries[..at] + [entries[at]]
}

proof fn small_are_skipped(entries: [Entry], from: Int, to: Int) {
  require 0 <= from <= to <= entries.size, every i in from..to { entries[i].size < large_mark }
  decreases to
  claim only_large(entries[..to]) == only_large(entries[..from])

  if from < to {
    small_are_skipped(entries, from, to - 1)
    one_more_entry(entries, to - 1)
  }
}

proof fn large_are_in_order(entries: [Entry]) {
  claim if are_in_order(entries) { are_in_order(only_large(entries)) }

  if entries.size > 0 {
    large_are_in_order(entries[..entries.size - 1])
    one_more_entry(entries, entries.size - 1)
  }
}

proof fn next_entry(entries: [Entry], at: Int, first_voxel: u32) {
  require 0 <= at < entries.size

  spec entry = entries[at]
  spec large_count = only_large(entries[..at]).size

  claim named(entries[at..], first_voxel)
    == [Named { name: first_voxel + entry.offset, size: entry.size }]
      + named(entries[at + 1..], first_voxel)
  claim only_large(entries[..at + 1]).size == large_count + Int(entry.size >= large_mark)
  claim if entry.size >= large_mark { only_large(entries).get(large_count) == entry }

  one_more_entry(entries, at)
  prove entries == entries[..at + 1] + entries[at + 1..]
  prove only_large(entries) == only_large(entries[..at + 1]) + only_large(entries[at + 1..])
}
