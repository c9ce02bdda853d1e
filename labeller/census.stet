// The names and sizes of regions, in order of name, at about three bytes for each.

part proofs/census

// Regions are kept by the district that their name is in, so a name takes only 16 bits.
pub const district_size = 1 << 16

// Stands for any size that doesn't fit in a byte. Those are kept in `large`.
const large_mark: u8 = 255

// A region's name, less the number of its district's first voxel, and its size.
pub data Entry { offset: u16, size: u32 }

pub type District {
  offsets: List<u16> = [],
  sizes: List<u8> = [],
  large: List<Entry> = [],
  pub readonly entries: ProofOnly<List<Entry>> = proof_only([]),
}
  claim @offsets.size == @entries.size and @sizes.size == @entries.size
  claim every i, entry in @entries {
    @offsets[i] == entry.offset and @sizes[i] == min(entry.size, large_mark)
  }
  claim @large == only_large(@entries)

spec fn only_large(entries: [Entry]) -> [Entry] {
  entries.filter(entry => entry.size >= large_mark)
}

// The entries are the first `count` of these offsets and sizes.
internal spec fn are_entries(entries: [Entry], offsets: [u32], sizes: [u32], count: Int) -> Bool {
  entries.size == count
    and count <= min(offsets.size, sizes.size)
    and every i, entry in entries { entry.offset == offsets[i] and entry.size == sizes[i] }
}

pub spec fn are_in_order(entries: [Entry]) -> Bool {
  every later in 0..entries.size {
    every i in 0..later { entries[i].offset < entries[later].offset }
  }
}

pub fn District.new() -> District {
  claim result.entries.size == 0

  District {}
}

// Takes each region's name, less the number of the district's first voxel, and its size.
internal simd fn District.of(offsets: [u32], sizes: [u32]) -> District {
  require offsets.size == sizes.size
  proved require every offset in offsets { offset < district_size }
  claim never panics
  claim are_entries(result.entries, offsets, sizes, offsets.size)

  spec entries =
    range_list(0, offsets.size).map(i => Entry { offset: u16.wrap(offsets[i]), size: sizes[i] })
  small = sizes.map(size => u8(min(size, large_mark)))
  var large = List<Entry>(), from = 0
  while small[from..].find(large_mark) is some(skipped) {
    invariant 0 <= from <= entries.size and large == only_large(entries[..from])

    proof small_are_skipped(entries, from, from + skipped)
    large.push(Entry { offset: u16(offsets[from + skipped]), size: sizes[from + skipped] })
    from += skipped + 1
  }

  proof small_are_skipped(entries, from, entries.size)
  District {
    offsets: offsets.map(offset => u16(offset)),
    sizes: small,
    large,
    entries: proof_only(entries),
  }
}

// Adds regions whose names all come later, as for a district that a seam runs through.
pub fn District.append(edit self, take later: District) {
  claim @entries == old @entries + later.entries

  if @offsets.is_empty() {
    self = later
    return
  }

  @large.extend(later.large)
  @offsets.extend(later.offsets)
  @sizes.extend(later.sizes)
  @entries = proof_only(@entries + later.entries)
}

// Returns the size of the region that has this offset. There has to be one.
pub fn District.size_at(self, offset: Int) -> Int {
  proved require are_in_order(@entries), any entry in @entries { entry.offset == offset }
  claim every entry in @entries {
    if entry.offset == offset { result == entry.size }
  }

  claim never panics

  // Most voxels are in large regions, and there are few of those to search.
  at = @large.partition_point(large => large.offset < offset)
  if @large.get(at) is some(large) and large.offset == offset { return large.size }

  @sizes[@offsets.partition_point(other => other < offset)]
}

// A region's whole name, and its size.
pub data Named { name: Int, size: Int }

pub spec fn named(entries: [Entry], first_voxel: u32) -> [Named] {
  entries.map(entry => Named { name: first_voxel + entry.offset, size: entry.size })
}

// The regions of one district and all those after it.
pub spec fn named_from(districts: [District], number: Int) -> [Named] {
  decreases districts.size - number

  if not (0 <= number < min(districts.size, most_districts)) { return [] }

  named(districts[number].entries, u32(number * district_size)) + named_from(districts, number + 1)
}

const most_districts = (1 << 32) / district_size

// Goes through the regions of all the districts. The slices are those of the current one.
pub type Entries {
  districts: [District],
  next_district: Size,
  first_voxel: u32 = 0,
  offsets: [u16],
  sizes: [u8],
  large: [Entry],
  entry: Size = 0,
  large_entry: Size = 0,
}
  claim @is_in_step()

spec fn Entries.is_in_step(self) -> Bool {
  if not (0 < @next_district <= @districts.size <= most_districts) { return false }

  current = @districts[@next_district - 1]
  @offsets == current.offsets
    and @sizes == current.sizes
    and @large == current.large
    and @entry <= current.entries.size
    and @large_entry == only_large(current.entries[..@entry]).size
}

pub spec fn Entries.remaining(self) -> [Named] {
  named(@districts[@next_district - 1].entries[@entry..], @first_voxel)
    + named_from(@districts, @next_district)
}

pub inline fn Entries.new(districts: [District]) -> Entries {
  require 0 < districts.size <= most_districts
  claim result.remaining() == named_from(districts, 0)

  first = districts[0]
  Entries {
    districts,
    next_district: 1,
    offsets: first.offsets,
    sizes: first.sizes,
    large: first.large,
  }
}

// Returns a region's name and size.
pub inline fn Entries.next(edit self) -> (Int, Int)? {
  claim if result is some((name, size)) {
    (old self).remaining() == [Named { name, size }] + @remaining()
  } else {
    (old self).remaining().size == 0 and @remaining().size == 0
  }

  while @entry >= @offsets.size {
    invariant @is_in_step() and @remaining() == (old self).remaining()

    if @next_district >= @districts.size { return none }

    district = @districts[@next_district]
    (@offsets, @sizes, @large) = (district.offsets[..], district.sizes[..], district.large[..])
    (@first_voxel, @entry, @large_entry) = (u32(@next_district * district_size), 0, 0)
    @next_district += 1
  }

  proof next_entry(@districts[@next_district - 1].entries, @entry, @first_voxel)
  (name, small) = (Int(@first_voxel) + @offsets[@entry], @sizes[@entry])
  @entry += 1
  if small != large_mark { return (name, Int(small)) }

  @large_entry += 1
  (name, Int(@large[@large_entry - 1].size))
}
