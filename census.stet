// The names and sizes of regions, in order of name, at about three bytes for each.

// Regions are kept by the district that their name is in, so a name takes only 16 bits.
internal const district_size = 1 << 16

// Stands for any size that doesn't fit in a byte. Those are kept in `large`.
const large_mark: u8 = 255

type Large { entry: u16, size: u32 }

internal type District { offsets: List<u16> = [], sizes: List<u8> = [], large: List<Large> = [] }

internal fn District.new() -> District { District {} }

// Takes each region's name, less the number of the district's first voxel, and its size.
internal simd fn District.of(offsets: [u32], sizes: [u32]) -> District {
  require offsets.size == sizes.size

  small = sizes.map(size => u8(min(size, large_mark)))
  var large = List<Large>(), from = 0
  while small[from..].find(large_mark) is some(skipped) {
    large.push(Large { entry: u16(from + skipped), size: sizes[from + skipped] })
    from += skipped + 1
  }

  District { offsets: offsets.map(offset => u16(offset)), sizes: small, large }
}

// Adds regions whose names all come later, as for a district that a seam runs through.
internal fn District.append(edit self, take later: District) {
  if @offsets.is_empty() {
    self = later
    return
  }

  for large in later.large {
    @large.push(Large { entry: u16(@offsets.size + large.entry), size: large.size })
  }

  @offsets.extend(later.offsets)
  @sizes.extend(later.sizes)
}

internal inline fn District.count(self) -> Int { @offsets.size }

internal inline fn District.offset(self, entry: Int) -> Int { @offsets[entry] }

internal inline fn District.size(self, entry: Int) -> Int {
  if @sizes[entry] == large_mark { @large_size(entry) } else { @sizes[entry] }
}

fn District.large_size(self, entry: Int) -> Int {
  @large[@large.partition_point(large => large.entry < entry)].size
}

// Returns the entry of the region that has this offset. There has to be one.
internal fn District.entry_of(self, offset: Int) -> Int {
  @offsets.partition_point(other => other < offset)
}
