// The names and sizes of regions, in order of name, at about three bytes for each.

// Regions are kept by the district that their name is in, so a name takes only 16 bits.
internal const district_size = 1 << 16

// Stands for any size that doesn't fit in a byte. Those are kept in `large`.
const large_mark: u8 = 255

type Large { offset: u16, size: u32 }

internal type District { offsets: List<u16> = [], sizes: List<u8> = [], large: List<Large> = [] }

internal fn District.new() -> District { District {} }

// Takes each region's name, less the number of the district's first voxel, and its size.
internal simd fn District.of(offsets: [u32], sizes: [u32]) -> District {
  require offsets.size == sizes.size

  small = sizes.map(size => u8(min(size, large_mark)))
  var large = List<Large>(), from = 0
  while small[from..].find(large_mark) is some(skipped) {
    large.push(Large { offset: u16(offsets[from + skipped]), size: sizes[from + skipped] })
    from += skipped + 1
  }

  District { offsets: offsets.map(offset => u16(offset)), sizes: small, large }
}

// Adds regions whose names all come later, as for a district that a seam runs through.
internal fn District.append(edit self, take later: District) {
  if @offsets.is_empty() {
    self = later
    return
  }

  @large.extend(later.large)
  @offsets.extend(later.offsets)
  @sizes.extend(later.sizes)
}

// Returns the size of the region that has this offset. There has to be one.
internal fn District.size_at(self, offset: Int) -> Int {
  // Most voxels are in large regions, and there are few of those to search.
  at = @large.partition_point(large => large.offset < offset)
  if @large.get(at) is some(large) and large.offset == offset { return large.size }

  @sizes[@offsets.partition_point(other => other < offset)]
}

// Goes through the regions of all the districts. The slices are those of the current one.
internal type Entries {
  districts: [District],
  next_district: Size,
  first_voxel: u32 = 0,
  offsets: [u16],
  sizes: [u8],
  large: [Large],
  entry: Size = 0,
  large_entry: Size = 0,
}

internal inline fn Entries.new(districts: [District]) -> Entries {
  first = districts[0]
  Entries {
    districts,
    next_district: 1,
    offsets: first.offsets,
    sizes: first.sizes,
    large: first.large,
  }
}

// Returns a region's name and size.
internal inline fn Entries.next(edit self) -> (Int, Int)? {
  while @entry >= @offsets.size {
    if @next_district >= @districts.size { return none }

    district = @districts[@next_district]
    (@offsets, @sizes, @large) = (district.offsets[..], district.sizes[..], district.large[..])
    (@first_voxel, @entry, @large_entry) = (u32(@next_district * district_size), 0, 0)
    @next_district += 1
  }

  (name, small) = (Int(@first_voxel) + @offsets[@entry], @sizes[@entry])
  @entry += 1
  if small != large_mark { return (name, Int(small)) }

  @large_entry += 1
  (name, Int(@large[@large_entry - 1].size))
}
