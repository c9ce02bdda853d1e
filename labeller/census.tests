fn entries(districts: [District]) -> List<(Int, Int)> {
  var all = Entries(districts), found = List<(Int, Int)>()
  while all.next() is some(entry) { found.push(entry) }
  found
}

test "a district keeps sizes of every width" {
  district = District.of([0, 1, 7, 300, 65_535], [254, 255, 1, 256, 4_294_967_295])
  expect entries([district]) == [(0, 254), (1, 255), (7, 1), (300, 256), (65_535, 4_294_967_295)]
}

test "a district that's made in two parts finds every region" (sizes: List<u16>, cut: u8) {
  offsets = List.filled_by(sizes.size, entry => u32(3 * entry + 1))
  wide_sizes = sizes.map(size => u32(size))
  middle = min(Int(cut), sizes.size)
  var district = District()
  district.append(District.of(offsets[..middle], wide_sizes[..middle]))
  district.append(District.of(offsets[middle..], wide_sizes[middle..]))
  expect entries([district]) == List.filled_by(sizes.size, i => (Int(offsets[i]), Int(sizes[i])))
  for entry, offset in offsets { expect district.size_at(offset) == sizes[entry] }
}

test "names go on from one district to the next, past any that are empty" {
  districts = [
    District(),
    District.of([2, 9], [300, 1]),
    District(),
    District.of([0], [400]),
    District(),
  ]
  expect entries(districts) == [(65_538, 300), (65_545, 1), (196_608, 400)]
}
