// Names and reports the regions whose roots are in a slab, once the seams have been joined.

import masks
import ./census { District, district_size }
import ./numbering { Numbering, Window, window_size, window_words }
import ./rows { lanes }
import ./tallies { Counts, Numbers, Words, batch_words, count_before, tally }

// Replaces each root's size by its name, and returns the slab's part of each district that it's in.
// The cells are for the runs of the voxels `first..end`.
internal fn name(numbering: Numbering, edit cells: [u32], first: Int, end: Int) -> List<District> {
  base = u32(numbering.runs_before(first))
  var window = Window(), districts = List<District>()
  var places: Numbers = [0; tallies.room], roots: Numbers = [0; tallies.room]
  var voxels = List.filled(min(cells.size, window_size), u32(0))
  var offsets = List.filled(min(cells.size, district_size) + lanes, u32(0)), sizes = copy offsets
  for district in first.round_down(district_size)..end by district_size {
    var found = 0
    stop = min(district + district_size, end)
    for at in max(district, first)..stop by window_size {
      window.read(numbering, at, min(stop - at, window_size))
      (from, count) = (Int(window.first_run - base), window.run_count)
      edit own = cells[from..from + count]
      root_count = list_roots(own, window.first_run, edit roots)
      if root_count == 0 { continue }

      list_places(window.starts, window.before, window.word_count, edit places)
      for i in 0..count { voxels[i] = u32(at) + u32(places[i]) }

      // The last root is repeated to fill its row.
      last = roots[root_count - 1]
      roots[root_count..root_count + lanes].fill(last)
      listed = roots[..root_count.round_up(lanes)]
      report(
        own,
        window.first_run,
        listed,
        voxels,
        u32(district),
        edit offsets[found..],
        edit sizes[found..],
      )
      rename(edit own, window.first_run, voxels[..count])
      found += root_count
    }

    districts.push(District.of(offsets[..found], sizes[..found]))
  }

  districts
}

// Lists the places of the cells that are roots, and returns how many there are.
simd fn list_roots(own: [u32], first_run: u32, edit roots: Numbers) -> Int {
  require first_run + own.size <= u32.max_value(), own.size <= window_size

  var is_root: Words = [0; window_words], before: Counts = [0; window_words]
  whole = own.size / 64
  for word in 0..whole {
    cells = own[64 * word..64 * word + 64]
    first = u32(first_run + 64 * word)
    is_root[word] = masks.bitmask_x64(k => cells[k] >= first + u32(k))
  }

  for i in 64 * whole..own.size {
    is_root[whole] |= u64(Int(own[i] >= first_run + i)) << (i & 63)
  }

  word_count = own.size.ceil_div(64).round_up(batch_words)
  count = count_before(is_root, word_count, edit before)
  list_places(is_root, before, word_count, edit roots)
  count
}

// Lists where each set bit is.
simd fn list_places(marks: Words, before: Counts, word_count: Int, edit out: Numbers) {
  tallies.list(
    marks,
    before,
    word_count,
    edit out,
    (word, up_to) => u64(64 * word) + tally(~u64(1), up_to),
  )
}

// Writes each root's offset in its district and its size. `voxels` has where each run starts.
simd fn report(
  own: [u32],
  first_run: u32,
  roots: [u16],
  voxels: [u32],
  district: u32,
  edit offsets: [u32],
  edit sizes: [u32],
) {
  for at in 0..roots.size - (lanes - 1) by lanes {
    places = rows.widen(roots, at)
    var offset = rows.gather(voxels, 0, places), size = rows.gather(own, 0, places)
    for k in 0..lanes {
      (offset[k], size[k]) = (offset[k] - district, size[k] - first_run - places[k] + 1)
    }

    rows.store(edit offsets, at, offset)
    rows.store(edit sizes, at, size)
  }
}

simd fn rename(edit own: [u32], first_run: u32, voxels: [u32]) {
  require voxels.size == own.size, first_run + own.size <= u32.max_value()

  for i, edit cell in own {
    cell = if cell >= u32(first_run + i) { voxels[i] } else { cell }
  }
}
