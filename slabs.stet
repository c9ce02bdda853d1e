// Measures and names the regions of a slab. The cells are for the runs of the voxels `first..end`.

import masks
import ./census { District, district_size }
import ./forest
import ./numbering { Numbering, Window, Words, count_before, window_size, window_words }
import ./tallies

// Points each run straight at its root, and gives each root its tree's size.
internal simd fn measure(numbering: Numbering, edit cells: [u32], first: Int, end: Int) {
  base = u32(numbering.runs_before(first))
  var window = Window(), empty_before = [u16(0); window_words]
  var tallied = List.filled(min(end - first, window_size) + tallies.slack, u32(0))
  var roots = List.filled(min(end - first, window_size), u32(0))
  for at in first..end by window_size {
    window.read(numbering, at, min(end - at, window_size))
    empty = window.empty[..window.word_count]
    edit bases = empty_before[..window.word_count]
    empty_count = count_before(empty, edit bases)

    // A run is as long as the count of empty voxels grows from its start to the next run's.
    count = tallies.list(window.starts[..window.word_count], empty, bases, edit tallied)
    tallied[count] = u32(empty_count + 1)
    if tallied[0] > 1 {  // The window begins inside a run.
      cells[forest.parent(cells, base, window.first_run - 1) - base] += tallied[0] - 1
    }

    flatten(edit cells, base, window.first_run, edit roots[..count])
    add_lengths(edit cells, base, window.first_run, roots[..count], edit tallied[..count + 1])
  }
}

// All the runs before `first_run` already point at their roots.
simd fn flatten(edit cells: [u32], base: u32, first_run: u32, edit roots: [u32]) {
  from = Int(first_run) - base
  roots.copy_from(cells[from..from + roots.size])
  for i, edit root in roots {
    root = min(cells[Int(root) - base], root)
    cells[from + i] = root
  }
}

simd fn add_lengths(
  edit cells: [u32],
  base: u32,
  first_run: u32,
  roots: [u32],
  edit tallied: [u32],
) {
  require tallied.size == roots.size + 1

  // A root's cell already stands for one voxel.
  for i, root in roots {
    tallied[i] = tallied[i + 1] - tallied[i] - u32(Int(root == Int(first_run) + i))
  }

  for i, root in roots { cells[Int(root) - base] += tallied[i] }
}

const every_voxel: Words = [u64.max_value(); window_words]
const voxels_before = List.filled_by(window_words, word => u16(64 * word))

// Replaces each root's size by its name, and returns the slab's part of each district that it's in.
internal simd fn name(
  numbering: Numbering,
  edit cells: [u32],
  first: Int,
  end: Int,
) -> List<District> {
  base = u32(numbering.runs_before(first))
  var window = Window(), districts = List<District>()
  var places = List.filled(min(end - first, window_size) + tallies.slack, u32(0))
  var offsets = List.filled(min(cells.size, district_size), u32(0)), sizes = copy offsets
  for district in first.round_down(district_size)..end by district_size {
    var found = 0
    stop = min(district + district_size, end)
    for at in max(district, first)..stop by window_size {
      window.read(numbering, at, min(stop - at, window_size))
      words = window.word_count
      count = tallies.list(
        window.starts[..words],
        every_voxel[..words],
        voxels_before[..words],
        edit places,
      )
      first_run = window.first_run
      edit own = cells[first_run - base..first_run - base + count]
      for group in 0..count by 64 {
        var roots = root_mask(own[group..], first_run + u32(group))
        while roots != 0 {
          i = group + roots.trailing_zeros()
          voxel = at + places[i] - 1
          offsets[found] = u32(voxel - district)
          sizes[found] = u32(forest.tree_size(own, first_run, first_run + i))
          own[i] = u32(voxel)
          found += 1
          roots &= roots - 1
        }
      }
    }

    districts.push(District.of(offsets[..found], sizes[..found]))
  }

  districts
}

// Marks the roots among the first 64 cells.
inline fn root_mask(cells: [u32], first_run: u32) -> u64 {
  if cells.size >= 64 {
    return masks.bitmask_x64(k => cells[k] >= first_run + u32(k))
  }

  var roots = u64(0)
  for k, cell in cells { roots |= u64(Int(cell >= Int(first_run) + k)) << k }
  roots
}
