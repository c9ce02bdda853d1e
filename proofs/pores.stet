part of pores

// Each empty voxel's root has its label.
spec fn has_names(voxels: Grid, cells: [u32]) -> Bool {
  cells.size == started(voxels, voxels.shape.voxel_count())
    and every voxel in 0..voxels.shape.voxel_count() {
      if voxels.is_pore(voxel) {
        cells.get(paths.root_under(voxels, cells, voxel)) is some(name)
          and is_label(voxels, voxel, name)
      }
    }
}

// An entry for each region whose name is in `from..to`.
spec fn entries_in(voxels: Grid, from: Int, to: Int) -> [Entry] {
  decreases to - from

  if to <= from { return [] }

  earlier = entries_in(voxels, from, to - 1)
  if is_name(voxels, to - 1) { earlier + [entry_of(voxels, to - 1)] } else { earlier }
}

spec fn entry_of(voxels: Grid, name: Int) -> Entry {
  require name >= 0

  Entry { offset: u16(name % district_size), size: u32(rules.size_of(voxels, name)) }
}

spec fn has_entries(voxels: Grid, districts: [District]) -> Bool {
  count = voxels.shape.voxel_count()
  districts.size == count.ceil_div(district_size) and every number, district in districts {
    district.entries
      == entries_in(voxels, number * district_size, min((number + 1) * district_size, count))
  }
}

spec fn has_wet_names(voxels: Grid, names: BitSet) -> Bool {
  every name: Int {
    names.has(name) == (is_name(voxels, name) and rules.carries_water(voxels, name))
  }
}

spec fn with_water(regions: [Named], wet_names: BitSet) -> [Region] {
  regions.map(it => Region { name: it.name, size: it.size, carries_water: wet_names.has(it.name) })
}

spec fn names_a_run(cells: [u32], name: Int, from: Int, to: Int) -> Bool {
  any run in from..to {
    cells.get(root_of(cells, run)) is some(found) and found == name
  }
}

spec fn are_parts(
  voxels: Grid,
  parts: [District],
  sized: [u32],
  slab_size: Int,
  number: Int,
) -> Bool {
  opaque
  are_districts(
    voxels,
    parts,
    sized,
    0,
    cut(voxels, slab_size, number),
    cut(voxels, slab_size, number + 1),
  )
}

// The districts have the roots whose first voxels are before `done`.
spec fn are_gathered(voxels: Grid, districts: [District], sized: [u32], done: Int) -> Bool {
  districts.size == voxels.shape.voxel_count().ceil_div(district_size)
    and every number, district in districts {
      district.entries == roots_in(
        voxels,
        sized,
        0,
        number * district_size,
        min((number + 1) * district_size, done),
      )
    }
}

// Where the first few of a slab's parts end.
spec fn reach(first: Int, end: Int, count: Int) -> Int {
  max(first, min((first / district_size + count) * district_size, end))
}

proof fn part_is_gathered(
  voxels: Grid,
  earlier: [District],
  districts: [District],
  sized: [u32],
  parts: [District],
  first: Int,
  end: Int,
  i: Int,
) {
  spec at = first / district_size + i

  require 0 <= first < end, are_districts(voxels, parts, sized, 0, first, end), 0 <= i < parts.size
  require are_gathered(voxels, earlier, sized, reach(first, end, i))
  require districts.size == earlier.size, at < districts.size
  require every number, district in districts {
    district.entries
      == if number == at { earlier[at].entries + parts[i].entries } else { earlier[number].entries }
  }

  claim are_gathered(voxels, districts, sized, reach(first, end, i + 1))

  naming.roots_join(
    voxels,
    sized,
    0,
    at * district_size,
    reach(first, end, i),
    reach(first, end, i + 1),
  )
}

proof fn slab_has_its_roots(voxels: Grid, parts: [District], sized: [u32], first: Int, end: Int) {
  spec base = started(voxels, first)

  require base <= started(voxels, end) <= sized.size
  require are_districts(voxels, parts, sized[base..started(voxels, end)], base, first, end)

  claim are_districts(voxels, parts, sized, 0, first, end)

  spec origin = first.round_down(district_size)
  prove every i, part in parts {
    part.entries == roots_in(
      voxels,
      sized,
      0,
      max(origin + i * district_size, first),
      min(origin + i * district_size + district_size, end),
    )
  } by {
    naming.part_has_same_roots(
      voxels,
      sized,
      0,
      first,
      end,
      max(origin + i * district_size, first),
      min(origin + i * district_size + district_size, end),
    )
  }
}

proof fn naming_keeps_roots(voxels: Grid, sized: [u32], cells: [u32], run: Int) {
  require is_named(voxels, cells, sized, 0, cells.size)
  decreases run
  claim root_of(cells, run) == root_of(sized, run)

  if 0 <= run < sized.size and sized[run] < run {
    naming_keeps_roots(voxels, sized, cells, sized[run])
  }
}

proof fn root_gives_name(voxels: Grid, sized: [u32], cells: [u32], voxel: Int) {
  spec root = paths.root_under(voxels, cells, voxel)

  require is_slab(voxels, sized, 0, voxels.shape.voxel_count()), voxels.is_pore(voxel)
  require is_named(voxels, cells, sized, 0, cells.size),
    cells.size == started(voxels, voxels.shape.voxel_count())

  claim 0 <= root < cells.size and is_label(voxels, voxel, cells[root])

  paths.pore_has_a_run(voxels, voxel, voxel)
  naming_keeps_roots(voxels, sized, cells, run_of(voxels, voxel))
  paths.roots_are_names(voxels, sized, cells[root])
  paths.trees_are_regions(voxels, sized, cells[root], voxel)
}

proof fn roots_give_names(voxels: Grid, sized: [u32], cells: [u32]) {
  spec count = voxels.shape.voxel_count()

  require is_slab(voxels, sized, 0, count), is_named(voxels, cells, sized, 0, cells.size)

  claim has_names(voxels, cells)

  prove every voxel in 0..count {
    if voxels.is_pore(voxel) {
      cells.get(paths.root_under(voxels, cells, voxel)) is some(name)
        and is_label(voxels, voxel, name)
    }
  } by {
    root_gives_name(voxels, sized, cells, voxel)
  }
}

proof fn roots_are_entries(voxels: Grid, sized: [u32], from: Int, to: Int) {
  require is_slab(voxels, sized, 0, voxels.shape.voxel_count())
  decreases to - from
  claim roots_in(voxels, sized, 0, from, to) == entries_in(voxels, from, to)

  if from < to {
    roots_are_entries(voxels, sized, from, to - 1)
    paths.roots_are_names(voxels, sized, to - 1)
    if is_name(voxels, to - 1) { paths.roots_have_sizes(voxels, sized, to - 1) }
  }
}

proof fn roots_give_entries(voxels: Grid, sized: [u32], districts: [District]) {
  spec count = voxels.shape.voxel_count()

  require is_slab(voxels, sized, 0, count), are_gathered(voxels, districts, sized, count)

  claim has_entries(voxels, districts)

  prove every number, district in districts {
    district.entries
      == entries_in(voxels, number * district_size, min((number + 1) * district_size, count))
  } by {
    roots_are_entries(
      voxels,
      sized,
      number * district_size,
      min((number + 1) * district_size, count),
    )
  }
}

// The names of the bottom layer's runs are those of the regions that touch it.
proof fn bottom_runs_touch(voxels: Grid, cells: [u32], name: Int) {
  spec count = voxels.shape.voxel_count()
  spec bottom = count - voxels.shape.layer_size()
  spec first_run = started(voxels, bottom)

  require has_names(voxels, cells)

  claim names_a_run(cells, name, first_run, cells.size)
    == (is_name(voxels, name) and rules.touches_layer(voxels, name, voxels.shape.height - 1))

  prove every run in first_run..cells.size {
    if cells.get(root_of(cells, run)) is some(found) and found == name {
      is_name(voxels, name) and rules.touches_layer(voxels, name, voxels.shape.height - 1)
    }
  } by {
    spec voxel = paths.first_voxel(voxels, run, count)
    prove voxel >= bottom by {
      if voxel < bottom { numbering.started_grows(voxels, voxel + 1, bottom) }
    }

    paths.place_is_known(voxels.shape, voxel)
  }

  prove every voxel in 0..count {
    if is_name(voxels, name)
        and are_linked(voxels, name, voxel)
        and voxels.shape.position_of(voxel).z == voxels.shape.height - 1 {
      names_a_run(cells, name, first_run, cells.size)
    }
  } by {
    paths.place_is_known(voxels.shape, voxel)
    paths.label_is_unique(voxels, voxel, name, cells[root_of(cells, run_of(voxels, voxel))])
    numbering.row_starts_its_runs(voxels, bottom, voxel)
  }
}

proof fn bottom_runs_are_wet(voxels: Grid, cells: [u32]) {
  spec count = voxels.shape.voxel_count()
  spec layer_size = voxels.shape.layer_size()

  require has_names(voxels, cells)

  claim every name: Int {
    (name < layer_size
        and names_a_run(cells, name, started(voxels, count - layer_size), cells.size))
      == (is_name(voxels, name) and rules.carries_water(voxels, name))
  } by {
    bottom_runs_touch(voxels, cells, name)
    if is_name(voxels, name) and rules.touches_layer(voxels, name, voxels.shape.height - 1) {
      paths.place_is_known(voxels.shape, name)
      prove every voxel in 0..count {
        if are_linked(voxels, name, voxel) and voxels.shape.position_of(voxel).z == 0 {
          name < layer_size
        }
      } by {
        paths.links_go_both_ways(voxels, name, voxel)
      }
    }
  }
}

proof fn entries_are_in_order(voxels: Grid, from: Int, to: Int, name: Int) {
  spec entries = entries_in(voxels, from, to)

  require from >= 0, from % district_size == 0, to <= from + district_size
  decreases to - from

  claim census.are_in_order(entries) and every entry in entries { entry.offset < to - from }
  claim if from <= name < to and is_name(voxels, name) { entries.has(entry_of(voxels, name)) }

  if from < to { entries_are_in_order(voxels, from, to - 1, name) }
}

proof fn name_has_an_entry(voxels: Grid, districts: [District], name: Int) {
  spec number = name / district_size

  require has_entries(voxels, districts)

  claim if is_name(voxels, name) {
    0 <= number < districts.size
      and census.are_in_order(districts[number].entries)
      and districts[number].entries.has(entry_of(voxels, name))
  } by {
    entries_are_in_order(
      voxels,
      number * district_size,
      min((number + 1) * district_size, voxels.shape.voxel_count()),
      name,
    )
  }
}

proof fn district_has_regions(voxels: Grid, wet_names: BitSet, from: u32, to: Int) {
  require has_wet_names(voxels, wet_names), from % district_size == 0
  require from <= to <= min(from + district_size, voxels.shape.voxel_count())
  decreases to - from
  claim regions_from(voxels, from)
    == with_water(census.named(entries_in(voxels, from, to), from), wet_names)
      + regions_from(voxels, to)

  if from < to { district_has_regions(voxels, wet_names, from, to - 1) }
}

proof fn districts_have_regions(
  voxels: Grid,
  districts: [District],
  wet_names: BitSet,
  number: Int,
) {
  require has_entries(voxels, districts),
    has_wet_names(voxels, wet_names),
    0 <= number <= districts.size
  decreases districts.size - number
  claim with_water(census.named_from(districts, number), wet_names)
    == regions_from(voxels, number * district_size)

  if number < districts.size {
    spec end = min((number + 1) * district_size, voxels.shape.voxel_count())
    districts_have_regions(voxels, districts, wet_names, number + 1)
    district_has_regions(voxels, wet_names, u32(number * district_size), end)
    prove regions_from(voxels, end) == regions_from(voxels, (number + 1) * district_size)
  }
}

proof fn sizes_fit(voxels: Grid, sized: [u32]) {
  spec count = voxels.shape.voxel_count()

  require is_slab(voxels, sized, 0, count)

  claim every run, cell in sized { cell - run < u32.max_value() } by {
    spec name = paths.first_voxel(voxels, run, count)
    paths.roots_are_names(voxels, sized, name)
    if cell >= run { paths.roots_have_sizes(voxels, sized, name) }
  }
}
