// What a labelling has to be, for the claims on `label`. These are rules 1 to 3 of NOTES.md, and
// together they leave a grid only one answer.

import ./pores { Grid, Labelling, Region }

// A voxel has a label exactly if it's empty, and then shares it with its empty neighbours.
internal spec fn keeps_neighbours(voxels: Grid, found: Labelling) -> Bool {
  every voxel in 0..voxels.shape.voxel_count() {
    if found.label_of(voxel) is some(name) {
      voxels.is_empty(voxel)
        and empty_neighbours(voxels, voxel).all(other => found.label_of(other) == name)
    } else {
      not voxels.is_empty(voxel)
    }
  }
}

// No voxel comes before its name, and water that's poured into each voxel that's its own name
// reaches every empty voxel. As neighbours share a label, each is then linked to its own name.
internal spec fn is_named_from_within(voxels: Grid, found: Labelling) -> Bool {
  count = voxels.shape.voxel_count()
  var is_wet = range_list(0, count).map(voxel => found.label_of(voxel) == voxel)
  var reached = range_list(0, count).filter(voxel => is_wet[voxel])
  for turn in 0..count {
    if turn >= reached.size { break }

    for other in empty_neighbours(voxels, reached[turn]) {
      if not is_wet[other] { reached.push(other) }
      is_wet[other] = true
    }
  }

  every voxel in 0..count {
    if found.label_of(voxel) is some(name) { name <= voxel and is_wet[voxel] }
  }
}

// Each way of asking for regions gives just what the labels add up to.
internal spec fn is_reported(found: Labelling) -> Bool {
  (shape, count) = (found.shape, found.shape.voxel_count())
  var sizes = List.filled(count, 0)
  var touches_top = List.filled(count, false), touches_bottom = List.filled(count, false)
  for voxel in 0..count {
    name = found.label_of(voxel) else continue
    sizes[name] += 1
    if shape.position_of(voxel).z == 0 { touches_top[name] = true }
    if shape.position_of(voxel).z == shape.height - 1 { touches_bottom[name] = true }
  }

  regions = range_list(0, count).filter(name => sizes[name] > 0).map(name => Region {
    name,
    size: sizes[name],
    carries_water: touches_top[name] and touches_bottom[name],
  })

  found.regions().list() == regions
    and found.wet_regions() == regions.filter(region => region.carries_water)
    and regions.all(region => {
      at = shape.position_of(region.name)
      found.region_at(at.x, at.y, at.z) == region
    })
}

spec fn empty_neighbours(voxels: Grid, voxel: Int) -> [Int] {
  (shape, at) = (voxels.shape, voxels.shape.position_of(voxel))
  [(-1, 0, 0), (1, 0, 0), (0, -1, 0), (0, 1, 0), (0, 0, -1), (0, 0, 1)]
    .map(((dx, dy, dz)) => (at.x + dx, at.y + dy, at.z + dz))
    .filter(((x, y, z)) => shape.has(x, y, z) and voxels.is_empty_at(x, y, z))
    .map(((x, y, z)) => shape.index_of(x, y, z))
}
