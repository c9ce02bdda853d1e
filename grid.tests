type SmallSide = Int where 1 <= it <= 9

test "a new grid is all solid" {
  grid = Grid(Shape(5, 4, 7))
  expect grid.empty_count() == 0
  expect grid == Grid.of(grid.shape, (_, _, _) => false)
}

test "a grid agrees with a plain list of voxels" (
  width: SmallSide,
  depth: SmallSide,
  height: SmallSide,
  changes: List<(u16, Bool)>,
) {
  shape = Shape(width, depth, height)
  var model = List.filled_by(shape.voxel_count(), i => i % 3 == 0)
  var grid = Grid.of(shape, (x, y, z) => model[shape.index_of(x, y, z)])
  for (pick, is_empty) in changes {
    index = Int(pick) % model.size
    at = shape.position_of(index)
    grid.set(at.x, at.y, at.z, is_empty)
    model[index] = is_empty
  }

  expect grid.empty_count() == model.count(is_empty => is_empty)
  for index, is_empty in model {
    at = shape.position_of(index)
    expect grid.is_empty_at(at.x, at.y, at.z) == is_empty
  }
}

test "bits can be read from any voxel, up to the very last" {
  size = each(127, 128, 129)
  grid = Grid.of(Shape(size, 1, 1), (x, _, _) => x * x % 7 < 2)
  for first in 0..size {
    var expected = u64(0)
    for count in 1..=min(64, size - first) {
      if grid.is_empty_at(first + count - 1, 0, 0) { expected |= u64(1) << (count - 1) }
      var bits = [u64.max_value(); 2]
      grid.read_bits(first, count, edit bits)
      expect bits == [expected, 0]
    }
  }
}

test "setting a range changes just that range, and counts the changes" (a: u8, b: u8, to: Bool) {
  (first, end) = (Int(min(a, b)), Int(max(a, b)))
  shape = Shape(255, 1, 1)
  var grid = Grid.of(shape, (x, _, _) => x % 3 == 0)
  differing = List.filled_by(end - first, i => first + i).count(x => (x % 3 == 0) != to)
  expect grid.set_range(first, end, to) == differing
  expect grid == Grid.of(shape, (x, _, _) => if first <= x < end { to } else { x % 3 == 0 })
}

data Unreadable { z: Int }

fn read_layer(z: Int) -> Bool {
  if z == 0 { true } else { fail Unreadable { z } }
}

test "a source of voxels can fail" {
  expect Grid.of(Shape(2, 2, 3), (_, _, z) => read_layer(z)) fails Unreadable { z: 1 }
}

test "a source is asked once for each voxel, in scan order, however wide the rows are" {
  shape = Shape(each(1, 3, 63, 64, 65, 255, 256, 1023, 1024, 1025, 2500), each(1, 7), 2)
  var asked = 0
  grid = Grid.of(shape, (x, y, z) => {
    expect shape.index_of(x, y, z) == asked
    asked += 1
    asked * asked % 11 < 4
  })

  var expected = Grid(shape)
  for index in 0..shape.voxel_count() {
    at = shape.position_of(index)
    expected.set(at.x, at.y, at.z, (index + 1) * (index + 1) % 11 < 4)
  }

  expect asked == shape.voxel_count() and grid == expected
}
