test "scan order runs along x, then y, then down from the top" {
  shape = Shape(4, 3, 2)
  var next = 0
  for z in 0..2 {
    for y in 0..3 {
      for x in 0..4 {
        expect shape.index_of(x, y, z) == next
        expect shape.position_of(next) == Position { x, y, z }
        next += 1
      }
    }
  }

  expect shape.voxel_count() == next
}

test "a side below 1 is refused" {
  side = each(0, -1, Int.min_value())
  expect Shape(side, 2, 2) fails :no_voxels
  expect Shape(2, side, 2) fails :no_voxels
  expect Shape(2, 2, side) fails :no_voxels
}

test "a shape may have as many voxels as labels can name, and no more" {
  expect Shape(65_537, 257, 255).voxel_count() == 4_294_967_295
  expect Shape(65_536, 256, 256) fails :too_many_voxels
  expect Shape(Int.max_value(), Int.max_value(), Int.max_value()) fails :too_many_voxels
}

test "a refusal gives the limit" {
  expect "{BadShape.no_voxels}" == "each side of a grid must be at least 1"
  expect "{BadShape.too_many_voxels}" == "32-bit labels can't name more than 4,294,967,295 voxels"
}
