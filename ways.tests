test "only a large, narrow grid is packed in rows" {
  expect choose(each(Shape(8, 300, 250), Shape(1, 1, 100_000_000)), 0.2) == :rows
  expect choose(each(Shape(8, 30, 25), Shape(640, 640, 250), Shape(10_000, 10_000, 1)), 0.2)
    == :batches
}

test "a puck that may not have one empty voxel is just solid" {
  expect choose(Shape(4, 4, 4), each(0.0, 0.0156)) == :solid
  expect choose(Shape(4, 4, 4), 1.0 / 64.0) == :batches
}
