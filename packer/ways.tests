test "only a large, narrow grid is packed in rows" {
  expect choose(each(Shape(8, 300, 250), Shape(1, 1, 100_000_000)), 0.2) == :rows
  expect choose(each(Shape(8, 30, 25), Shape(640, 640, 250), Shape(10_000, 10_000, 1)), 0.2)
    == :batches
}

test "a puck that may not have one empty voxel is just solid" {
  expect choose(Shape(4, 4, 4), each(0.0, 0.0156)) == :solid
  expect choose(Shape(4, 4, 4), 1.0 / 64.0) == :batches
}

fn batch_for(height: Int, grind: F64, wanted: Int) -> Batch? {
  Plan(Mix(Shape(400, 400, height), grind, 0.15)).next_batch(wanted)
}

test "only a flat puck's large batches go into copies" {
  expect batch_for(15, 16.0, 262_152) == Batch { count: 262_152, sharing: :copies }
  expect batch_for(15, 16.0, 262_151) == Batch { count: 131_072, sharing: :bands }
  expect batch_for(16, 16.0, 262_152) == Batch { count: 131_072, sharing: :bands }
}

test "a batch that's mostly specks is three times as large" {
  expect batch_for(16, 8.0, 1_000_000) == Batch { count: 393_216, sharing: :bands }
}

test "the last few grounds aren't a batch" {
  expect batch_for(16, 16.0, 519) == Batch { count: 512, sharing: :bands }
  expect batch_for(16, 16.0, each(0, 511)) is none
}
