import random

type Span = Int where 1 <= it <= 50

test "columns that are swept in a copy come out as they do in place" (
  width: Span,
  depth: Span,
  seed: Int,
) {
  shape = Shape(width, depth, 1)
  reach = farthest(shape)
  var rng = random.new(seed), sites = Deque<Site>(), columns = List<u32>()

  // The second layer shows that nothing is left over from the first.
  for _ in 0..2 {
    var layer = List.filled_by(shape.layer_size(), _ => u32(rng.between(0, reach).pow(2)))
    var expected = copy layer
    for x in 0..width { sweep(edit expected[x..], width, depth, reach, edit sites) }
    sweep_copies(edit layer, shape, edit columns, edit sites)
    expect layer == expected
  }
}

test "a scan of a common width crowds the cache, and an ordinary puck doesn't" {
  expect crowds_cache(each(Shape(8192, 12_207, 1), Shape(1024, 97_656, 1), Shape(16_384, 381, 8)))
  expect not crowds_cache(each(Shape(640, 640, 250), Shape(200, 200, 60), Shape(1 << 20, 4, 24)))
}
