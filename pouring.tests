import ./shape { Shape }

test "a batch fills what its grounds do one by one" (seed: Int) {
  set_time_limit(120s)
  var rng = random.new(seed)
  shape = Shape(rng.between(1, 140), rng.between(1, 30), rng.between(1, 60))
  expect_plain_batch(
    Mix(shape, 1.0 + 11.0 * rng.float(), rng.float()),
    rng,
    lanes * rng.between(1, 40),
  )
}

test "a batch may take several scoops" {
  set_time_limit(120s)
  expect_plain_batch(Mix(Shape(150, 60, 50), 2.5, 0.05), random.new(1), 2 * scoop_size + 3 * lanes)
}

// The second batch shows that nothing is left over from the first.
fn expect_plain_batch(mix: Mix, start: random.Rng, count: Int) {
  layout = Layout(mix.shape)
  var words = layout.empty_basket().0, rng = copy start, pourer = Pourer(mix, layout)
  var expected = copy words, plain_rng = copy start
  for size in [count, lanes] {
    one_by_one = List.filled_by(size, _ => mix.draw(edit plain_rng))
    expect pourer.pour(edit words, edit rng, size)
      == layout.add_grounds(edit expected, 0, one_by_one)
    expect words == expected
  }

  expect rng.next() == plain_rng.next()
}
