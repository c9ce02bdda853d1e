import ../shape { Shape }

test "a batch fills what its grounds do one by one" (seed: Int) {
  set_time_limit(120s)
  var rng = random.new(seed)
  shape = Shape(rng.between(1, 140), rng.between(1, 30), rng.between(1, 60))
  expect_plain_batch(
    Mix(shape, 1.0 + 11.0 * rng.float(), rng.float()),
    rng,
    lanes * rng.between(1, 40),
  )
}

test "a batch may take several scoops" {
  set_time_limit(120s)
  expect_plain_batch(Mix(Shape(150, 60, 50), 2.5, 0.05), random.new(1), 2 * scoop_size + 3 * lanes)
}

test "copies of a flat puck fill what the grounds do one by one" (seed: Int) {
  set_time_limit(120s)
  var rng = random.new(seed)
  shape = Shape(rng.between(1, 140), rng.between(1, 30), rng.between(1, ways.flat_height - 1))
  mix = Mix(shape, 1.0 + 11.0 * rng.float().powi(2), rng.float())
  expect_plain_copies(mix, rng, lanes * rng.between(1, 40))
}

test "each copy may take several scoops" {
  set_time_limit(120s)
  mix = Mix(Shape(300, 200, each(1, 4)), 1.0, 0.15)
  expect_plain_copies(mix, random.new(1), (copy_count + 1) * scoop_size + 3 * lanes)
}

// The far end of a wide grid is where the exact arithmetic rounds the most.
test "a ground is kept if it fills a voxel, however narrowly" (seed: Int) {
  var rng = random.new(seed), handful = Handful {}
  (x, z) = (each(5, 4_294_967_000), each(0, 1))
  for i in 0..handful_size {
    reach = 0.3 * 10.0.pow(9.0 * rng.float().powi(8))
    (dx, dy, dz) = (rng.float() - 0.5, rng.float() - 0.5, reach * (1.2 + rng.float()))
    (handful.x[i], handful.y[i]) = (F64(x) + 0.5 + dx, 0.5 + dy)
    handful.z[i] = if z == 0 { 0.5 - dz } else { 1.5 + dz }
    handful.radius[i] = (dx * dx + dy * dy + dz * dz).sqrt() * (1.0 - 1e-5 * rng.float())
  }

  expect may_fill(handful, 2) == u64.max_value()
  for edit radius in handful.radius { radius *= 0.99 }
  expect may_fill(handful, 2) == 0
}

fn expect_plain_copies(mix: Mix, start: random.Rng, count: Int) {
  layout = Layout(mix.shape)
  var words = layout.empty_basket().0, expected = copy words, rng = copy start
  one_by_one = List.filled_by(count, _ => mix.draw(edit rng))
  expect fill_copies(Plan(mix), edit words, start, count)
    == layout.add_grounds(edit expected, 0, one_by_one)
  expect words == expected
}

// The second batch shows that nothing is left over from the first.
fn expect_plain_batch(mix: Mix, start: random.Rng, count: Int) {
  layout = Layout(mix.shape)
  var words = layout.empty_basket().0, rng = copy start, pourer = Pourer(Plan(mix))
  var expected = copy words, plain_rng = copy start
  for size in [count, lanes] {
    one_by_one = List.filled_by(size, _ => mix.draw(edit plain_rng))
    expect pourer.pour(edit words, edit rng, Batch { count: size, sharing: :bands })
      == layout.add_grounds(edit expected, 0, one_by_one)
    expect words == expected
  }

  expect rng.next() == plain_rng.next()
}
