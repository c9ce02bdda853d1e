import random
import ../shape { Shape }

// Returns a ground that has some voxel's centre on its surface, or within a hair of it.
fn grazing(edit rng: random.Rng) -> Ground {
  // A centre that's nearly level with a voxel's makes the shortest rows matter.
  x = F64(rng.between(-3, 133))
    + if rng.chance(0.5) { rng.float() } else { 0.5 + 0.02 * rng.normal() }
  (y, z) = (26.0 * rng.float() - 3.0, 42.0 * rng.float() - 3.0)
  reach = rng.between(1, 11)
  dx = x.floor() + 0.5 + F64(if rng.chance(0.3) { 0 } else { rng.between(-reach, reach) }) - x
  dy = y.floor() + 0.5 + F64(rng.between(-reach, reach)) - y
  dz = z.floor() + 0.5 + F64(rng.between(-reach, reach)) - z
  hair = rng.choice([0.0, 1e-12, -1e-12, 1e-7, -1e-7]) else 0.0
  Ground { x, y, z, radius: (dx * dx + dy * dy + dz * dz).sqrt() + hair }
}

// The band is the grid's layers from `top` down.
fn expect_exact(top: Int, ground: Ground) {
  layout = Layout(Shape(128, 20, 36))
  var words = List.filled((36 - top) * layout.layer_words, u64.max_value()), expected = copy words
  add(layout, edit words, top, [ground])
  _ = layout.add_grounds(edit expected, top, [ground])
  expect words == expected
}

test "a ground that grazes a voxel has exactly its own voxels" (seed: Int) {
  set_time_limit(120s)
  var rng = random.new(seed)
  for _ in 0..10 { expect_exact(rng.below(8), grazing(edit rng)) }
}

test "the widest grounds that fit in a mask, and those that don't, are exact" {
  x = each(0.1, 47.6, 48.4, 63.51, 64.49, 79.6, 129.9)
  expect_exact(0, Ground { x, y: 10.5, z: 17.49, radius: each(15.89, 15.9, 15.91, 16.5) })
}

// The steps are far finer than the doubt, so they take a row from sure, through doubt, to sure.
test "a ground that grows past a voxel is exact all the way, even deep in a grid" {
  set_time_limit(120s)
  layout = Layout(Shape(64, 4, 16_000_000))
  (top, x) = (each(0, 15_999_990), each(20.51, 20.8, 21.0, 21.499))
  (dx, dy, dz) = each((0.0, 15.2, 3.3), (1.0, 9.7, 11.9), (14.0, 0.3, 0.4), (0.0, 0.3, 0.4))
  across = x.floor() + 0.5 + dx - x
  touching = (across * across + dy * dy + dz * dz).sqrt()
  for step in -40..=40 {
    radius = touching + F64(step * step * step) / F64(1 << 30)
    ground = Ground { x, y: 1.5 - dy, z: F64(top) + 0.5 - dz, radius }
    var words = List.filled(2 * layout.layer_words, u64.max_value()), expected = copy words
    add(layout, edit words, top, [ground])
    _ = layout.add_grounds(edit expected, top, [ground])
    expect words == expected
  }
}
