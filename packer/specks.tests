import random
import ../shape { Shape }

// Half of the numbers are multiples of a quarter, or nearly, so that many voxels lie on a surface.
fn awkward(edit rng: random.Rng, low: F64, high: F64) -> F64 {
  number = low + (high - low) * rng.float()
  if rng.chance(0.5) { return number }
  (4.0 * number).round() / 4.0 + (rng.choice([0.0, 0.0, 1e-9, -1e-9, 1e-7, -1e-7]) else 0.0)
}

test "a speck has exactly its ground's voxels, wherever it is" (seed: Int) {
  var rng = random.new(seed), handful = Handful {}, found = Found()
  layout = Layout(Shape(70, 6, rng.between(7, 12)))
  bands = Bands { layout, layers: rng.between(3, 5) }
  for i in 0..handful_size {
    handful.x[i] = if i % 2 == 0 {
      awkward(edit rng, -1.0, 5.0)
    } else {
      awkward(edit rng, 60.0, 71.0)
    }

    handful.y[i] = awkward(edit rng, -1.0, 7.0)
    handful.z[i] = awkward(edit rng, -1.0, 13.0)
    handful.radius[i] = awkward(edit rng, 0.4, 1.6)
  }

  found.find(handful, bands)
  band_words = bands.layers * layout.layer_words
  for i in 0..handful_size {
    if (((found.whole | found.cut) >> i) & 1) == 0 { continue }

    var words = layout.empty_basket().0, expected = copy words
    _ = layout.add_grounds(edit expected, 0, [handful.ground(i)])
    (upper, lower) = if ((found.cut >> i) & 1) == 1 {
      split(found.specks[i], bands)
    } else {
      (found.specks[i], u64(0))
    }

    add(layout, edit words.chunk_up_to(found.bands[i], band_words), [upper])
    if lower != 0 {
      add(layout, edit words.chunk_up_to(found.bands[i] + 1, band_words), [lower])
    }

    expect words == expected
  }
}

test "a small ground is a speck, unless a voxel is on its surface" {
  var handful = Handful { x: [5.5; 64], y: [5.5; 64], z: [5.5; 64] }, found = Found()
  handful.radius[..4].copy_from([1.2, 1.0, 1.000001, 1.6])
  found.find(handful, Bands { layout: Layout(Shape(20, 20, 20)), layers: 10 })
  expect found.whole == 1 and found.cut == 0
  expect (found.specks[0] & cube_bits) == 0b000_010_000_010_111_010_000_010_000
}

// The far end of a wide grid is where the exact arithmetic rounds the most.
test "a speck that grows past a voxel is exact until it's in doubt, even far along a row" {
  shape = Shape(400_000_000, 3, 3)
  (first_x, place) = (each(5, 399_999_941), each(0.01, 0.3, 0.5, 0.97))
  centre = Ground { x: F64(first_x) + 1.0 + place, y: 1.21, z: 1.87, radius: 0.0 }
  touching = distance(centre, first_x + 1, each(0, 1), each(1, 2))
  var handful = Handful { x: [centre.x; 64], y: [centre.y; 64], z: [centre.z; 64] }, found = Found()
  for i, edit radius in handful.radius { radius = touching + F64(i - 32).powi(3) / F64(1 << 26) }
  found.find(handful, Bands { layout: Layout(shape), layers: 3 })
  expect (found.whole & 1) == 1 and (found.whole >> 63) == 1 and ((found.whole >> 32) & 1) == 0
  for i, radius in handful.radius {
    if ((found.whole >> i) & 1) == 0 { continue }

    for voxel in 0..27 {
      is_inside = distance(centre, first_x + voxel % 3, voxel / 3 % 3, voxel / 9) < radius
      expect ((found.specks[i] >> voxel) & 1) == Int(is_inside)
    }
  }
}

fn distance(from: Ground, x: Int, y: Int, z: Int) -> F64 {
  (dx, dy, dz) = (F64(x) + 0.5 - from.x, F64(y) + 0.5 - from.y, F64(z) + 0.5 - from.z)
  (dx * dx + dy * dy + dz * dz).sqrt()
}
