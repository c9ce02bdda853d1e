import random
import ./shape { Shape }

// Half of the numbers are multiples of a quarter, or nearly, so that many voxels lie on a surface.
fn awkward(edit rng: random.Rng, low: F64, high: F64) -> F64 {
  number = low + (high - low) * rng.float()
  if rng.chance(0.5) { return number }
  (4.0 * number).round() / 4.0 + (rng.choice([0.0, 0.0, 1e-9, -1e-9, 1e-7, -1e-7]) else 0.0)
}

test "a speck has exactly its ground's voxels, wherever it is" (seed: Int) {
  var rng = random.new(seed), handful = Handful {}, found = Found()
  layout = Layout(Shape(70, 6, rng.between(7, 12)))
  bands = Bands { layout, layers: rng.between(3, 5) }
  for i in 0..handful_size {
    handful.x[i] = if i % 2 == 0 {
      awkward(edit rng, -1.0, 5.0)
    } else {
      awkward(edit rng, 60.0, 71.0)
    }

    handful.y[i] = awkward(edit rng, -1.0, 7.0)
    handful.z[i] = awkward(edit rng, -1.0, 13.0)
    handful.radius[i] = awkward(edit rng, 0.4, 1.6)
  }

  found.find(handful, bands)
  band_words = bands.layers * layout.layer_words
  for i in 0..handful_size {
    if (((found.whole | found.cut) >> i) & 1) == 0 { continue }

    var words = layout.empty_basket().0, expected = copy words
    _ = layout.add_grounds(edit expected, 0, [handful.ground(i)])
    (upper, lower) = if ((found.cut >> i) & 1) == 1 {
      split(found.specks[i], bands)
    } else {
      (found.specks[i], u64(0))
    }

    add(layout, edit words.chunk_up_to(found.bands[i], band_words), [upper])
    if lower != 0 {
      add(layout, edit words.chunk_up_to(found.bands[i] + 1, band_words), [lower])
    }

    expect words == expected
  }
}

test "a small ground is a speck, unless a voxel is on its surface" {
  var handful = Handful { x: [5.5; 64], y: [5.5; 64], z: [5.5; 64] }, found = Found()
  handful.radius[..4].copy_from([1.2, 1.0, 1.000001, 1.6])
  found.find(handful, Bands { layout: Layout(Shape(20, 20, 20)), layers: 10 })
  expect found.whole == 1 and found.cut == 0
  expect (found.specks[0] & cube_bits) == 0b000_010_000_010_111_010_000_010_000
}
