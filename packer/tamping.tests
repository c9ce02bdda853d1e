import ../puck { Recipe }
import ../shape { Shape }
import ../test/models/plain_puck { plain_pack }

test "batches make the plain packer's puck, even if one goes too far" {
  set_time_limit(120s)
  shape = each(Shape(70, 30, 19), Shape(30, 70, 50))
  recipe = Recipe { grind: each(2.0, 5.0), porosity: 0.1, seed: 3 }
  mix = Mix(shape, recipe.grind, recipe.fines)
  expect tamp(mix, recipe.porosity, recipe.seed, each(4.0, -4.0)) == plain_pack(shape, recipe)
}

test "a flat puck's large batches make the plain packer's puck, even if one goes too far" {
  set_time_limit(120s)
  (shape, recipe) = (Shape(330, 300, 1), Recipe { grind: 1.0, porosity: 0.38, seed: 3 })
  mix = Mix(shape, recipe.grind, recipe.fines)
  expect Plan(mix).next_batch(280_000) == Batch { count: 280_000, sharing: :copies }
  expect tamp(mix, recipe.porosity, recipe.seed, each(4.0, -4.0)) == plain_pack(shape, recipe)
}

test "nearly all of a large puck is poured in batches" {
  shape = Shape(640, 640, 250)
  mix = Mix(shape, each(8.0, 24.0), 0.15)
  expect safe_count(mix, 8e7, 0.202 * 8e7, 0.2 * 8e7, 4.0) > F64(ways.smallest_batch)
}
