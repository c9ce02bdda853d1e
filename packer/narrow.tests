test "a ground fills the voxels whose centres are in it" (seed: Int) {
  shape = Shape(9, 8, 7)
  var rng = random.new(seed), grid = Grid.of(shape, (_, _, _) => true)
  ground = Mix(shape, 7.0, 0.0).draw(edit rng)
  filled = add_ground(edit grid, ground)
  expect filled == shape.voxel_count() - grid.empty_count()
  expect grid == Grid.of(shape, (x, y, z) => {
    (dx, dy, dz) = (F64(x) + 0.5 - ground.x, F64(y) + 0.5 - ground.y, F64(z) + 0.5 - ground.z)
    dx * dx + dy * dy + dz * dz > ground.radius * ground.radius
  })
}
