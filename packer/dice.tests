test "each lane draws what one generator would reach" (seed: Int, skipped: u8, gap: u8) {
  var rng = random.new(seed)
  var dice = Dice(rng, skipped, gap), ahead = dice.first()
  drawn = List.filled_by(Int(skipped) + lanes * Int(gap) + 3, _ => rng.float())
  for turn in 0..3 {
    for k, number in dice.floats() { expect number == drawn[Int(skipped) + k * Int(gap) + turn] }
    expect ahead.float() == drawn[Int(skipped) + turn]
  }
}

test "every long jump is two of the one before it" {
  rng = random.new(7)
  for power in 0..55 {
    halfway = Dice(rng, 1 << power, 0).first()
    expect Dice(halfway, 1 << power, 0) == Dice(rng, 2 << power, 0)
  }
}
