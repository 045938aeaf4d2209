import ./night { is_in_the_middle }

test "a night's winds come from above the horizon, and well apart" (seed: u32, number: u8) {
  var rng = random.new(seed)
  tilts = spells(Int(number) + 1, edit rng).map(spell => compass.tilt(spell.wind)).sorted()
  expect 2 <= tilts.size <= 4 and tilts.all(tilt => tilt.abs() <= 90)
  for k in 1..tilts.size { expect tilts[k] - tilts[k - 1] >= 40 }
}

test "the first night has two winds, the next two have three, and the rest have four" {
  var rng = random.new(1)
  expect [1, 2, 3, 4, 6, 1000].map(number => spells(number, edit rng).size) == [2, 3, 3, 4, 4, 4]
}

// This reader sees only where each crystal sits on its support, and not the wind that it records.
test "the shape of each layer points to its answer" {
  number = each(1..=8)
  var rng = random.new(number), riddle = new_night(number, edit rng)
  while not riddle.is_over() { riddle.tick() }
  expect riddle.layers.size >= 2 and riddle.unasked_count() <= 1

  for layer in riddle.layers {
    var growth = Vec2.zero()
    for crystal in riddle.scene.storm.summit.crystals[layer.from..layer.to] {
      if is_in_the_middle(crystal.cell) {
        growth += crystal.cell.center() - crystal.support.center()
      }
    }

    expect compass.degrees_between(compass.bearing_of(growth), layer.wind) <= 15
  }
}
