// This seed's first float is so near to 1 that it rounds up as an F32.
test "dry air brings no droplet, even on the luckiest draw" {
  var rng = random.new(39_061_301)
  expect Weather { wetness: 0 }.arrivals(edit rng).is_empty()
}
