test describe {
  0   => "overhead"
  30  => "east, 60° up"
  90  => "east, level"
  180 => "below"
  260 => "west, 10° down"
  359 => "west, 89° up"
}

test describe_source {
  0   => "From overhead"
  27  => "From the east, 63° above the horizon"
  270 => "From the west, level"
  296 => "From the west, 26° above the horizon"
  349 => "From the west, 79° above the horizon"
}

test "west is to the left, and overhead is up" {
  expect upwind(270).x < -0.999 and upwind(0).y < -0.999
}

test "every bearing comes back from its direction and its tilt" {
  for wind in 0..360 {
    expect bearing_of(upwind(wind)) == wind == from_tilt(tilt(wind))
  }
}

test "no two winds have the same words, so an answer names just one" {
  expect Set.of(List.filled_by(360, wind => describe(wind))).size == 360
  expect Set.of(List.filled_by(360, wind => describe_source(wind))).size == 360
}

test limited {
  110, 120 => 110
  121, 120 => 120
  180, 120 => 120
  181, 120 => 240
  200, 120 => 240
  230, 90  => 270
  359, 90  => 359
}
