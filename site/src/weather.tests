import ./summit { Summit }

// How many degrees a velocity is from blowing with this wind. It uses nothing of compass.stet. A
// wind from overhead blows toward greater y, and one from the east toward lesser x.
fn degrees_off(wind: Bearing, x: Int, y: Int) -> F64 {
  angle = F64(wind).to_radians()
  (down_x, down_y) = (-angle.sin(), angle.cos())
  (F64(x) * down_y - F64(y) * down_x).atan2(F64(x) * down_x + F64(y) * down_y).to_degrees().abs()
}

// Eddies turn each droplet a little, but as many to one side as to the other.
fn expect_blowing_from(wind: Bearing, velocities: [Velocity]) {
  expect velocities.size > 1000
  expect velocities.all(one => degrees_off(wind, one.x, one.y) < 12)
  expect velocities.all(each => 0.74 < in_cells(each).length() < 0.76)
  expect degrees_off(wind, velocities.sum(one => one.x), velocities.sum(one => one.y)) < 1
}

test "every wind brings its droplets in at the edge, heading inward and downwind" {
  var rng = random.new(1)
  for wind in 0..360 {
    var fog = List<Droplet>()
    for _ in 0..100 {
      fog.append(Weather { wind, wetness: 100 }.arrivals(edit rng))
    }

    expect_blowing_from(wind, fog.map(droplet => droplet.velocity))
    expect fog.all(droplet => {
      (cell, heading) = (droplet.cell(), droplet.velocity)
      (cell.x == 0 and heading.x >= 0)
        or (cell.x == 719 and heading.x <= 0)
        or (cell.y == 0 and heading.y >= 0)
        or (cell.y == 539 and heading.y <= 0)
    })
  }
}

test "in open air, every wind turns droplets that came with another to its own way" {
  air = Air(Summit())
  for wind in 0..360 {
    steered = List.filled_by(1024, k => {
      cell = Cell { x: k * 37 % grid.width, y: k * 53 % grid.height }
      Weather { wind }.steer(Droplet(cell, Velocity { x: unit, y: 0 }, u16(k * 64)), air, 1)
    })

    expect_blowing_from(wind, steered)
  }
}

// This seed's first float is so near to 1 that it rounds up as an F32.
test "dry air brings no droplet, even on the luckiest draw" {
  var rng = random.new(39_061_301)
  expect Weather { wetness: 0 }.arrivals(edit rng).is_empty()
}

test "a puff sets off with any wind, and is the same at any wetness" {
  for wind in 0..360 {
    var fog = List<Droplet>()
    for seed in 0..20 {
      var rng = random.new(seed), same_rng = random.new(seed)
      puffed = Weather { wind, wetness: 0 }.puff(vec2(300, 200), edit rng)
      expect puffed == Weather { wind, wetness: 100 }.puff(vec2(300, 200), edit same_rng)
      fog.append(puffed)
    }

    expect_blowing_from(wind, fog.map(droplet => droplet.velocity))
  }
}

// Where a puff's droplets are, as measured from its middle.
fn offsets_in_puff(middle: Vec2, seed: Int) -> List<Vec2> {
  var rng = random.new(seed)
  Weather {}.puff(middle, edit rng).map(one => vec2(F32(one.x), F32(one.y)) / F32(unit) - middle)
}

test "a puff has 100 droplets, all over a round patch that reaches 12 cells" (seed: u16) {
  offsets = offsets_in_puff(vec2(300.3, 200.8), seed)
  expect offsets.size == 100 and offsets.all(offset => offset.length() < 12.001)
  expect offsets.any(offset => offset.length() > 11) and offsets.any(offset => offset.length() < 6)
  for (x, y) in [(1, 1), (1, -1), (-1, 1), (-1, -1)] {
    expect offsets.count(offset => offset.x * F32(x) > 0 and offset.y * F32(y) > 0) > 5
  }
}

test "a puff loses the droplets that fall outside the scene" {
  for middle in [vec2(0, 200), vec2(720, 200), vec2(300, 0), vec2(300, 540)] {
    offsets = offsets_in_puff(middle, 1)
    expect 35 < offsets.size < 65 and offsets.all(offset => offset.length() < 12.001)
  }

  for middle in [vec2(-12.1, 200), vec2(732.1, 200), vec2(300, -12.1), vec2(-1e6, 1e6)] {
    expect offsets_in_puff(middle, 1).is_empty()
  }
}
