import ./droplet { unit }

const eastward = Velocity { x: unit, y: 0 }

// A hollow box from (20, 20) to (40, 40), which may have a door in its west wall.
fn storm_with_box(has_door: Bool) -> Storm {
  var walls = List<Cell>()
  for k in 20..=40 {
    walls.extend([Cell { x: k, y: 20 }, Cell { x: k, y: 40 }, Cell { x: 40, y: k }])
    if not (has_door and 25 <= k <= 35) { walls.push(Cell { x: 20, y: k }) }
  }

  var storm = Storm()
  _ = storm.fill(walls, :built)
  storm
}

// Sends a droplet along every third row from 0 to 57, and waits until they're all gone.
fn send_fog(edit storm: Storm) {
  for y in 0..60 by 3 { storm.release(Droplet(Cell { x: 0, y }, eastward, 0)) }
  while not storm.aloft.is_empty() { storm.blow(270, droplet => droplet.velocity) }
}

test "a closed box gathers ice on its windward wall alone" {
  var storm = storm_with_box(false)
  send_fog(edit storm)
  expect (storm.released, storm.frozen, storm.departed) == (20, 7, 13)
  expect storm.summit.crystals.all(crystal => crystal.cell.x == 19 and crystal.wind == 270)
}

test "an open door lets ice onto the far wall" {
  var storm = storm_with_box(true)
  send_fog(edit storm)
  expect storm.summit.crystals.count(crystal => crystal.cell.x == 39) == 3
}

test "ice grows into the wind" {
  var storm = storm_with_box(false)
  for _ in 0..5 { send_fog(edit storm) }
  expect storm.summit.crystals.last()?.cell.x == 15
}

test "a droplet can't start in the middle of the scene" {
  var storm = Storm()
  storm.release(Droplet(Cell { x: 30, y: 30 }, eastward, 0))
  expect storm.released == 0
}

test "a droplet that's built over counts as frozen, and melted ice stays counted" {
  var storm = storm_with_box(false)
  storm.release(Droplet(Cell { x: 0, y: 99 }, eastward, 0))
  _ = storm.fill([Cell { x: 0, y: 99 }], :built)
  send_fog(edit storm)
  _ = storm.melt(2)
  expect (storm.frozen, storm.buried, storm.shed, storm.summit.crystals.size) == (8, 1, 2, 5)
}

test "a puff's droplets are let into open air, but not into a wall or a closed box" {
  has_door = each(false, true)
  var storm = storm_with_box(has_door)
  outside = Droplet(Cell { x: 41, y: 30 }, eastward, 0)
  in_wall = Droplet(Cell { x: 40, y: 30 }, eastward, 0)
  inside = Droplet(Cell { x: 30, y: 30 }, eastward, 0)
  made: List<Droplet> = if has_door { [outside, inside] } else { [outside] }
  expect storm.puff([outside, in_wall, inside]) == made.size
  expect storm.aloft == made and storm.released == made.size
}
