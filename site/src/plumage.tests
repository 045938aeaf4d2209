// A straight feather that has grown west from column 50.
fn feather(y: grid.Row, length: Size) -> List<Crystal> {
  List.filled_by(length, k => Crystal {
    cell: Cell { x: 49 - k, y },
    support: Cell { x: 50 - k, y },
    wind: 270,
  })
}

test "a feather's barbs lie on its crystals, point into the wind and thicken toward the root" {
  var plumage = Plumage()
  plumage.grow(feather(9, 2))
  plumage.grow(feather(9, 4))
  expect plumage.barbs.map(barb => barb.reach) == [3, 2, 1, 0]
  for k, barb in plumage.barbs {
    expect (barb.at - vec2(49.5 - F32(k), 9.5)).length() < 0.5 and barb.lean.x < -0.99
  }
}

test "only the barbs of the crystals that are left stay on" (stays: [Bool; 8]) {
  all = feather(9, 4) + feather(20, 4)
  var plumage = Plumage(), left = List<Crystal>(), fallen = List<Crystal>()
  for k, crystal in all {
    if stays[k] { left.push(crystal) } else { fallen.push(crystal) }
  }

  plumage.grow(all)
  plumage.shed(fallen, left)
  expect plumage.barbs.size == left.size == plumage.numbers.count(number => number >= 0)
  expect plumage.falling.size == fallen.size
  for k, crystal in left {
    expect plumage.number_at(crystal.cell) == k
    expect (plumage.barbs[k].at - crystal.cell.center()).length() < 0.5
  }
}

test "a feather is traced back no farther than its root" {
  crystals = feather(9, 10)
  var plumage = Plumage()
  plumage.grow(crystals)
  expect plumage.trace_back(crystals[9], 3, crystals).x == 43
  expect plumage.trace_back(crystals[9], 99, crystals).x == 49
}
