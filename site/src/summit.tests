pub fn summit_with(cells: [Cell]) -> Summit {
  var summit = Summit()
  _ = summit.fill(cells, :built)
  summit
}

fn at(x: grid.Column) -> Cell { Cell { x, y: 9 } }

// A post in column 10, with a feather of three crystals on its west and one of two on its east.
fn feathered_post() -> Summit {
  var summit = Summit()
  _ = summit.fill([at(10)], :built)
  for (x, support) in [(9, 10), (11, 10), (8, 9), (12, 11), (7, 8)] {
    crystal = Crystal { cell: at(x), support: at(support), wind: 270 }
    if summit.can_hold(crystal) { summit.freeze(crystal) }
  }

  summit
}

fn columns(crystals: [Crystal]) -> List<Int> { crystals.map(crystal => Int(crystal.cell.x)) }

test "a crystal needs an open cell, beside something solid" {
  summit = feathered_post()
  expect summit.can_hold(Crystal { cell: at(6), support: at(7), wind: 0 })
  expect not summit.can_hold(Crystal { cell: at(7), support: at(8), wind: 0 })
  expect not summit.can_hold(Crystal { cell: at(5), support: at(6), wind: 0 })
  expect not summit.can_hold(Crystal { cell: at(5), support: at(7), wind: 0 })
}

test "the newest ice melts first" {
  var summit = feathered_post()
  expect columns(summit.melt(2)) == [7, 12]
  expect summit.at(at(7)) == :air and summit.at(at(8)) == :ice
  expect columns(summit.melt(99)) == [8, 11, 9]
  expect summit.at(at(10)) == :built
}

test "a feather that's cut loses all that's beyond the cut" {
  var summit = feathered_post()
  expect columns(summit.fill([at(8)], :air)) == [8, 7]
  expect columns(summit.crystals) == [9, 11, 12]
}

test "the ice falls when its post is taken away" {
  var summit = feathered_post()
  expect summit.fill([at(10)], :air).size == 5
  expect summit.cells.all(matter => matter == :air)
}

test "something that's built through a feather holds up the rest of it" {
  var summit = feathered_post()
  expect columns(summit.fill([at(8)], :built)) == [8]
  expect columns(summit.crystals) == [9, 11, 12, 7]
}
