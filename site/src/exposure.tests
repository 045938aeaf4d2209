import shading
import ./summit { summit_with }

fn unreached(walls: [Cell]) -> Int {
  survey(summit_with(walls)).count(is_reached => not is_reached)
}

test "the wind reaches all of an empty scene" { expect unreached([]) == 0 }

test "walls that meet at their corners seal a cell off, until one is taken away" {
  walls = [Cell { x: 9, y: 8 }, Cell { x: 8, y: 9 }, Cell { x: 10, y: 9 }, Cell { x: 9, y: 10 }]
  expect unreached(walls) == 5 and not survey(summit_with(walls))[Cell { x: 9, y: 9 }.index()]

  door = walls[each(0..4)]
  expect unreached(walls.filter(wall => wall != door)) == 3
}

test "a nook that's open only to one edge of the scene is reached from there" {
  (x, y) = each((0, 9), (width - 1, 9), (9, 0), (9, height - 1))
  nook = Cell { x, y }
  walls = grid.cells_around(nook.center(), shading.vec2(2, 2), cell => cell.touches(nook))
  expect walls.size == 3 and unreached(walls) == 3
}
