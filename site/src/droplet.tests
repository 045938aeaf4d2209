import ./summit { summit_with }

const eastward = Velocity { x: unit, y: 0 }

// Returns how a straight flight ends, and where.
fn flight(from: Cell, velocity: Velocity, summit: Summit) -> (Fate, Cell) {
  var droplet = Droplet(from, velocity, 0)
  loop {
    fate = droplet.fly(velocity, summit)
    if fate != :aloft { return (fate, droplet.cell()) }
  }
}

test "a droplet freezes on what it hits or brushes, and otherwise leaves" {
  wire = Cell { x: 50, y: 20 }
  summit = summit_with([wire])
  expect flight(Cell { x: 0, y: 20 }, eastward, summit) == (:frozen(wire), Cell { x: 49, y: 20 })
  expect flight(Cell { x: 0, y: 21 }, eastward, summit) == (:frozen(wire), Cell { x: 50, y: 21 })
  expect flight(Cell { x: 0, y: 22 }, eastward, summit) == (:departed, Cell { x: 719, y: 22 })
}

test "a droplet can't slip through a diagonal wall" {
  summit = summit_with(List.filled_by(41, k => Cell { x: k, y: 40 - k }))
  (fate, cell) = flight(Cell { x: 0, y: each(0..4) }, Velocity { x: unit, y: unit }, summit)
  expect fate is :frozen(_) and cell.x + cell.y < 40
}

test "a droplet in still air sinks out of the scene" {
  still = Velocity { x: 0, y: 0 }
  expect flight(Cell { x: 9, y: 9 }, still, Summit()) == (:departed, Cell { x: 9, y: 539 })
}

test "a droplet that's built over is buried" {
  cell = Cell { x: 9, y: 9 }
  expect flight(cell, eastward, summit_with([cell])) == (:buried, cell)
}
