import shading { vec2 }
import ./draw/dial

const style: [u8] = embed "../style.css"

test "the ring's radius is from 110 to 138 cells, by the window's shape" {
  radii = [F32(0.2), 0.7, 0.8, 1, 1.8, 6].map(aspect => radius_in(camera.view_for(aspect).size))
  expect radii.min() == smallest_radius and smallest_radius == 110
  expect radii.max() == largest_radius and largest_radius == 138
}

test "all of a drawn arrow is within its room and can be pressed, on any size of ring" {
  radius = each(smallest_radius, largest_radius)
  cells = grid.cells_around(pivot - vec2(0, radius), vec2(40, 40), cell => {
    offset = cell.center() - pivot
    dial.is_in_arrow(-offset.y - radius, offset.x)
  })

  expect cells.size > 100
  for cell in cells {
    expect ((cell.center() - pivot).length() - radius).abs() < arrow_room
    expect is_on_arrow(cell.center(), 0)
  }
}

// The number in one of the style sheet's variables.
fn length_in_style(name: Str) -> F32 {
  rest = style.cut_bytes("--{name}: ").1 else panic("there's no such variable")
  F32(rest.cut('v').0.utf8()?.to_float() else panic("that's no number"))
}

test "the style sheet keeps the hint as far from the mast as the arrows reach" {
  percent = (largest_radius + arrow_room) * 100
  for (name, cells_shown) in [
    ("ring-in-smallest-height", smallest_view.y),
    ("ring-in-largest-height", camera.largest_view.y),
    ("ring-in-largest-width", camera.largest_view.x),
  ] {
    expect (length_in_style(name) - percent / cells_shown).abs() < 0.1
  }
}
