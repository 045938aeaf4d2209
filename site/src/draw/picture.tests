const style: [u8] = embed "../../style.css"

test "each layer that a round can have has a color of its own, in the picture and in the key" {
  for k in 0..most_winds {
    expect layer_colors.count(color => color == layer_colors[k]) == 1
    expect style.contains(".verdicts li:nth-child({k + 1}) \{ color:")
  }
}
