test "dots join into Braille characters, and those outside are left out" {
  var picture = Dots.new(2, 1), frame = Frame.new((2, 1))
  for y in -1..=4 { picture.put(0, y, Style {}) }
  for x in -1..=4 { picture.put(x, 3, Style {}) }
  picture.draw(edit frame)
  expect frame.text().trim() == "⣇⣀"
}

test "text goes only where there's nothing else" {
  var picture = Dots.new(6, 1)
  picture.put(2, 0, Style {})
  expect not picture.reserve(0, 0, 2)
    and not picture.reserve(4, 0, 3)
    and not picture.reserve(2, 1, 1)
  expect picture.reserve(2, 0, 3)
  expect not picture.reserve(4, 0, 1) and picture.reserve(5, 0, 1)
}
