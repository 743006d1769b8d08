import ./samples { Seed, random_mobile, rod, shape, two_tiers }

fn picture_of(mobile: Piece, columns: Int, rows: Int) -> Text {
  var frame = Frame.new((columns, rows))
  draw(edit frame, figures(mobile), _ => Style {})
  frame.text()
}

test "each rod hangs by its balance point, and each shape by its middle" {
  expect figures(two_tiers())
      .map(each => "{each.name} {each.left}..{each.right} {each.top}..{each.bottom}")
    == [
      "Top -141..359 50..50",
      "Sun -161..-121 100..140",
      "Arm 304..504 100..100",
      "Moon 284..324 150..190",
      "Star 484..524 150..190",
    ]
}

test "a small mobile is drawn to scale, with its names" {
  mobile = rod("Rod", 200, [(0, shape("A", 300, 60, 60)), (200, shape("B"))])
  expect picture_of(mobile, 24, 8).lines() == [
    "        ⡇",
    "        ⡇ Rod",
    "   ⢸⠉⠉⠉⠉⠉⠉⠉⠉⠉⠉⠉⠉⠉⠉⠉⠉⢹",
    "   ⢸                ⢸",
    " ⢀⣤⣾⣶⣤⡀            ⣠⣾⣶⣄",
    " ⣿⣿⣿⣿⣿⣿            ⢿⣿⣿⡿",
    " ⠙⠿⣿⣿⠿⠋             ⠉⠉",
    "   A                B",
  ]
}

test "the whole mobile is inside a frame of any size" (seed: Seed, columns: u8, rows: u8) {
  placed = figures(random_mobile(seed))
  (width, height) = (Int(columns) % 100, Int(rows) % 40)
  _ = picture_of(random_mobile(seed), width, height)
  scale = fitting_scale(placed, width, height) else return
  for figure in placed {
    expect 0 <= scale.x(figure.left) and scale.x(figure.right) < width * dots.per_column
    expect scale.y(figure.bottom) < height * dots.per_row
  }
}
