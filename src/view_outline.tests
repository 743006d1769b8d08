// The outline, and the status line and the zoom that go with it.
import ./pieces { Piece }
import ./samples { rod, shape, studio_with }
import ./window { Window, down, screen_after, selected_line, up }

// Each arm has a leaf at one end, and the next arm at the other.
fn cascade(tiers: Int) -> Piece {
  var below = shape("Tip")
  for tier in reverse 1..=tiers {
    below = rod("Arm {tier}", 200, [(0, shape("Leaf {tier}")), (200, below)])
  }

  below
}

test "the outline shows where a piece is tied, its string, its load and its balance point" {
  expect selected_line(screen_after(down.repeat(2))) == "└ Arm 500 50 44 55"
  expect screen_after("").text().contains("Every piece swings clear")
}

test "a rod that balances near its end is marked" {
  frame = screen_after("", studio_with(rod("Top", 200, [(0, shape("Sun", 96))])))
  expect selected_line(frame) == "Top 50 100 ! 4"
  expect frame.text().contains("! Top balances at 4 mm") and not frame.text().contains("clear")
}

test "a flagged rod shows its mark, and not the millimetre below it" {
  frame = screen_after("", studio_with(rod("Top", 200, [(0, shape("Sun", 100))])))
  expect selected_line(frame) == "Top 50 104 ! 4"
}

test "the status line has the selected shape's measurements" {
  expect screen_after("", studio_with(shape("Sun", 120, width: 70, height: 30)))
    .text()
    .contains("Sun: a 120 g disc, 70 mm wide and 30 mm tall")
}

test "z gives the sketch the whole width, and brings the outline back" {
  expect not screen_after("z").text().contains("Outline")
    and screen_after("z").text().contains("Moon")
  expect screen_after("zz").text().contains("Outline")
  expect selected_line(screen_after("z{down}{down}{up}z")) == "├ Sun 0 50 120"
}

test "the lowest piece of a long cascade still has its name in the outline" {
  expect selected_line(screen_after(down.repeat(28), studio_with(cascade(14))))
    .ends_with("└ Tip 200 50 100")
}

test "however deep a piece is, its row has its name, its mark and its figures" {
  var window = Window(studio_with(cascade(30)), columns: each(80, 100, 132))
  window.app.selected = each(1..=61)
  (line, app) = (selected_line(window.screen()), window.app)
  :piece(row) = app.review.lines[app.selected] else panic("a piece is selected")
  at = if row.at is some(position) { " {position}" } else { "" }
  expect line.contains("{row.name}{at} {row.string} {row.load}")
  expect line.contains("* ") == app.review.striking.has(row.name)
}

test "the pile is listed below the mobile" {
  expect selected_line(screen_after(down.repeat(5))) == "PILE"
  expect selected_line(screen_after(down.repeat(6))) == "Fin 50 7"
}
