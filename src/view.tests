// A Session runs the view with no terminal.
import extra/tui { Frame }
import ./pieces { Piece }
import ./samples { rod, shape, two_tiers }

const down = "\x1b[B"
const end = "\x1b[F"

// Returns the screen after these keys are typed.
fn screen_after(keys: Str, mobile: Piece = two_tiers()) -> Frame {
  var app = App.new(mobile), session = ui.Session.new((80, 24))
  session.send_keys(keys)
  session.render((edit provider) => with ui.View = edit provider { show(edit app) })
}

fn selected_line(frame: Frame) -> Text { ui.highlighted_text(frame).words().list().join(" ") }

test "the outline shows where a piece is tied, its string, its load and its balance point" {
  expect selected_line(screen_after(down.repeat(2))) == "└ Arm 500 50 44 55"
  expect screen_after("").text().contains("Every piece swings clear")
}

test "a rod that balances near its end is marked" {
  frame = screen_after("", rod("Top", 200, [(0, shape("Sun", 96))]))
  expect selected_line(frame) == "Top 50 100 ! 4"
  expect frame.text().contains("! Top balances only 4 mm") and not frame.text().contains("clear")
}

test "the warnings about the selected piece are the ones that are shown" {
  crowded = rod("Top", 500, [
    (0, shape("A")),
    (1, shape("B")),
    (2, shape("C")),
    (499, shape("Y")),
    (500, shape("Z")),
  ])
  expect screen_after("", crowded).text().contains("4 warnings")
  expect not screen_after("", crowded).text().contains("Y could strike Z")
  expect screen_after(end, crowded).text().contains("* Y could strike Z")
  expect selected_line(screen_after(end, crowded)) == "└ Z * 500 50 100"
}

test "z gives the sketch the whole width, and brings the outline back" {
  expect not screen_after("z").text().contains("Outline")
    and screen_after("z").text().contains("Moon")
  expect screen_after("zz").text().contains("Outline")
}
