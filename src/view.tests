// A Session runs the view with no terminal.
import extra/tui { Frame }
import ./samples { rod, shape, stocked, studio_with }
import ./studio { Studio }

const down = "\x1b[B"

// Returns the screen after these keys are typed.
fn screen_after(keys: Str, start: Studio = stocked()) -> Frame {
  var app = App.new(start), session = ui.Session.new((80, 24))
  session.send_keys(keys)
  session.render((edit provider) => with ui.View = edit provider { show(edit app) })
}

fn selected_line(frame: Frame) -> Text { ui.highlighted_text(frame).words().list().join(" ") }

test "the outline shows where a piece is tied, its string, its load and its balance point" {
  expect selected_line(screen_after(down.repeat(2))) == "└ Arm 500 50 44 55"
  expect screen_after("").text().contains("Every piece swings clear")
}

test "a rod that balances near its end is marked" {
  frame = screen_after("", studio_with(rod("Top", 200, [(0, shape("Sun", 96))])))
  expect selected_line(frame) == "Top 50 100 ! 4"
  expect frame.text().contains("! Top balances only 4 mm") and not frame.text().contains("clear")
}

test "the warnings about the selected piece are the ones that are shown" {
  top = rod("Top", 500, [
    (0, shape("A")),
    (1, shape("B")),
    (2, shape("C")),
    (499, shape("Y")),
    (500, shape("Z")),
  ])

  (at_top, at_z) =
    (screen_after("", studio_with(top)), screen_after(down.repeat(5), studio_with(top)))
  expect at_top.text().contains("4 warnings") and not at_top.text().contains("Y could strike Z")
  expect at_z.text().contains("* Y could strike Z")
  expect selected_line(at_z) == "└ * Z 500 50 100"
}

test "z gives the sketch the whole width, and brings the outline back" {
  expect not screen_after("z").text().contains("Outline")
    and screen_after("z").text().contains("Moon")
  expect screen_after("zz").text().contains("Outline")
}

test "the pile is listed below the mobile" {
  expect selected_line(screen_after(down.repeat(5))) == "PILE"
  expect selected_line(screen_after(down.repeat(6))) == "Fin 50 7"
}

test "an empty studio has nothing to call clear" {
  text = screen_after("", Studio.new()).text()
  expect text.contains("Nothing hangs") and not text.contains("clear")
}
