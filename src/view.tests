// The list of keys, and what holds on every screen. Each of the other subjects has its own
// view_*.tests, and window.tests has their helpers.
import ./samples { stocked }
import ./window { Window, screen_after, studio_after }

test "the keys fit on the bottom line, and ? explains the rest" {
  expect screen_after("").text().contains("q quit")
  expect screen_after("?").text().contains("flip the rod")
  expect studio_after("?xf\x1b") == stocked()
}

test "the whole list of keys fits 80 by 24" {
  text = screen_after("?").text()
  expect key_guide.all(((_, meaning)) => text.contains(meaning))
  expect text.contains("d       set the drop") and text.contains("k       clear the clashes")
  expect text.contains("! balances too near an end")
}

test "whatever keys are pressed, undo leads back to the start" (choices: List<u8>) {
  var window = Window()
  _ = window.screen()
  for choice in choices.first_items(60) {
    events = window.session.active_events()
    _ = window.send(events[choice % events.size])
  }

  for _ in choices { window.app.undo() }
  expect window.app.studio.value == stocked()
}

test "no key on any screen quits a changed example, unless it answers the question" {
  var window = Window()
  window.app.saving = :scratch
  _ = window.press("+{each("", " ", "s", "c", "?", "z", "x")}")
  events = window.session.active_events()
  _ = window.send(events[each(0..events.size)])
  expect not window.session.has_quit()
}

test "a screen of any size can be drawn" (columns: u8, rows: u8) {
  var window = Window(stocked(), columns, rows)
  expect window.screen().rows == rows
}
