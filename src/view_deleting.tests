// Deleting pieces, and the question that's asked first.
import random
import ./pieces { Piece }
import ./samples { Seed, arm_under_star, low_under_top, pair, stocked, studio_with }
import ./studio { Studio }
import ./window {
  Window, after, app_after, delete, down, left, notice_after, right, screen_after, selected_line,
  studio_after, up,
}

test "a shape or a bare rod is deleted at once" {
  (mobile, name): (Piece, Str) = each((pair(), "Sun"), (low_under_top(5), "Low"))
  app = app_after("{down}x", studio_with(mobile))
  expect app.studio.find(name) is none and app.mode is :browsing
  expect app.notice == "Deleted {name}. Press u to undo."
}

test "x asks before it deletes a rod with pieces on it, and only y deletes" {
  (start, question) = (studio_with(pair(wire: 6)), "Delete Bar and the 2 pieces below it?")
  (asking, frame) = after(each("x", delete, "xqx\r"), start)
  expect frame.text().contains(question) and asking.studio.value == start

  (refused, shown) = after(each("xn", "x\x1b"), start)
  expect refused.studio.value == start and shown.text() == screen_after("", start).text()
  expect studio_after("+uxnU", start) == studio_after("+", start)

  expect studio_after("xy", start) == Studio.new()
  expect studio_after("xyu", start) == start
}

test "the question counts every level, in the mobile or the pile" {
  expect screen_after(each("x", "tx"), studio_with(arm_under_star(0)))
    .text()
    .contains("Delete Beam and the 4 pieces below it?")
  expect screen_after("{down}x{delete}", studio_with(pair(wire: 6)))
    .text()
    .contains("Delete Bar and the 1 piece below it?")
}

test "only y, n or Escape answers the question about deleting" {
  key: Text = each("{Char(u8(each(0..128)))}", up, down, left, right, delete, "\x1b[200~y\x1b[201~")
  (app, frame) = after("x{key}")
  expect (app.studio.value == stocked()) == (key != "y")
  is_answer = key is "y" | "n" | "\x1b"
  expect frame.text().contains("Delete Top and the 4 pieces") == not is_answer
}

test "a deleted rod comes back with all that hung from it" {
  expect notice_after("{down}{down}xy")
    == "Deleted Arm, and all that hung from it. Press u to undo."
  expect studio_after("{down}{down}xy").all().size == 4
  expect studio_after("{down}{down}xyu") == stocked()
  expect studio_after("{down}{down}xyuU") == studio_after("{down}{down}xy")
  expect notice_after("+u-U") == "There's nothing to redo."
}

// Redo is let off, since it only repeats what was answered.
test "whatever keys are pressed, only a yes takes more than one piece" (seed: Seed) {
  var window = Window()
  var frame = window.screen(), rng = random.new(seed)
  for _ in 0..40 {
    events = window.session.active_events()
    (event, count) = (events[rng.below(events.size)], window.app.studio.all().size)
    is_yes = event is :key(:char('y'), :plain) and frame.text().contains(" below it?")
    frame = window.send(event)
    if not is_yes and event is not :key(:char('U'), :plain) {
      expect window.app.studio.all().size >= count - 1
    }
  }
}

test "deleting a shape selects the line above, and undo selects the shape again" {
  var window = Window(studio_with(pair(wire: 6)))
  expect selected_line(window.press("{down}{down}x")) == "└ Sun 0 100 200"
  expect selected_line(window.press("=")) == "└ Sun 0 110 200"
  expect selected_line(window.press("uu")) == "└ * Moon 150 100 100"
}

test "deleting the top rod selects the ceiling, and redoing that doesn't ask again" {
  start = studio_with(pair(wire: 6))
  expect selected_line(screen_after("xy", start)) == "CEILING"
  expect notice_after("xy+", start) == "Select a piece first."

  undone = app_after("xy+u", start)
  expect undone.studio.value == start and undone.selected_name() == "Bar"

  redone = app_after("xy+uU", start)
  expect redone.studio.value == Studio.new() and redone.mode is :browsing
}
