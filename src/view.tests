import random
import ./pieces { Length, LoopLength, Piece }
import ./samples { Seed, messages, pair, rod, shape, stocked, studio_with }
import ./studio { Studio }
import ./warnings
import ./window {
  Window, after, app_after, delete, down, enter_loop, erase, left, notice_after, right,
  screen_after, selected_line, sheet_after, studio_after, unwrapped, up,
}

test "the arrows slide a piece along its rod, and it stays selected as it passes another" {
  expect selected_line(screen_after("{down}{right}{right}")) == "├ Sun 20 50 120"
  expect selected_line(screen_after("{down.repeat(2)}{left.repeat(30)}{up}{right.repeat(25)}"))
    == "└ * Sun 250 50 120"
  expect notice_after("{down}{left}") == "Sun is at the end of Top."
  expect studio_after("{down}\r\t\t\t\t\t{erase}495\r{right}").get("Sun").spot == :rod("Top", 500)
  expect notice_after(left) == "Top isn't on a rod."
}

test "a string can be let out and taken in, but not to nothing" {
  expect selected_line(screen_after("++-")) == "Top 60 174 141"
  expect notice_after("-----") == "A string can't be 0 mm long."
  expect notice_after("-----{down}") == ""
}

test "a longer rod is heavier, and its pieces stay at its ends" {
  longer = studio_after("]".repeat(10))
  expect longer.rod("Top").hangers.map(hanger => hanger.at) == [0, 600]
  expect screen_after("]".repeat(10))
    .text()
    .contains("a 600 mm rod of 20 g/m wire, which weighs 12 g")
  expect notice_after("{down}]") == "Sun isn't a rod."
}

test "a flipped rod balances as far from its other end" {
  expect selected_line(screen_after("f")) == "Top 50 174 359"
}

test "shortening a rod brings a warning, and undoing it takes that away" {
  expect screen_after("[".repeat(35)).text().contains("Sun could strike")
  expect screen_after("[".repeat(35) + "u".repeat(35)).text() == screen_after("").text()
}

test "a deleted rod comes back with all that hung from it" {
  expect notice_after("{down}{down}xy")
    == "Deleted Arm, and all that hung from it. Press u to undo."
  expect studio_after("{down}{down}xy").all().size == 4
  expect studio_after("{down}{down}xyu") == stocked()
  expect studio_after("{down}{down}xyuU") == studio_after("{down}{down}xy")
  expect notice_after("+u-U") == "There's nothing to redo."
}

test "x asks before it deletes a rod with pieces on it, and only y deletes" {
  (start, question) = (studio_with(pair(wire: 6)), "Delete Bar and the 2 pieces below it?")
  (asking, frame) = after(each("x", delete, "xqx\r"), start)
  expect frame.text().contains(question) and asking.studio.value == start

  (refused, shown) = after(each("xn", "x\x1b"), start)
  expect refused.studio.value == start and shown.text() == screen_after("", start).text()
  expect studio_after("+uxnU", start) == studio_after("+", start)

  expect studio_after("xy", start) == Studio.new()
  expect studio_after("xyu", start) == start
}

test "the question counts every level, in the mobile or the pile" {
  expect screen_after(each("x", "tx"), studio_with(arm_under_star(0)))
    .text()
    .contains("Delete Beam and the 4 pieces below it?")
  expect screen_after("{down}x{delete}", studio_with(pair(wire: 6)))
    .text()
    .contains("Delete Bar and the 1 piece below it?")
}

test "a shape or a bare rod is deleted at once" {
  (mobile, name): (Piece, Str) = each((pair(), "Sun"), (low_under_top(5), "Low"))
  app = app_after("{down}x", studio_with(mobile))
  expect app.studio.find(name) is none and app.mode is :browsing
  expect app.notice == "Deleted {name}. Press u to undo."
}

test "undo goes all the way back after many changes, and what's redone can be undone again" {
  expect studio_after("+".repeat(200) + "u".repeat(200)) == stocked()
  expect studio_after("+fuuUUu") == studio_after("+")
}

test "a shape from the pile goes to a rod's left end, its right end, or its widest gap" {
  fin_to_spare = "{down.repeat(6)} {down} "
  expect selected_line(screen_after(fin_to_spare)) == "└ Fin 0 50 7"
  expect studio_after("{down} {down.repeat(6)} {up.repeat(2)} {down} ").get("Fin").spot
    == :rod("Spare", 100)
  expect studio_after("{down.repeat(6)} {up.repeat(6)} ").get("Fin").spot == :rod("Top", 250)
}

test "a piece that's put down on a shape hangs beside it" {
  expect studio_after("{down.repeat(6)} {up.repeat(2)}\r").get("Fin").spot == :rod("Arm", 100)
}

test "w swaps the carried piece with the selected one" {
  swapped = studio_after("{down} {down.repeat(5)}w")
  expect swapped.get("Fin").spot == :rod("Top", 0) and swapped.get("Sun").spot == :pile
}

test "a rod can't hang from its own branch, and is still carried after that" {
  app = app_after(" {down.repeat(2)} ")
  expect app.notice == "Arm hangs below Top." and app.mode == :carrying("Top")
}

test "a rod can't be swapped with a piece below it" {
  app = app_after(" {down.repeat(3)}w")
  expect app.notice == "Moon hangs below Top." and app.studio.value == stocked()
}

test "a piece stays where it was after Escape, or if it's put down on itself" {
  app = app_after(each("{down} {down}\x1b", "{down}  "))
  expect app.studio.value == stocked() and app.mode is :browsing
}

test "the whole mobile can be taken down, and another hung in its place" {
  expect screen_after("t").text().contains("Nothing hangs")
  expect studio_after("t{up} {up.repeat(3)} ").get("Spare").spot == :ceiling
  expect notice_after("{down.repeat(6)} {up.repeat(7)} ") == "Top already hangs from the ceiling."
}

test "a rod's card has its loop after its wire, and a shape's has none" {
  text = unwrapped(screen_after("\r", studio_with(pair(wire: 6, loop_length: 10))))
  expect text.contains("Loop 10 mm of wire at each end")
  expect text.words().filter(word => word is "Wire" | "Loop" | "Name") == ["Name", "Wire", "Loop"]
  expect not screen_after("{down}\r").text().contains("Loop")
}

test "a loop that's entered can be undone and redone" {
  (start, loop_length) = (studio_with(pair(wire: 6)), each(1, 10, 1000))
  keys = enter_loop("{loop_length}")
  expect studio_after(keys + each("", "uU"), start).mobile
    == pair(wire: 6, loop_length: loop_length)
  expect studio_after(keys + each("u", enter_loop("0")), start) == start
}

test "a rod's card refuses a loop that's out of range, and stays open" {
  (app, frame) =
    after(enter_loop(each("-1", "1001", "big", "1.5")), studio_with(pair(wire: 6, loop_length: 10)))
  expect frame.text().contains("Loop has to be a whole number from 0 to 1,000.")
  expect app.studio.mobile == pair(wire: 6, loop_length: 10)
}

test "a new rod starts with the loop of the rod that it hangs from, or else 0" {
  (keys, expected): (Text, Int) = each(
    ("r", 10),
    ("{down}r", 10),
    ("{down}a", 10),
    ("a", 0),
    ("{down.repeat(3)}r", 0),
    ("t{up.repeat(2)}r", 0),
  )

  start = studio_with(pair(wire: 6, loop_length: 10))
  expect app_after(keys, start).mode is :measuring(open) and open.text(:loop_length) == "{expected}"

  made = studio_after("{keys}\r90\r", start)
  expect made.rod("Rod 1").loop_length == expected and made.rod("Bar").loop_length == 10
}

test "a loop outlasts every change that isn't to its own field" {
  keys = each(
    "]",
    "[",
    "f",
    "+",
    "t",
    "k",
    "d384\rk",
    " {down.repeat(4)} ",
    " {down.repeat(4)}w",
    "{down}x",
    "{down}\r\t0\r",
    "\r\t0\t0\r",
  )

  start = studio_with(pair(wire: 6, loop_length: 10), [rod("Spare", 100, [], loop_length: 20)])
  changed = studio_after(keys, start)
  expect changed != start
  expect changed.rod("Bar").loop_length == 10 and changed.rod("Spare").loop_length == 20
}

test "the outline's load and balance point count a loop that's entered" {
  expect selected_line(screen_after(enter_loop("500"))) == "* Top 50 194 152"
}

// Arm passes under Star, whose bottom is 200 mm below Beam.
fn arm_under_star(loop_length: LoopLength, string: Length = 205) -> Piece {
  (ann, bob) = (shape("Ann", 50, string: 100), shape("Bob", 50, string: 100))
  arm = rod("Arm", 200, [(0, ann), (200, bob)], 6, string, loop_length)
  rod("Beam", 180, [(0, shape("Star", 150, 200, 100, 100)), (180, arm)], 6, 100)
}

test "a rod that passes 5 mm under a shape is clear only if it has no loops" {
  expect screen_after("", studio_with(arm_under_star(0))).text().contains(warnings.all_clear)

  mobile = arm_under_star(each(1, 20))
  expect messages(mobile) == ["Star could strike Arm: their circles overlap by 20 mm."]
  text = screen_after("", studio_with(mobile)).text()
  expect text.contains("├ * Star") and text.contains("└ * Arm")
  expect text.contains("445 mm tall, and 456 mm across")
}

test "k lowers a rod until its rings pass 5 mm under a shape" {
  (loop_length, string): (LoopLength, Length) = each((20, 212), (1, 206), (3, 206))
  (app, frame) = after("k", studio_with(arm_under_star(loop_length)))
  expect app.studio.value == studio_with(arm_under_star(loop_length, string))
  expect frame.text().contains(warnings.all_clear)
  expect sheet_after("k", studio_with(arm_under_star(1))).contains("Arm   200 mm  202 mm")
}

// Top and Low both have rings of 20 mm.
fn low_under_top(string: Length) -> Piece {
  (low, dot) = (rod("Low", 200, [], 25, string, 60), shape("Dot", 10, 20, 20, 100))
  rod("Top", 300, [(0, low), (300, dot)], 25, 100, 60)
}

test "a rod needs 5 mm between its rings and those of the rod that it hangs from" {
  string = each(5, 44)
  expect messages(low_under_top(string))
    == ["Low could strike Top: it hangs only {string} mm below it."]
  expect messages(low_under_top(45)).is_empty()
  expect studio_after("k", studio_with(low_under_top(string))) == studio_with(low_under_top(45))
}

test "k names the length that the rings need, if the drop doesn't allow it" {
  start = studio_with(low_under_top(5), drop: 140)
  (app, frame) = after("k", start)
  expect app.studio.value == start
  expect frame.text()
    .contains("Can't make Low's string 45 mm: what it carries would end below the drop.")
}

test "the keys fit on the bottom line, and ? explains the rest" {
  expect screen_after("").text().contains("q quit")
  expect screen_after("?").text().contains("flip the rod")
  expect studio_after("?xf\x1b") == stocked()
}

test "the whole list of keys fits 80 by 24" {
  text = screen_after("?").text()
  expect key_guide.all(((_, meaning)) => text.contains(meaning))
  expect text.contains("d       set the drop") and text.contains("k       clear the clashes")
  expect text.contains("! balances too near an end")
}

test "whatever keys are pressed, undo leads back to the start" (choices: List<u8>) {
  var window = Window()
  _ = window.screen()
  for choice in choices.first_items(60) {
    events = window.session.active_events()
    _ = window.send(events[choice % events.size])
  }

  for _ in choices { window.app.undo() }
  expect window.app.studio.value == stocked()
}

// Redo is let off, since it only repeats what was answered.
test "whatever keys are pressed, only a yes takes more than one piece" (seed: Seed) {
  var window = Window()
  var frame = window.screen(), rng = random.new(seed)
  for _ in 0..40 {
    events = window.session.active_events()
    (event, count) = (events[rng.below(events.size)], window.app.studio.all().size)
    is_yes = event is :key(:char('y'), :plain) and frame.text().contains(" below it?")
    frame = window.send(event)
    if not is_yes and event is not :key(:char('U'), :plain) {
      expect window.app.studio.all().size >= count - 1
    }
  }
}

test "only y, n or Escape answers the question about deleting" {
  key: Text = each("{Char(u8(each(0..128)))}", up, down, left, right, delete, "\x1b[200~y\x1b[201~")
  (app, frame) = after("x{key}")
  expect (app.studio.value == stocked()) == (key != "y")
  is_answer = key is "y" | "n" | "\x1b"
  expect frame.text().contains("Delete Top and the 4 pieces") == not is_answer
}

test "no key on any screen quits a changed example, unless it answers the question" {
  var window = Window()
  window.app.saving = :scratch
  _ = window.press("+{each("", " ", "s", "c", "?", "z", "x")}")
  events = window.session.active_events()
  _ = window.send(events[each(0..events.size)])
  expect not window.session.has_quit()
}

test "a screen of any size can be drawn" (columns: u8, rows: u8) {
  var window = Window(stocked(), columns, rows)
  expect window.screen().rows == rows
}
