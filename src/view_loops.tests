// A rod's loops: entering and keeping them, and the room that their rings take.
import ./pieces { Length, LoopLength }
import ./samples { arm_under_star, low_under_top, messages, pair, rod, shape, studio_with }
import ./warnings
import ./window {
  after, app_after, down, enter_loop, screen_after, selected_line, sheet_after, studio_after,
  unwrapped, up,
}

test "a rod's card has its loop after its wire, and a shape's has none" {
  text = unwrapped(screen_after("\r", studio_with(pair(wire: 6, loop_length: 10))))
  expect text.contains("Loop 10 mm of wire at each end")
  expect text.words().filter(word => word is "Wire" | "Loop" | "Name") == ["Name", "Wire", "Loop"]
  expect not screen_after("{down}\r").text().contains("Loop")
}

test "a loop that's entered can be undone and redone" {
  (start, loop_length) = (studio_with(pair(wire: 6)), each(1, 10, 1000))
  keys = enter_loop("{loop_length}")
  expect studio_after(keys + each("", "uU"), start).mobile
    == pair(wire: 6, loop_length: loop_length)
  expect studio_after(keys + each("u", enter_loop("0")), start) == start
}

test "a rod's card refuses a loop that's out of range, and stays open" {
  (app, frame) =
    after(enter_loop(each("-1", "1001", "big", "1.5")), studio_with(pair(wire: 6, loop_length: 10)))
  expect frame.text().contains("Loop has to be a whole number from 0 to 1,000.")
  expect app.studio.mobile == pair(wire: 6, loop_length: 10)
}

test "a new rod starts with the loop of the rod that it hangs from, or else 0" {
  (keys, expected): (Text, Int) = each(
    ("r", 10),
    ("{down}r", 10),
    ("{down}a", 10),
    ("a", 0),
    ("{down.repeat(3)}r", 0),
    ("t{up.repeat(2)}r", 0),
  )

  start = studio_with(pair(wire: 6, loop_length: 10))
  expect app_after(keys, start).mode is :measuring(open) and open.text(:loop_length) == "{expected}"

  made = studio_after("{keys}\r90\r", start)
  expect made.rod("Rod 1").loop_length == expected and made.rod("Bar").loop_length == 10
}

test "a loop outlasts every change that isn't to its own field" {
  keys = each(
    "]",
    "[",
    "f",
    "+",
    "t",
    "k",
    "d384\rk",
    " {down.repeat(4)} ",
    " {down.repeat(4)}w",
    "{down}x",
    "{down}\r\t0\r",
    "\r\t0\t0\r",
  )

  start = studio_with(pair(wire: 6, loop_length: 10), [rod("Spare", 100, [], loop_length: 20)])
  changed = studio_after(keys, start)
  expect changed != start
  expect changed.rod("Bar").loop_length == 10 and changed.rod("Spare").loop_length == 20
}

test "the outline's load and balance point count a loop that's entered" {
  expect selected_line(screen_after(enter_loop("500"))) == "* Top 50 194 152"
}

test "a rod that passes 5 mm under a shape is clear only if it has no loops" {
  expect screen_after("", studio_with(arm_under_star(0))).text().contains(warnings.all_clear)

  mobile = arm_under_star(each(1, 20))
  expect messages(mobile) == ["Star could strike Arm: their circles overlap by 20 mm."]
  text = screen_after("", studio_with(mobile)).text()
  expect text.contains("├ * Star") and text.contains("└ * Arm")
  expect text.contains("445 mm tall, and 456 mm across")
}

test "k lowers a rod until its rings pass 5 mm under a shape" {
  (loop_length, string): (LoopLength, Length) = each((20, 212), (1, 206), (3, 206))
  (app, frame) = after("k", studio_with(arm_under_star(loop_length)))
  expect app.studio.value == studio_with(arm_under_star(loop_length, string))
  expect frame.text().contains(warnings.all_clear)
  expect sheet_after("k", studio_with(arm_under_star(1))).contains("Arm   200 mm  202 mm")
}

test "a rod needs 5 mm between its rings and those of the rod that it hangs from" {
  string = each(5, 44)
  expect messages(low_under_top(string))
    == ["Low could strike Top: it hangs only {string} mm below it."]
  expect messages(low_under_top(45)).is_empty()
  expect studio_after("k", studio_with(low_under_top(string))) == studio_with(low_under_top(45))
}

test "k names the length that the rings need, if the drop doesn't allow it" {
  start = studio_with(low_under_top(5), drop: 140)
  (app, frame) = after("k", start)
  expect app.studio.value == start
  expect frame.text()
    .contains("Can't make Low's string 45 mm: what it carries would end below the drop.")
}

test "k clears a piece of a higher rod's rings by lengthening the string between them" {
  (ann, bob) = (shape("Ann", 10, 20, 20, 6), shape("Bob", 10, 20, 20, 100))
  (mid, dot) = (rod("Mid", 200, [(0, ann), (200, bob)], 25, 5), shape("Dot", 10, 20, 20, 100))
  top = rod("Top", 300, [(0, mid), (300, dot)], 25, 100, 60)
  expect messages(top) == [
    "Mid could strike Top: it hangs only 5 mm below it.",
    "Ann could strike Top: it hangs only 11 mm below it.",
  ]

  app = app_after("k", studio_with(top))
  expect app.studio.get("Mid").piece.string == 25 and app.studio.get("Ann").piece.string == 6
  expect app.notice == "Cleared Top: 1 string and 0 rods grew. Press u to undo."
  expect app.review.warnings.is_empty()
}
