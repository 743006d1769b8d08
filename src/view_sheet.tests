// The sheet, as c shows it.
import ./samples { pair, rod, studio_with }
import ./window { down, enter_loop, notice_after, screen_after, selected_line, sheet_after }

test "c shows the sheet, which scrolls, and Escape goes back to the same piece" {
  expect screen_after("c").text().contains("Arm  200 mm  20 g/m")
  expect screen_after("c\x1b[F").text().contains("Hang Top from the ceiling")
  expect selected_line(screen_after("{down}c{down}\x1b{down}")) == "└ Arm 500 50 44 55"
  expect notice_after("tc").starts_with("There's nothing to cut")
}

test "the sheet that c shows has the warnings of the arrangement as it is now" {
  shortened = "[".repeat(35)
  text = screen_after("{shortened}c").text()
  expect text.contains("- Sun could strike") and not text.contains("clear")
  expect screen_after("{shortened}c\x1b{"u".repeat(35)}c")
    .text()
    .contains("Every piece swings clear")
}

test "the sheet's cut length follows the rod's length" {
  (keys, row): (Str, Str) = each(
    ("", "Bar  150 mm  170 mm"),
    ("]", "Bar  160 mm  180 mm"),
    ("]f", "Bar  160 mm  180 mm"),
    ("d384\rk", "Bar  170 mm  190 mm"),
  )

  expect sheet_after(enter_loop("10") + keys, studio_with(pair(wire: 6))).contains(row)
}

test "undoing the only loop takes the Cut column away, and redoing brings it back" {
  (start, keys) = (studio_with(pair(wire: 6)), enter_loop("10"))
  expect sheet_after("{keys}u", start).contains("Rod  Length   Wire")
  expect sheet_after("{keys}uU", start).contains("Rod  Length     Cut   Wire")
}

test "a loop in the pile leaves the sheet as it was" {
  spare = rod("Spare", 100, [], wire: 6, loop_length: 20)
  expect sheet_after("", studio_with(pair(wire: 6), [spare]))
    == sheet_after("", studio_with(pair(wire: 6)))
}

test "the line about cut lengths wraps at 80 columns, and none of it is lost" {
  text = screen_after("c", studio_with(pair(wire: 6, loop_length: 10))).text()
  expect text.contains("Cut each rod to its Cut length. Strings are finished lengths, so add what")
  expect text.contains("your knots take.")
}
