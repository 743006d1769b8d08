// Setting the drop, and what the screen says about it.
import ./samples { shape, stocked, studio_with }
import ./warnings
import ./window { after, app_after, down, erase, notice_after, screen_after, studio_after, up }

test "d sets the drop, which can be undone and redone, and a blank removes it" {
  expect studio_after("d500\r").drop == 500
  expect studio_after("d500\ru") == stocked()
  expect studio_after("d500\ruU").drop == 500
  expect studio_after("d500\ruUd{erase}{each("", "  ")}\r") == stocked()
  expect studio_after("d1\r").drop == 1 and studio_after("d100000\r").drop == 100_000
}

test "the drop's card refuses what isn't a length, and stays open" {
  (app, frame) = after("d{each("0", "100001", "low", "-5", "1.5")}\r")
  expect frame.text().contains("Drop has to be a whole number from 1 to 100,000.")
  expect app.studio.value == stocked()
}

test "a drop that's canceled or left as it was is nothing to undo" {
  expect notice_after(each("d\ru", "d500\x1bu", "d500\rd\ruu")) == "There's nothing to undo."
}

test "setting the drop leaves the selection where it was, even on a heading" {
  line = each(0..=8)
  app = app_after("{up}{down.repeat(line)}d500\r")
  expect app.selected == line and app.studio.drop == 500 and app.mode is :browsing
}

test "the drop blocks no change by hand, and outlasts each" {
  keys = each("+", "]", "f", "t", "xy", "a\r900\r", "s\r9\r20\r30\r", "{down} {down.repeat(5)}w")
  var expected = studio_after(keys)
  expected.drop = 1
  expect studio_after("d1\r{keys}") == expected
}

test "the screen shows the drop when there is one, even with nothing hanging" {
  expect not screen_after("").text().contains("drop")
  expect screen_after(each("", "z", "t"), studio_with(shape("Sun"), drop: 90))
    .text()
    .contains("0 warnings, with a 90 mm drop")
}

test "a mobile that's too tall is warned of, on the screen and on the sheet" {
  text = screen_after(each("+", "+c"), studio_with(shape("Sun"), drop: 90)).text()
  expect text.contains("Sun hangs 10 mm below the 90 mm drop.")
  expect not text.contains("* Sun") and not text.contains("clear")
}

test "the drop doesn't apply to the pile" {
  studio = studio_with(shape("Sun"), [shape("Long", string: 900)], drop: 90)
  expect screen_after("", studio).text().contains(warnings.all_clear)
}
