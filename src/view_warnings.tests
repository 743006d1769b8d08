// The warnings that the screen lists, and the marks that go with them.
import ./pieces { Grams }
import ./samples { Seed, pair, random_mobile, rod, shape, studio_with }
import ./studio { Studio }
import ./warnings
import ./window {
  Window, down, erase, screen_after, selected_line, sheet_after, studio_after, warning_lines,
}

fn lopsided(sun_grams: Grams) -> Studio {
  (sun, moon) = (shape("Sun", sun_grams, string: 100), shape("Moon", 20, string: 100))
  studio_with(rod("Bar", 300, [(0, sun), (300, moon)], wire: 6, string: 100))
}

test "a flagged rod whose mark is at the limit is said to balance just under it" {
  (keys, end, mark): (Str, Str, Int) = each(("", "left", 30), ("f", "right", 270))
  message = "Bar balances just under 30 mm from its {end} end, which is too near."
  (frame, sheet) = (screen_after(keys, lopsided(190)), sheet_after(keys, lopsided(190)))
  expect frame.text().contains(message) and sheet.contains(message)
  expect selected_line(frame) == "Bar 100 212 ! {mark}"
  expect sheet.contains("It balances at {mark} mm, which is TOO NEAR THE END.")

  plain = "Bar balances at 28 mm, less than 30 mm from its left end."
  expect screen_after(each("", "c"), lopsided(200)).text().contains(plain)
}

test "a mobile with a clash isn't called clear, though its rods balance well" {
  text = screen_after("", studio_with(rod("Top", 30, [(0, shape("A")), (30, shape("B"))]))).text()
  expect text.contains("1 warning") and text.contains("* A could strike B")
  expect not text.contains("clear")
}

test "the warnings about the selected piece are the ones that are shown" {
  top = rod("Top", 500, [
    (0, shape("A")),
    (1, shape("B")),
    (2, shape("C")),
    (499, shape("Y")),
    (500, shape("Z")),
  ])

  (at_top, at_z) =
    (screen_after("", studio_with(top)), screen_after(down.repeat(5), studio_with(top)))
  expect at_top.text().contains("4 warnings") and not at_top.text().contains("Y could strike Z")
  expect at_z.text().contains("* Y could strike Z")
  expect selected_line(at_z) == "└ * Z 500 50 100"
}

test "pieces that overlap on a rod in the pile aren't called clear" {
  crowded = rod("Spare", 30, [(0, shape("A")), (30, shape("B"))])
  text = screen_after("", studio_with(shape("Sun"), [crowded])).text()
  expect not text.contains("clear")
  expect text.contains("* A") and text.contains("* B")
}

test "a piece has the same marks in the pile as on the ceiling, and then nothing is all clear" (
  seed: Seed,
) {
  branch = random_mobile(seed)
  (hung, piled) = (studio_with(branch), studio_with(shape("Sun"), [branch]))
  for index, _ in hung.all() {
    expect selected_line(screen_after(down.repeat(index + 2), piled))
      == selected_line(screen_after(down.repeat(index), hung))
  }

  expect screen_after("", piled).text().contains("clear") == warnings.find(branch, none).is_empty()
}

test "an empty studio has nothing to call clear" {
  text = screen_after("", Studio.new()).text()
  expect text.contains("Nothing hangs") and not text.contains("clear")
}

test "each kind of warning has its place on the sheet, and its mark and its pieces on the screen" {
  low = "Sun hangs 50 mm below the 250 mm drop."
  near_end = "Bar balances at 2 mm, less than 15 mm from its left end."
  near_rod = "Moon could strike Bar: it hangs only 3 mm below it."
  clash = "Sun's string could strike Moon: their circles overlap by 55 mm."

  // Moon is tied at 5, on a 3 mm string.
  start =
    studio_after("{down}{down}\r\t\t\t\t{erase}3\t{erase}5\rd250\r", studio_with(pair(wire: 6)))

  expect sheet_after("", start)
    .contains("WARNINGS\n- {low}\n- {near_end}\n- {near_rod}\n- {clash}\n\n")

  var window = Window(start)
  text = window.screen().text()
  expect text.contains("4 warnings, with a 250 mm drop")
  expect text.contains("│* Bar") and text.contains("├ * Sun") and text.contains("└ * Moon")
  expect warning_lines(window.screen()) == ["! {near_end}", "* {near_rod}", "↓ {low}"]
  expect warning_lines(window.press(down)) == ["↓ {low}", "* {clash}", "! {near_end}"]
  expect warning_lines(window.press(down)) == ["* {near_rod}", "* {clash}", "↓ {low}"]
}
