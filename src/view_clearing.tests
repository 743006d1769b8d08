// What k takes, and what it says. clearing.tests has the lengths that it chooses.
import ./samples { beam, pair, rod, shape, studio_with }
import ./studio { Studio }
import ./warnings
import ./window { after, down, notice_after, screen_after, selected_line, studio_after, up }

test "k clears the selected rod, a shape's rod or the top rod, and the selection stays" {
  line = each(0..=3)
  (app, frame) = after("{up}{down.repeat(line)}k", studio_with(pair()))
  expect app.studio.mobile == pair(sun_string: 185) and app.selected == line
  expect frame.text().contains("Cleared Bar: 1 string and 0 rods grew.")
  expect frame.text().contains("385 mm tall, and 320 mm across")
  expect frame.text().contains(warnings.all_clear)
}

test "k says so if there's no rod" {
  expect notice_after("{down.repeat(5)}k") == "There's no rod here to clear."
  expect notice_after("k", Studio.new()) == "There's no rod here to clear."
  expect notice_after("{down.repeat(6)}k") == "There's no rod to clear: Fin isn't on one."
  expect notice_after(each("k", "{up}k"), studio_with(shape("Sun")))
    == "There's no rod to clear: Sun isn't on one."
}

test "k keeps to the drop that was typed, and the outline has the longer rod's balance point" {
  expect selected_line(screen_after("d384\rk", studio_with(pair()))) == "Bar 100 304 57"
  expect selected_line(screen_after("k", studio_with(pair(60)))) == "Bar 100 302 23"

  frame = screen_after("d500\rk", studio_with(beam(pair())))
  expect selected_line(frame) == "Beam 100 459 140"
  expect frame.text().contains("Cleared Beam: 1 string and 1 rod grew.")
  expect frame.text().contains("1 warning,") and frame.text().contains("Star hangs 20 mm below")
}

test "k on a lower rod, or one of its shapes, goes no higher, in the mobile or the pile" {
  keys = "{each("", "t")}{down.repeat(each(2..=4))}"
  expect studio_after("{keys}k", studio_with(beam(pair())))
    == studio_after(keys, studio_with(beam(pair(sun_string: 185))))
}

test "a string that's made 5 mm and then lowered further counts once" {
  start = studio_with(rod("Top", 30, [(0, shape("A", string: 1)), (30, shape("B", string: 1))]))
  expect notice_after("k", start) == "Cleared Top: 2 strings and 0 rods grew. Press u to undo."
}

test "a second k has nothing to clear, and one u takes the first back" {
  start = studio_with(each(pair(), beam(pair(60))))
  expect notice_after("kk", start).starts_with("There's nothing to clear")
  expect studio_after("kku", start) == start
  expect studio_after("+ukU") == studio_after("+")
}

test "a refusal says why, and leaves undo and redo as they were" {
  (start, message): (Studio, Str) = each(
    (
      studio_with(beam(pair(), star_at: 200)),
      "Can't clear Beam: Star and Bar are tied at the same place.",
    ),
    (
      studio_with(pair(sun_string: 3), drop: 204),
      "Can't make Sun's string 5 mm: what it carries would end below the drop.",
    ),
    (
      studio_with(beam(pair(), length: 9000, star_at: 8999)),
      "Can't clear Beam: no length up to 100 m is enough.",
    ),
    (
      studio_with(beam(pair(), length: 1000, star_at: 999), drop: 500),
      "Can't clear Beam within the drop: no length up to 100 m is enough.",
    ),
  )

  (app, frame) = after("k", start)
  expect frame.text().contains(message) and app.studio.value == start
  expect notice_after("ku", start) == "There's nothing to undo."
  expect studio_after("+ukU", start) == studio_after("+", start)
}
