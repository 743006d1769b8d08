// Adding and changing pieces on a card.
import ./pieces { Piece, Position, Shape }
import ./samples { pair, rod, shape, stocked, studio_with }
import ./studio { Studio }
import ./window {
  Window, after, down, erase, notice_after, right, screen_after, selected_line, studio_after,
  unwrapped, up,
}

test "a mobile is built from nothing, with Enter leading through each card" {
  (app, frame) = after("rTop\r300\rsSun\r200\r50\r60\rs\r100\r40\r40\r", Studio.new())
  hung: List<(Position, Piece)> = [
    (0, shape("Sun", 200, 50, 60, 100)),
    (300, shape("Shape 1", string: 100)),
  ]
  expect app.studio.mobile == rod("Top", 300, hung, wire: 25, string: 100)
  expect selected_line(frame) == "└ Shape 1 300 100 100"
}

test "a new shape can go straight to the pile, in another form" {
  fin = studio_after("{down.repeat(6)}sWing\r9\r20\r30{down}{down}{right}\r").get("Wing").piece
  expect fin.body == :shape(Shape { grams: 9, width: 20, height: 30, form: :leaf })
}

test "a rod is added above a piece, with the wire of the rod that it hangs from" {
  changed = studio_after("{down}a\r150\r")
  expect changed.get("Rod 1").spot == :rod("Top", 0) and changed.rod("Rod 1").wire == 20
  expect changed.get("Sun").spot == :rod("Rod 1", 0)
  expect studio_after("a\r900\r").get("Top").spot == :rod("Rod 1", 0)
}

test "a rod's card changes its name, length and place, and keeps what hangs from it" {
  changed = studio_after("{down}{down}\r{erase}Wing\t{erase}400\t\t\t\t{erase}450\r")
  expect changed.get("Wing").spot == :rod("Top", 450)
    and changed.get("Star").spot == :rod("Wing", 400)
}

test "a card that's canceled or left as it was is nothing to undo" {
  expect notice_after(each("{down}\r\ru", "sq\r5\x1bu")) == "There's nothing to undo."
}

test "a mistake keeps the card open, and says what's wrong" {
  (app, frame) = after("s\r{each("0", "-1", "1.5", "1000001", "99999999999999999999")}\r")
  expect frame.text().contains("Weight has to be a whole number from 1 to 1,000,000.")
  expect app.studio.value == stocked()
}

test "a name that's taken, or a place past the rod's end, changes nothing" {
  expect screen_after("r Moon \r100\r").text().contains("Another piece is called Moon.")
  past_end = "{down}\rny\t\t\t\t\t{erase}501\r"
  expect screen_after(past_end).text().contains("Top is only 500 mm long.")
  expect studio_after(past_end) == stocked()
  expect notice_after("{up}s").starts_with("Top already hangs from the ceiling.")
}

test "a rod that's added above one in the pile takes its row, and isn't tied to anything" {
  (star, fin) = (shape("Star", 150, 100, 100, 100), shape("Fin", 7, string: 100))
  var window = Window(studio_with(star, [pair(wire: 6), fin]))
  expect unwrapped(window.screen())
    .contains("The mobile has no warnings, but there are pieces marked * or ! in the pile.")

  text = unwrapped(window.press("{down}{down}a"))
  expect text.contains("New rod above Bar") and text.contains("Wire 25 g for each metre")
  expect not text.contains("Tied at")

  expect selected_line(window.press("\r400\r")) == "Rod 1 100 311 ! 6"
  expect window.app.studio.pile == [rod("Rod 1", 400, [(0, pair(wire: 6))], 25, 100), fin]
}

test "an empty field is no mistake, but has to be filled, and a blank name keeps the old one" {
  var window = Window(studio_with(pair(wire: 6)))
  text = unwrapped(window.press("{down}{down}\r{erase}\t\t\t\t\t{erase}\r"))
  expect text.contains("Change Moon") and text.contains("Enter goes on to what's missing")
  expect unwrapped(window.press("x\r"))
    .contains("Tied at has to be a whole number from 0 to 100,000.")

  _ = window.press("{erase}120\r")
  expect window.app.mode is :browsing and window.app.studio.mobile == pair(wire: 6, moon_at: 120)
  expect selected_line(window.press("{up}{up}")) == "Bar 100 301 40"
}
