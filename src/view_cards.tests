// Adding and changing pieces on a card.
import ./pieces { Piece, Position, Shape }
import ./samples { rod, shape, stocked }
import ./studio { Studio }
import ./window {
  after, down, erase, notice_after, right, screen_after, selected_line, studio_after, up,
}

test "a mobile is built from nothing, with Enter leading through each card" {
  (app, frame) = after("rTop\r300\rsSun\r200\r50\r60\rs\r100\r40\r40\r", Studio.new())
  hung: List<(Position, Piece)> = [
    (0, shape("Sun", 200, 50, 60, 100)),
    (300, shape("Shape 1", string: 100)),
  ]
  expect app.studio.mobile == rod("Top", 300, hung, wire: 25, string: 100)
  expect selected_line(frame) == "└ Shape 1 300 100 100"
}

test "a new shape can go straight to the pile, in another form" {
  fin = studio_after("{down.repeat(6)}sWing\r9\r20\r30{down}{down}{right}\r").get("Wing").piece
  expect fin.body == :shape(Shape { grams: 9, width: 20, height: 30, form: :leaf })
}

test "a rod is added above a piece, with the wire of the rod that it hangs from" {
  changed = studio_after("{down}a\r150\r")
  expect changed.get("Rod 1").spot == :rod("Top", 0) and changed.rod("Rod 1").wire == 20
  expect changed.get("Sun").spot == :rod("Rod 1", 0)
  expect studio_after("a\r900\r").get("Top").spot == :rod("Rod 1", 0)
}

test "a rod's card changes its name, length and place, and keeps what hangs from it" {
  changed = studio_after("{down}{down}\r{erase}Wing\t{erase}400\t\t\t\t{erase}450\r")
  expect changed.get("Wing").spot == :rod("Top", 450)
    and changed.get("Star").spot == :rod("Wing", 400)
}

test "a card that's canceled or left as it was is nothing to undo" {
  expect notice_after(each("{down}\r\ru", "sq\r5\x1bu")) == "There's nothing to undo."
}

test "a mistake keeps the card open, and says what's wrong" {
  (app, frame) = after("s\r{each("0", "-1", "1.5", "1000001", "99999999999999999999")}\r")
  expect frame.text().contains("Weight has to be a whole number from 1 to 1,000,000.")
  expect app.studio.value == stocked()
}

test "a name that's taken, or a place past the rod's end, changes nothing" {
  expect screen_after("r Moon \r100\r").text().contains("Another piece is called Moon.")
  past_end = "{down}\rny\t\t\t\t\t{erase}501\r"
  expect screen_after(past_end).text().contains("Top is only 500 mm long.")
  expect studio_after(past_end) == stocked()
  expect notice_after("{up}s").starts_with("Top already hangs from the ceiling.")
}
