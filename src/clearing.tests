import ./pieces { Length, Position }
import ./samples { beam, pair, rod, shape, studio_with }
import ./warnings

fn cleared(mobile: Piece, name: Str, drop: Length? = none) -> Piece {
  var studio = studio_with(mobile, drop: drop)
  studio.clear(name)
  studio.mobile else panic("the mobile still hangs")
}

fn messages(mobile: Piece, drop: Length? = none) -> List<Text> {
  warnings.find(mobile, drop).map(warning => warning.message())
}

test "the wider piece is lowered past the narrower one, if the drop allows" {
  drop: Length? = each(none, 385)
  mobile = cleared(pair(), "Bar", drop)
  expect mobile == pair(sun_string: 185)
  expect swing.room_needed(mobile) == (320, 385) and messages(mobile, drop).is_empty()
}

test "the rod grows instead if that string would end below the drop" {
  mobile = cleared(pair(), "Bar", each(384, 300, 1))
  expect mobile == pair(170) and swing.room_needed(mobile) == (346, 300)
}

test "a rod grows only until a longer string can do the rest" {
  expect cleared(pair(60), "Bar") == pair(70, sun_string: 185)
}

fn row_of_three(strings: [Length; 3]) -> List<(Position, Piece)> {
  List.filled_by(
    3,
    index => (80 * index, shape(["A", "B", "C"][index], 50, 100, 100, strings[index])),
  )
}

test "a short string becomes 5 mm, and equals are taken from the left, whichever was hung first" {
  (before, after) = (row_of_three([3, 100, 100]), row_of_three([5, 110, 215]))
  expect cleared(rod("Row", 160, before), "Row") == rod("Row", 160, after)
  expect cleared(rod("Row", 160, before.reversed()), "Row") == rod("Row", 160, after.reversed())
}

test "a rod in the pile is cleared without regard to the drop, and keeps its row" {
  before = rod("Row", 160, row_of_three([3, 100, 100]))
  var studio = studio_with(pair(), [before, shape("Fin")], drop: 50)
  studio.clear("Row")
  after = rod("Row", 160, row_of_three([5, 110, 215]))
  expect studio == studio_with(pair(), [after, shape("Fin")], drop: 50)
}

test "clearing a lower rod leaves its clashes with other branches for the rod above" {
  lower = cleared(beam(pair()), "Bar")
  expect lower == beam(pair(sun_string: 185))
  expect messages(lower) == ["Star could strike Sun: their circles overlap by 1 mm."]

  whole = cleared(each(lower, beam(pair())), "Beam")
  expect whole == beam(Piece { ..pair(sun_string: 185), string: 325 })
  expect swing.room_needed(whole).1 == 710 and messages(whole).is_empty()
}

test "a piece that's below the drop already stays where it is" {
  mobile = cleared(beam(pair()), "Beam", 500)
  expect mobile == beam(pair(sun_string: 185), length: 210)
  expect messages(mobile, 500) == ["Star hangs 20 mm below the 500 mm drop."]
}

test "the drop is measured from the ceiling, and not from the chosen rod" {
  expect cleared(beam(pair()), "Bar", 485) == beam(pair(sun_string: 185))
  expect cleared(beam(pair()), "Bar", 484) == beam(pair(170))
}

test "the chosen rod keeps its own short string, and its turn among pieces tied at its place" {
  (before, after) = (Piece { ..pair(), string: 2 }, Piece { ..pair(sun_string: 185), string: 2 })
  expect cleared(rod("Top", 100, [(0, before), (0, shape("Twin", string: 1))]), "Bar")
    == rod("Top", 100, [(0, after), (0, shape("Twin", string: 1))])
}

test "pieces tied at one place are refused, and the rods below them are left as they were" {
  start = studio_with(beam(pair(), star_at: 200))
  var studio = copy start
  expect studio.clear("Beam") fails :same_place("Beam", "Star", "Bar")
  expect studio == start
}

test "short strings are refused if together they take a piece below the drop" {
  arm = rod("Arm", 100, [(50, shape("Sun", string: 3))], string: 3)
  top = rod("Top", 100, [(50, arm)])
  expect swing.room_needed(cleared(top, "Top", 100)).1 == 100
  expect cleared(top, "Top", 99) fails :short_string("Sun")
  expect cleared(top, "Top", each(97, 1)) fails :short_string("Arm")
}

fn twins(length: Length, width: Length, height: Length, string: Length = 50) -> Piece {
  rod("Top", length, [
    (0, shape("A", width: width, height: height)),
    (length, shape("B", width: width, height: height, string: string)),
  ])
}

test "a string may grow to 100 m, and no further" {
  expect cleared(twins(30, 40, 99_945), "Top") == twins(30, 40, 99_945, string: 100_000)
  expect cleared(twins(30, 40, 99_946), "Top") == twins(50, 40, 99_946)
}

test "a rod may grow to 100 m, and no further" {
  expect cleared(twins(10, 99_994, 40), "Top", 140) == twins(100_000, 99_994, 40)
  expect cleared(twins(11, 99_994, 40), "Top", 140) fails :no_length("Top", true)
}
