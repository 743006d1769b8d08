import ./samples { shape }

fn tied_at(length: Length, places: [Position]) -> Rod {
  Rod { length, wire: 20, hangers: places.map(at => Hanger { at, piece: shape("At {at}") }) }
}

test "pieces keep their places in proportion, to the nearest millimetre" {
  shortened = tied_at(300, [0, 100, 200, 300]).with_length(100)
  expect shortened.hangers.map(hanger => "{hanger.piece.name}: {hanger.at}")
    == ["At 0: 0", "At 100: 33", "At 200: 67", "At 300: 100"]
}

test "a flip puts each piece as far from the other end" {
  expect tied_at(300, [0, 100, 290]).flipped().hangers.map(hanger => hanger.at) == [300, 200, 10]
}

test "once the ends are taken, a piece goes to the middle of the widest gap" {
  expect tied_at(300, [300, 0, 250, 50]).free_position() == 150
  expect tied_at(300, [0, 200, 300]).free_position() == 100
  expect tied_at(300, [0, 100, 300]).free_position() == 200
}

test "a rod keeps its loop at any length, and when it's flipped" (length: Length) {
  looped = Rod { ..tied_at(300, [0, 100]), loop_length: 10 }
  expect looped.with_length(length).loop_length == 10 and looped.flipped().loop_length == 10
}
