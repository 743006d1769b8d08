import ./samples { Seed, random_mobile, shape, stocked, studio_with }

test "a card that's accepted as it opens changes no measurement" (seed: Seed, measured: Shape) {
  start = studio_with(random_mobile(seed), [Piece { ..shape("Loose"), body: :shape(measured) }])
  for placed in start.all() {
    var studio = copy start
    for_piece(start, placed.piece.name).apply(edit studio)
    expect studio == start
  }
}

test "a rod takes the wire that's typed, and keeps its pieces" {
  var studio = stocked(), card = for_piece(studio, "Arm")
  card.typed[:wire] = "90"
  card.apply(edit studio)
  expect studio.rod("Arm") == Rod { ..stocked().rod("Arm"), wire: 90 }
}

test "a rod's card changes its own loop, and nothing else" (
  seed: Seed,
  loop_length: pieces.LoopLength,
) {
  start = studio_with(random_mobile(seed))
  for placed in start.all() {
    name = placed.piece.name
    :rod(was) = placed.piece.body else continue
    var studio = copy start, expected = copy start, card = for_piece(start, name)
    card.typed[:loop_length] = "{loop_length}"
    card.apply(edit studio)
    if loop_length != was.loop_length {
      expected.replace(name, Piece { ..placed.piece, body: :rod(Rod { ..was, loop_length }) })
    }

    expect studio == expected
  }
}

test "a blank name takes the first number that's free" {
  studio = studio_with(shape("Shape 1"), [shape("Shape 2"), shape("Shape 4")])
  expect for_new_shape(studio, :pile).piece_name() == "Shape 3"
}
