import ./samples { rod, shape, two_tiers }

test "a string carries the shapes and the rods below it" {
  expect load(shape("Sun", 120)) == 120
  expect load(rod("Bare", 500, [])) == 10
  expect load(two_tiers()) == 10 + 120 + 4 + 30 + 10
}

test "a rod weighs the nearest whole gram, and never nothing" {
  expect load(rod("Rod", 124, [])) == 2
  expect load(rod("Rod", 125, [])) == 3
  expect load(rod("Rod", 1, [], wire: 1)) == 1
}
