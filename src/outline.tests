import ./samples { Seed, random_mobile, rod, shape, stocked, studio_with, two_tiers }

test "each rod is followed by what hangs from it, from left to right" {
  top = rod("Root", 300, [(300, shape("Fin", 7)), (0, two_tiers())])
  expect rows(top).map(row => "{row.branch}{row.name} {row.load}") == [
    "Root 187",
    "├ Top 174",
    "│ ├ Sun 120",
    "│ └ Arm 44",
    "│   ├ Moon 30",
    "│   └ Star 10",
    "└ Fin 7",
  ]
}

test "each piece has one row, with its own place, string, load and balance point" (seed: Seed) {
  studio = studio_with(random_mobile(seed), stocked().pile + [two_tiers()])
  shown = lines(studio).filter_map(line => if line is :piece(row) { row } else { none })
  expect shown.map(row => row.name).sorted() == studio.all().map(each => each.piece.name).sorted()
  for row in shown {
    placed = studio.get(row.name)
    expect row.at == if placed.spot is :rod(_, at) { at } else { none }
    expect row.string == placed.piece.string and row.load == balance.load(placed.piece)
    expect row.point == if placed.piece.body is :rod(body) { balance.point(body) } else { none }
  }
}
