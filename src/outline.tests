import ./samples { rod, shape, two_tiers }

test "each rod is followed by what hangs from it, from left to right" {
  top = rod("Root", 300, [(300, shape("Fin", 7)), (0, two_tiers())])
  expect rows(top).map(row => "{row.branch}{row.name} {row.load}") == [
    "Root 187",
    "├ Top 174",
    "│ ├ Sun 120",
    "│ └ Arm 44",
    "│   ├ Moon 30",
    "│   └ Star 10",
    "└ Fin 7",
  ]
}
