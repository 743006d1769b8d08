import ./pieces { Position }
import ./samples { messages, rod, shape, two_tiers }

test "a sound mobile has no warnings" { expect find(two_tiers(), none).is_empty() }

test "a rod is flagged at any depth, with the end that it's near" {
  low = rod("Low", 200, [(0, shape("Feather", 1)), (200, shape("Anvil", 500))])
  expect messages(rod("Top", 600, [(0, low)])) == [
    "Top balances at 7 mm, less than 60 mm from its left end.",
    "Low balances at 199 mm, less than 20 mm from its right end.",
  ]
}

test "a mark at the middle of a short rod doesn't hide which end is too near" {
  // It balances 10.2 mm from its left end, and 9.8 mm from its right.
  hung: List<(Position, Piece)> = [(0, shape("A", 100, 2)), (20, shape("B", 105, 2))]
  expect messages(rod("Top", 20, hung))
    == ["Top balances just under 10 mm from its right end, which is too near."]
}

// The weights slide the balance point from one end to the other, across both limits.
test "whatever a warning says about a rod's end is true of its mark" {
  (length, grams) = (each(1, 15, 19, 20, 21, 100, 101, 295), each(1..=300))
  top = rod("Top", length, [(0, shape("A", grams)), (length, shape("B", 301 - grams))])
  :rod(body) = top.body else panic("it's a rod")
  (point, limit) = (balance.point(body), balance.end_room(body))
  if not point.is_near_end { return }

  (message, end) = (messages(top)[0], point.nearer_end.name)
  from_end = if end == "left" { point.mark } else { length - point.mark }
  if message == "Top balances at {point.mark} mm, less than {limit} mm from its {end} end." {
    expect from_end < limit
  } else {
    expect message == "Top balances just under {limit} mm from its {end} end, which is too near."
    expect from_end == limit
  }
}

test "a clash names both pieces, and says by how much" {
  expect messages(rod("Top", 30, [(0, shape("Sun")), (30, shape("Moon"))]))
    == ["Sun could strike Moon: their circles overlap by 10 mm."]
  expect messages(rod("Top", 23, [(0, shape("Sun")), (23, shape("Moon", string: 200))]))
    == ["Sun could strike Moon's string: their circles are only 3 mm apart."]
}

test "a piece needs 5 mm below the rod that it hangs from" {
  expect messages(rod("Top", 400, [(200, rod("Arm", 300, [], string: 5))])).is_empty()
  tight = rod("Top", 400, [(200, rod("Arm", 300, [], string: 4))])
  expect messages(tight) == ["Arm could strike Top: it hangs only 4 mm below it."]
  expect striking(find(tight, none)) == Set.of(["Arm", "Top"])
}

fn stack(top_loop: pieces.LoopLength, low_loop: pieces.LoopLength, string: Length) -> Piece {
  low = rod("Low", 100, [], string: string, loop_length: low_loop)
  rod("Top", 400, [(200, rod("Mid", 300, [(150, low)], string: 2))], loop_length: top_loop)
}

test "a ring can bring a piece up to a rod that's higher than its own" {
  mid = "Mid could strike Top: it hangs only 2 mm below it."
  expect messages(stack(60, 0, 22)) == [mid, "Low could strike Top: it hangs only 24 mm below it."]
  expect striking(find(stack(60, 0, 22), none)) == Set.of(["Top", "Mid", "Low"])
  expect messages(stack(60, 0, 23)) == [mid]
  expect messages(stack(0, 60, 22)).has("Low could strike Top: it hangs only 24 mm below it.")
  expect messages(stack(0, 0, 1)) == [mid, "Low could strike Mid: it hangs only 1 mm below it."]
}

test "a ring doesn't count toward the drop" {
  expect messages(rod("Bare", 100, [], loop_length: 60), 50).is_empty()
}

test "only the pieces in a clash are striking" {
  found =
    find(rod("Top", 500, [(0, shape("Sun")), (30, shape("Moon")), (500, shape("Star"))]), none)
  expect striking(found) == Set.of(["Sun", "Moon"])
  expect found[0].is_about("Moon") and not found[0].is_about("Star")
}

test "a piece is named and marked when only its string could be struck" {
  (long, short) = (shape("Long", string: 200), shape("Short"))
  expect messages(rod("Top", 21, [(0, long), (19, short)])).last()
    == "Long's string could strike Short: their circles overlap by 1 mm."
  (left, right) = each((long, short), (short, long))
  expect striking(find(rod("Top", 21, [(0, left), (19, right)]), none)) == Set.of(["Long", "Short"])
}

test "a warning is about the pieces that it names, and no others" {
  [near_end, clash] = find(rod("Top", 500, [(0, shape("Sun")), (30, shape("Moon"))]), none)[..]
    else panic("there should be two warnings")
  names: List<Text> = ["Top", "Sun", "Moon"]
  expect names.filter(name => near_end.is_about(name)) == ["Top"]
  expect names.filter(name => clash.is_about(name)) == ["Sun", "Moon"]
}

test "a mobile may reach the drop, and past it has one warning, about its lowest piece" {
  expect messages(two_tiers(), 190).is_empty()
  expect messages(two_tiers(), 189) == ["Moon hangs 1 mm below the 189 mm drop."]
  expect messages(two_tiers(), 1) == ["Moon hangs 189 mm below the 1 mm drop."]
  expect messages(rod("Bare", 100, []), 20) == ["Bare hangs 30 mm below the 20 mm drop."]

  found = find(two_tiers(), 1)
  expect found[0].is_about("Moon") and not found[0].is_about("Star") and striking(found).is_empty()
}

test "of the lowest pieces, the first in the outline is named, whichever was hung first" {
  arm = rod("Arm", 100, [(50, shape("Left"))])
  hung: List<(Position, Piece)> = [(0, arm), (500, shape("Right", string: 100))]
  expect messages(rod("Top", 500, each(hung, hung.reversed())), 100)
    == ["Left hangs 90 mm below the 100 mm drop."]
}
