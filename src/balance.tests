import ./pieces { Grams, Length, Position }
import ./samples { rod, shape, two_tiers }

test "a string carries the shapes and the rods below it" {
  expect load(shape("Sun", 120)) == 120
  expect load(rod("Bare", 500, [])) == 10
  expect load(two_tiers()) == 10 + 120 + 4 + 30 + 10
}

test "a rod weighs the nearest whole gram, and never nothing" {
  expect load(rod("Rod", 124, [])) == 2
  expect load(rod("Rod", 125, [])) == 3
  expect load(rod("Rod", 1, [], wire: 1)) == 1
}

test "a rod's loops weigh too, and the whole wire is rounded once" {
  expect load(rod("Rod", 500, [], loop_length: 50)) == 12
  expect load(rod("Rod", 104, [], loop_length: 10)) == 2
  expect load(rod("Rod", 105, [], loop_length: 10)) == 3
  expect load(rod("Rod", 100_000, [], wire: 100_000, loop_length: 1000)) == 10_200_000
}

fn point_of(piece: Piece) -> Balance {
  :rod(body) = piece.body else panic("it isn't a rod")
  point(body)
}

// A rod of 1 g, with a shape at each end.
fn seesaw(length: Length, left: Grams, right: Grams) -> Balance {
  point_of(rod("Rod", length, [(0, shape("L", left)), (length, shape("R", right))], wire: 1))
}

test "the rod's own weight moves its balance point" {
  hung: List<(Position, Piece)> = [(0, shape("Heavy", 200)), (300, shape("Light", 100))]
  expect point_of(rod("Thin", 300, hung, wire: 1)).mark == 100

  // (100 g * 300 mm + 300 g * 150 mm) / 600 g
  expect point_of(rod("Thick", 300, hung, wire: 1000))
    == Balance { mark: 125, low: 125, high: 125, is_near_end: false, nearer_end: :left }
}

test "so does the weight of its loops, and of those on a rod below it" {
  // (100 g * 300 mm + 50 g * 300 mm + 300 g * 150 mm) / 700 g is 128.6 mm.
  hung: List<(Position, Piece)> = [(0, shape("Heavy", 200)), (300, shape("Light", 100))]
  expect point_of(rod("Thick", 300, hung, wire: 1000, loop_length: 50)).mark == 129

  // (200 g * 300 mm + 6 g * 150 mm) / 406 g
  low = rod("Low", 100, [], wire: 1000, loop_length: 50)
  expect point_of(rod("Top", 300, [(0, shape("Heavy", 200)), (300, low)])).mark == 150
}

test "a rod carries the whole load of a rod below it" {
  // (44 g * 500 mm + 10 g * 250 mm) / 174 g is 140.8 mm.
  expect point_of(two_tiers())
    == Balance { mark: 141, low: 140, high: 141, is_near_end: false, nearer_end: :left }
}

test "a bare rod balances in the middle, and half a millimetre rounds to the right" {
  expect point_of(rod("Bare", 301, [])).mark == 151
}

test "a point is flagged once it's inside the last tenth, at either end" {
  // The first is at exactly 30 mm. The second has the same mark, but is a little nearer.
  expect not seesaw(300, 904, 100).is_near_end and not seesaw(300, 100, 904).is_near_end
  expect seesaw(300, 905, 100).is_near_end and seesaw(300, 100, 905).is_near_end
}

test "a short rod still needs 10 mm at each end" {
  expect not seesaw(20, 5, 5).is_near_end
  expect seesaw(19, 5, 5).is_near_end
}

test "the heaviest shapes on the longest rod" {
  expect seesaw(100_000, 1_000_000, 1_000_000).mark == 50_000
  expect seesaw(100_000, 1_000_000, 1)
    == Balance { mark: 5, low: 5, high: 6, is_near_end: true, nearer_end: :left }
}
