import random
import ./pieces { Hanger, Length, Position }
import ./samples { Seed, beam, messages, pair, random_mobile, rod, shape, studio_with }
import ./swing { Extent }
import ./warnings

fn cleared(mobile: Piece, name: Str, drop: Length? = none) -> Piece {
  var studio = studio_with(mobile, drop: drop)
  studio.clear(name)
  studio.mobile else panic("the mobile still hangs")
}

test "the wider piece is lowered past the narrower one, if the drop allows" {
  drop: Length? = each(none, 385)
  mobile = cleared(pair(), "Bar", drop)
  expect mobile == pair(sun_string: 185)
  expect swing.room_needed(mobile) == Extent { across: 320, tall: 385 }
    and messages(mobile, drop).is_empty()
}

test "the rod grows instead if that string would end below the drop" {
  mobile = cleared(pair(), "Bar", each(384, 300, 1))
  expect mobile == pair(170) and swing.room_needed(mobile) == Extent { across: 346, tall: 300 }
}

test "a rod grows only until a longer string can do the rest" {
  expect cleared(pair(60), "Bar") == pair(70, sun_string: 185)
}

fn row_of_three(strings: [Length; 3]) -> List<(Position, Piece)> {
  List.filled_by(
    3,
    index => (80 * index, shape(["A", "B", "C"][index], 50, 100, 100, strings[index])),
  )
}

test "a short string becomes 5 mm, and equals are taken from the left, whichever was hung first" {
  (before, after) = (row_of_three([3, 100, 100]), row_of_three([5, 110, 215]))
  expect cleared(rod("Row", 160, before), "Row") == rod("Row", 160, after)
  expect cleared(rod("Row", 160, before.reversed()), "Row") == rod("Row", 160, after.reversed())
}

test "shapes 99 and 100 mm wide tie, so the leftmost keeps its string" {
  (left, right): (Length, Length) = each((99, 100), (100, 99))
  first = shape("A", width: left)
  expect cleared(rod("Top", 80, [(0, first), (80, shape("B", width: right))]), "Top")
    == rod("Top", 80, [(0, first), (80, shape("B", width: right, string: 95))])
}

test "a rod in the pile is cleared without regard to the drop, and keeps its row" {
  before = rod("Row", 160, row_of_three([3, 100, 100]))
  var studio = studio_with(pair(), [before, shape("Fin")], drop: 50)
  studio.clear("Row")
  after = rod("Row", 160, row_of_three([5, 110, 215]))
  expect studio == studio_with(pair(), [after, shape("Fin")], drop: 50)
}

test "clearing a lower rod leaves its clashes with other branches for the rod above" {
  lower = cleared(beam(pair()), "Bar")
  expect lower == beam(pair(sun_string: 185))
  expect messages(lower) == ["Star could strike Sun: their circles overlap by 1 mm."]

  whole = cleared(each(lower, beam(pair())), "Beam")
  expect whole == beam(Piece { ..pair(sun_string: 185), string: 325 })
  expect swing.room_needed(whole).tall == 710 and messages(whole).is_empty()
}

test "a piece that's below the drop already stays where it is" {
  mobile = cleared(beam(pair()), "Beam", 500)
  expect mobile == beam(pair(sun_string: 185), length: 210)
  expect messages(mobile, 500) == ["Star hangs 20 mm below the 500 mm drop."]
}

test "the drop is measured from the ceiling, and not from the chosen rod" {
  expect cleared(beam(pair()), "Bar", 485) == beam(pair(sun_string: 185))
  expect cleared(beam(pair()), "Bar", 484) == beam(pair(170))
}

test "the chosen rod keeps its own short string, and its turn among pieces tied at its place" {
  (before, after) = (Piece { ..pair(), string: 2 }, Piece { ..pair(sun_string: 185), string: 2 })
  expect cleared(rod("Top", 100, [(0, before), (0, shape("Twin", string: 1))]), "Bar")
    == rod("Top", 100, [(0, after), (0, shape("Twin", string: 1))])
}

test "pieces tied at one place are refused, and the rods below them are left as they were" {
  start = studio_with(beam(pair(), star_at: 200))
  var studio = copy start
  expect studio.clear("Beam") fails :same_place("Beam", "Star", "Bar")
  expect studio == start
}

test "short strings are refused if together they take a piece below the drop" {
  arm = rod("Arm", 100, [(50, shape("Sun", string: 3))], string: 3)
  top = rod("Top", 100, [(50, arm)])
  expect swing.room_needed(cleared(top, "Top", 100)).tall == 100
  expect cleared(top, "Top", 99) fails :short_string("Sun", 5)
  expect cleared(top, "Top", each(97, 1)) fails :short_string("Arm", 5)
}

fn twins(length: Length, width: Length, height: Length, string: Length = 50) -> Piece {
  rod("Top", length, [
    (0, shape("A", width: width, height: height)),
    (length, shape("B", width: width, height: height, string: string)),
  ])
}

test "a string may grow to 100 m, and no further" {
  expect cleared(twins(30, 40, 99_945), "Top") == twins(30, 40, 99_945, string: 100_000)
  expect cleared(twins(30, 40, 99_946), "Top") == twins(50, 40, 99_946)
}

test "a rod may grow to 100 m, and no further" {
  expect cleared(twins(10, 99_994, 40), "Top", 140) == twins(100_000, 99_994, 40)
  expect cleared(twins(11, 99_994, 40), "Top", 140) fails :no_length("Top", true)
}

// A slow model of the steps, which tries every millimetre and asks the warnings what's clear. Each
// piece's string begins `depth` below the ceiling, and each function returns none for a refusal.
fn model_short_strings(piece: Piece, depth: Int, drop: Length?) -> Piece? {
  var changed = piece
  :rod(body) = edit changed.body else return piece
  for edit hanger in body.hangers {
    needed = 5 + model_ring(piece) + model_ring(hanger.piece)
    is_short = hanger.piece.string < needed
    if is_short { hanger.piece.string = needed }
    hanger.piece = try model_short_strings(hanger.piece, depth + piece.string, drop)
    if is_short and is_too_low(hanger.piece, depth + piece.string, drop) { return none }
  }

  changed
}

fn model_ring(piece: Piece) -> Int {
  var ring = 0
  while piece.body is :rod(body) and 3 * ring < body.loop_length { ring += 1 }
  ring
}

fn is_too_low(piece: Piece, depth: Int, drop: Length?) -> Bool {
  drop is some(limit) and depth + swing.room_needed(piece).tall > limit
}

fn model_settle(piece: Piece, depth: Int, drop: Length?) -> Piece? {
  :rod(start) = piece.body else return piece
  var body = copy start
  for edit hanger in body.hangers {
    hanger.piece = try model_settle(hanger.piece, depth + piece.string, drop)
  }

  for length in body.length..=100_000 by 10 {
    if model_strings(body.with_length(length), depth + piece.string, drop) is some(done) {
      return Piece { ..piece, body: :rod(done) }
    }
  }

  none
}

fn model_strings(take body: Rod, depth: Int, drop: Length?) -> Rod? {
  var taken = List<(Position, Piece)>()
  turns = body.hangers.sorted_by(each => (swing.room_needed(each.piece).across, each.at))
  for hanger in turns {
    hung = try model_string(hanger, taken, depth, drop)
    taken.push((hanger.at, hung))
    for edit each in body.hangers {
      if each.piece.name == hung.name { each.piece = hung }
    }
  }

  body
}

fn model_string(hanger: Hanger, taken: [(Position, Piece)], depth: Int, drop: Length?) -> Piece? {
  var hung = hanger.piece
  while not swing.clashes(rod("Trial", 100_000, taken + [(hanger.at, hung)])).is_empty() {
    // Once it's below all the others, a longer string changes nothing. No ring is over a loop.
    clearance = 5 + 2 * longest_loop
    if taken.all(((_, other)) => hung.string > swing.room_needed(other).tall + clearance) {
      return none
    }

    hung.string += 1
    if is_too_low(hung, depth, drop) { return none }
  }

  hung
}

const longest_loop = 20

// A crowded mobile that's small enough for the model, with no two pieces tied at one place.
fn miniature(edit rng: random.Rng, name: Str, tiers: Int) -> Piece {
  string = 1 + rng.below(if rng.below(3) == 0 { 80 } else { 20 })
  if tiers == 0 {
    return shape(name, 1 + rng.below(30), 1 + rng.below(40), 1 + rng.below(15), string)
  }

  length = 12 + rng.below(40 * tiers)
  var hung = List<(Position, Piece)>()
  for slot in 0..4 {
    if rng.below(3) == 0 { continue }
    at = slot * (length - 2) / 3 + rng.below(3)
    hung.push((at, miniature(edit rng, "{name}{slot}", rng.below(tiers))))
  }

  rng.shuffle(edit hung)
  loop_length = if rng.below(2) == 0 { 0 } else { 1 + rng.below(longest_loop) }
  rod(name, length, hung, 1 + rng.below(100), string, loop_length)
}

test "clearing gives the slow model's strings and rods, and refuses when that does" (seed: Seed) {
  var rng = random.new(seed)
  mobile = miniature(edit rng, "P", 1 + rng.below(3))
  drop: Length? = each(none, Length.of(swing.room_needed(mobile).tall - 20 + rng.below(80)))
  started = model_short_strings(mobile, 0, drop)
  if started is some(top) and model_settle(top, 0, drop) is some(expected) {
    expect cleared(mobile, "P", drop) == expected
  } else {
    expect cleared(mobile, "P", drop) fails :short_string(_, _)
  }
}

test "after any rod is cleared, nothing below it can strike, and clearing again changes nothing" (
  seed: Seed,
) {
  drop: Length? = each(none, 1 + Int(seed % 900))
  start = studio_with(random_mobile(seed), drop: drop)
  for placed in start.all() {
    name = placed.piece.name
    var studio = copy start
    studio.clear(name) catch _ {
      expect studio == start
      continue
    }

    expect warnings.striking(warnings.find(studio.get(name).piece, none)).is_empty()
    var again = copy studio
    again.clear(name)
    expect again == studio
  }
}

test "clearing any rod leaves its own string and place, and all outside it, as they were" (
  seed: Seed,
) {
  (one, other) = (random_mobile(seed), beam(pair()))
  start = each(studio_with(one, [other]), studio_with(other, [one]))
  for placed in start.all() {
    name = placed.piece.name
    var before = copy start, after = copy start
    after.clear(name) catch _ { continue }
    expect after.get(name).spot == placed.spot
    expect after.remove(name).string == before.remove(name).string
    expect after == before
  }
}
