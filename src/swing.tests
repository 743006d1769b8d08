import math
import random
import ./pieces { Length }
import ./samples { Seed, random_mobile, rod, shape, two_tiers }

// A rod with a piece at each end.
fn at_ends(length: Length, left: Piece, right: Piece) -> Piece {
  rod("Top", length, [(0, left), (length, right)])
}

fn strikes(mobile: Piece) -> List<Text> {
  clashes(mobile)
    .map(each => "{each.first} {each.first_part.name}, {each.second} {each.second_part.name}")
}

test "a lone shape, a bare rod and a roomy mobile are clear" {
  expect clashes(each(shape("Sun"), rod("Bare", 100, []), two_tiers())).is_empty()
}

test "shapes at one height are clear once their circles are 5 mm apart" {
  (left, right) = (shape("L", width: 100), shape("R", width: 60))
  expect clashes(at_ends(85, left, right)).is_empty()
  expect clashes(at_ends(84, left, right)).map(each => each.gap) == [4]
  expect clashes(at_ends(80, left, right)).map(each => each.gap) == [0]
  expect clashes(at_ends(60, left, right))
    == [Clash { first: "L", first_part: :body, second: "R", second_part: :body, gap: -20 }]
  expect clashes(at_ends(1, left, right)).map(each => each.gap) == [-79]
}

test "shapes whose circles overlap are clear once their heights are 5 mm apart" {
  upper = shape("Upper", width: 100, height: 40, string: 50)
  expect clashes(at_ends(60, upper, shape("Lower", width: 100, string: 95))).is_empty()
  expect strikes(at_ends(60, upper, shape("Lower", width: 100, string: 94)))
    == ["Upper body, Lower body"]
}

test "an arm strikes with its long end, though that points away in the sketch" {
  // The arm balances 30.5 mm from its left end, so its right end and Light's string swing 269.5 mm.
  arm = rod("Arm", 300, [
    (0, shape("Heavy", 200, string: 100)),
    (300, shape("Light", 20, string: 100)),
  ])
  expect strikes(at_ends(290, shape("Sun", width: 40, string: 40), arm))
    == ["Sun body, Arm body", "Sun body, Light string"]
  expect clashes(at_ends(295, shape("Sun", width: 40, string: 40), arm)).is_empty()
}

test "an arm can strike the string of a shape that hangs far below it" {
  arm = rod("Arm", 400, [])
  expect strikes(at_ends(150, arm, shape("Low", string: 900))) == ["Arm body, Low string"]
}

test "the reach of arms adds up on the way down" {
  twig = rod("Twig", 200, [(0, shape("A")), (200, shape("B"))])
  bough = rod("Bough", 200, [(0, twig), (200, shape("Weight", 204, height: 5, string: 10))])
  block = shape("Block", width: 40, height: 10, string: 160)

  // A and B each reach 100 + 100 + 20 mm.
  expect clashes(at_ends(245, block, bough)).is_empty()
  expect strikes(at_ends(244, block, bough)) == ["Block body, A body", "Block body, B body"]
}

test "two pieces tied at one place aren't clear" {
  mobile = rod("Top", 100, [(50, shape("Short")), (50, shape("Long", string: 500))])
  expect strikes(mobile) == ["Short body, Long string"]
}

test "the room that's needed is set by the widest and the lowest pieces, wherever they're listed" {
  (wide, low) = (shape("Wide", width: 300), shape("Low", height: 400))
  hung: List<(Position, Piece)> = [(0, wide), (100, low), (50, shape("Small"))]
  expect room_needed(rod("Top", 100, each(hung, hung.reversed())))
    == Extent { across: 400, tall: 500 }
  expect room_needed(shape("Odd", width: 41)) == Extent { across: 42, tall: 90 }
}

// What has to be added to the right-hand piece's string to clear it of the left-hand one.
fn extra_for(length: Length, left: Piece, right: Piece, most: Int = 1000) -> Size? {
  branches = [Branch(Hanger { at: 0, piece: left })]
  least_extra(Branch(Hanger { at: length, piece: right }), branches, [0], most)
}

test "a branch is lowered until it passes 5 mm below what it would strike, if it may go that far" {
  (small, wide) = (shape("Small"), shape("Wide", width: 100))
  expect extra_for(74, small, wide, most: 45) == 45
  expect extra_for(74, small, wide, most: 44) is none
  expect extra_for(75, small, wide, most: -10) == 0
}

test "no string is long enough if the string itself would be struck" {
  expect extra_for(25, shape("A"), shape("B")) == 45
  expect extra_for(24, shape("A"), shape("B")) is none
}

test "a branch is lowered by the first millimetre at which it has no clash" (seed: Seed, gap: u8) {
  (left, right) = (random_mobile(seed), random_mobile(seed +% 1))
  length = 1 + 4 * Int(gap)
  var expected: Size? = none
  for extra in reverse 0..=400 {
    lowered = Hanger { at: length, piece: Piece { ..right, string: right.string + extra } }
    if clashes_of_pair(Hanger { at: 0, piece: left }, lowered).is_empty() { expected = extra }
  }

  expect extra_for(length, left, right, most: 400) == expected
}

// A slow model, which turns every arm and looks for pieces that touch. A string or a shape is an
// upright cylinder, and a rod is a row of beads. With `has_rings`, its end beads are its loops,
// bent into true circles, up or down.
data Solid { name: Text, above: List<Text>, x: F64, z: F64, radius: F64, top: Int, bottom: Int }

fn model_grams(piece: Piece) -> F64 {
  match piece.body {
    :shape(body) => F64(body.grams)
    :rod(body) => {
      cut = body.length + 2 * body.loop_length
      var grams = max((F64(cut * body.wire) / 1000.0).round(), 1.0)
      for hanger in body.hangers { grams += model_grams(hanger.piece) }
      grams
    }
  }
}

fn pose(
  piece: Piece,
  knot: Solid,
  has_rings: Bool,
  edit rng: random.Rng,
  edit solids: List<Solid>,
) {
  top = knot.bottom + piece.string
  end = Solid { ..knot, name: piece.name, top, bottom: top }
  solids.push(Solid { ..end, top: knot.bottom })
  match piece.body {
    :shape(body) =>
      solids.push(Solid { ..end, radius: F64(body.width) / 2.0, bottom: top + body.height })
    :rod(body) => {
      middle = F64(body.length) / 2.0
      var pivot = middle
      for hanger in body.hangers {
        pivot += (F64(hanger.at) - middle) * model_grams(hanger.piece) / model_grams(piece)
      }

      // Arms that line up reach the farthest, so those turns are tried often.
      angle = if rng.below(2) == 0 { math.pi * F64(rng.below(2)) } else { math.tau * rng.float() }
      for bead in 0..=4 {
        var solid = moved(end, F64(body.length * bead) / 4.0 - pivot, angle)
        if has_rings and bead is 0 | 4 {
          across = (F64(body.loop_length) / math.pi).ceil().to_int() else panic("it's a length")
          if rng.below(2) == 0 { solid.top -= across } else { solid.bottom += across }
        }

        solids.push(solid)
      }

      for hanger in body.hangers {
        tied = Solid {
          ..moved(end, F64(hanger.at) - pivot, angle),
          above: end.above + [piece.name],
        }

        pose(hanger.piece, tied, has_rings, edit rng, edit solids)
      }
    }
  }
}

fn moved(solid: Solid, distance: F64, angle: F64) -> Solid {
  Solid { ..solid, x: solid.x + distance * angle.cos(), z: solid.z + distance * angle.sin() }
}

fn touch(a: Solid, b: Solid) -> Bool {
  if a.name == b.name or a.above.has(b.name) or b.above.has(a.name) { return false }
  a.top <= b.bottom and b.top <= a.bottom and (a.x - b.x).hypot(a.z - b.z) <= a.radius + b.radius
}

const ceiling = Solid { name: "", above: [], x: 0.0, z: 0.0, radius: 0.0, top: 0, bottom: 0 }

test "however the arms turn, the mobile stays in the room that it's said to need" (seed: Seed) {
  mobile = random_mobile(seed)
  Extent { across, tall } = room_needed(mobile)
  var rng = random.new(seed), solids = List<Solid>()
  for _ in 0..10 {
    pose(mobile, ceiling, has_rings: false, edit rng, edit solids)
  }

  // The micrometre is for the model's floats.
  expect solids.all(solid => 2.0 * (solid.x.hypot(solid.z) + solid.radius) <= F64(across) + 0.001)
  expect solids.map(solid => solid.bottom).max() == tall
}

test "however the arms turn, pieces that touch have been warned of" (seed: Seed) {
  mobile = random_mobile(seed)
  warned =
    Set.of(clashes(mobile).flat_map(each => [(each.first, each.second), (each.second, each.first)]))
  var rng = random.new(seed)
  for _ in 0..10 {
    var solids = List<Solid>()
    pose(mobile, ceiling, has_rings: true, edit rng, edit solids)
    for index, a in solids {
      for b in solids[..index] {
        if touch(a, b) { expect warned.has((a.name, b.name)) }
      }
    }
  }
}
