// Short ways to write a mobile in a test.
import random
import ./pieces { Grams, GramsPerMetre, Hanger, Length, LoopLength, Piece, Position, Rod, Shape }
import ./studio { Studio }
import ./warnings

pub fn shape(
  name: Str,
  grams: Grams = 100,
  width: Length = 40,
  height: Length = 40,
  string: Length = 50,
) -> Piece {
  Piece { name, string, body: :shape(Shape { grams, width, height }) }
}

pub fn rod(
  name: Str,
  length: Length,
  hung: [(Position, Piece)],
  wire: GramsPerMetre = 20,
  string: Length = 50,
  loop_length: LoopLength = 0,
) -> Piece {
  hangers = hung.map(((at, piece)) => Hanger { at, piece })
  Piece { name, string, body: :rod(Rod { length, wire, loop_length, hangers }) }
}

// Two rods and three shapes.
pub fn two_tiers() -> Piece {
  arm = rod("Arm", 200, [(0, shape("Moon", 30)), (200, shape("Star", 10))])
  rod("Top", 500, [(0, shape("Sun", 120)), (500, arm)])
}

// Sun and Moon overlap, unless the rod or Sun's string is longer. Moon is at the right end, unless
// it's given a place. On 6 g/m wire, a small loop leaves the rod's weight at 1 g.
pub fn pair(
  length: Length = 150,
  sun_string: Length = 100,
  wire: GramsPerMetre = 25,
  loop_length: LoopLength = 0,
  sun_name: Str = "Sun",
  moon_name: Str = "Moon",
  moon_at: Position? = none,
) -> Piece {
  (sun, moon) = (shape(sun_name, 200, 200, 100, sun_string), shape(moon_name, 100, 120, 80, 100))
  rod("Bar", length, [(0, sun), (moon_at else length, moon)], wire, 100, loop_length)
}

// Star hangs low, and `right` is at the right end.
pub fn beam(right: Piece, length: Length = 200, star_at: Position = 0) -> Piece {
  star = shape("Star", 150, 100, 100, 320)
  rod("Beam", length, [(star_at, star), (length, right)], wire: 25, string: 100)
}

// Arm passes under Star, whose bottom is 200 mm below Beam.
pub fn arm_under_star(loop_length: LoopLength, string: Length = 205) -> Piece {
  (ann, bob) = (shape("Ann", 50, string: 100), shape("Bob", 50, string: 100))
  arm = rod("Arm", 200, [(0, ann), (200, bob)], 6, string, loop_length)
  rod("Beam", 180, [(0, shape("Star", 150, 200, 100, 100)), (180, arm)], 6, 100)
}

// Top and Low both have rings of 20 mm.
pub fn low_under_top(string: Length) -> Piece {
  (low, dot) = (rod("Low", 200, [], 25, string, 60), shape("Dot", 10, 20, 20, 100))
  rod("Top", 300, [(0, low), (300, dot)], 25, 100, 60)
}

pub fn studio_with(mobile: Piece, pile: [Piece] = [], drop: Length? = none) -> Studio {
  var filled = Studio.new()
  filled.drop = drop
  {
    filled.add(mobile, :ceiling)
    for piece in pile { filled.add(piece, :pile) }
  } catch refusal {
    panic("{refusal.message()}")
  }

  filled
}

// Two tiers on the ceiling, and a shape and a rod in the pile.
pub fn stocked() -> Studio {
  studio_with(two_tiers(), [shape("Fin", 7), rod("Spare", 100, [])])
}

// What each of the mobile's warnings says.
pub fn messages(mobile: Piece, drop: Length? = none) -> List<Text> {
  warnings.find(mobile, drop).map(warning => warning.message())
}

pub type Seed = u32

// A crowded mobile of up to three tiers of rods, with a different name for each piece.
pub fn random_mobile(seed: Seed) -> Piece {
  var rng = random.new(seed)
  random_piece(edit rng, "P", 3)
}

fn random_piece(edit rng: random.Rng, name: Str, tiers: Int) -> Piece {
  string = 1 + rng.below(150)
  if tiers == 0 or rng.below(4) == 0 {
    return shape(name, 1 + rng.below(300), 1 + rng.below(150), 1 + rng.below(150), string)
  }

  length = 1 + rng.below(300 * tiers)
  var hung = List<(Position, Piece)>()
  for index in 0..rng.below(4) {
    at = [0, length, rng.below(length + 1)][rng.below(3)]
    hung.push((at, random_piece(edit rng, "{name}{index}", tiers - 1)))
  }

  loop_length = if rng.below(2) == 0 { 0 } else { 1 + rng.below(100) }
  rod(name, length, hung, 1 + rng.below(100), string, loop_length)
}
