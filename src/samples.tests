// Short ways to write a mobile in a test.
import ./pieces { Grams, GramsPerMetre, Hanger, Length, Piece, Position, Rod, Shape }

pub fn shape(
  name: Str,
  grams: Grams = 100,
  width: Length = 40,
  height: Length = 40,
  string: Length = 50,
) -> Piece {
  Piece { name, string, body: :shape(Shape { grams, width, height }) }
}

pub fn rod(
  name: Str,
  length: Length,
  hung: [(Position, Piece)],
  wire: GramsPerMetre = 20,
  string: Length = 50,
) -> Piece {
  hangers = hung.map(((at, piece)) => Hanger { at, piece })
  Piece { name, string, body: :rod(Rod { length, wire, hangers }) }
}

// Two rods and three shapes.
pub fn two_tiers() -> Piece {
  arm = rod("Arm", 200, [(0, shape("Moon", 30)), (200, shape("Star", 10))])
  rod("Top", 500, [(0, shape("Sun", 120)), (500, arm)])
}
