// A mobile to look at and play with.
import ./pieces { Hanger, Length, Piece, Rod, Shape }

pub fn mobile() -> Piece {
  twig = rod("Twig", 240, 60, shape("Star", 60, 30, 90, 90), shape("Leaf", 110, 18, 60, 120))
  bough = rod("Bough", 440, 130, shape("Moon", 70, 75, 110, 130), twig)
  rod("Beam", 700, 80, shape("Sun", 120, 210, 180, 180), bough)
}

fn shape(name: Str, string: Length, grams: pieces.Grams, width: Length, height: Length) -> Piece {
  Piece { name, string, body: :shape(Shape { grams, width, height }) }
}

// A rod of 2 mm steel, with a piece at each end.
fn rod(name: Str, length: Length, string: Length, take left: Piece, take right: Piece) -> Piece {
  hangers = [Hanger { at: 0, piece: left }, Hanger { at: length, piece: right }]
  Piece { name, string, body: :rod(Rod { length, wire: 25, hangers }) }
}
