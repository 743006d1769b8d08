// What each string carries.
import ./pieces { Piece }

// The weight of this piece and of everything below it.
spec fn weight(piece: Piece) -> Int {
  match piece.body {
    :shape(shape) => shape.grams
    :rod(rod) => rod.grams() + rod.hangers.sum(hanger => weight(hanger.piece))
  }
}

// The grams on this piece's string.
pub fn load(piece: Piece) -> Int {
  claim result == weight(piece)
  claim result >= 1

  var total = piece.grams()
  if piece.body is :rod(rod) {
    for hanger in rod.hangers { total += load(hanger.piece) }
  }

  total
}
