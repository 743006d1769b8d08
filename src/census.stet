// Counts pieces, for the claims that none is lost or doubled. Only claims use this.
import ./pieces { Piece }

// A piece is `like` another if it has the same name, string and measurements, wherever it hangs and
// whatever hangs from it.
pub type Wanted = named(Text) | like(Piece)

pub spec fn matches(piece: Piece, wanted: Wanted) -> Bool {
  match wanted {
    :named(name) => piece.name == name
    :like(other) =>
      piece.name == other.name and piece.string == other.string and is_same_size(piece, other)
  }
}

spec fn is_same_size(piece: Piece, other: Piece) -> Bool {
  :rod(rod) = piece.body else return piece.body == other.body
  other.body is :rod(that) and rod.length == that.length and rod.wire == that.wire
}

// How many are wanted, of this piece and all those below it.
pub spec fn count(piece: Piece, wanted: Wanted) -> Int {
  claim result >= 0

  own = if matches(piece, wanted) { 1 } else { 0 }
  :rod(rod) = piece.body else return own
  own + rod.hangers.sum(hanger => count(hanger.piece, wanted))
}
