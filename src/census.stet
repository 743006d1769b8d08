// Counts pieces, for the claims that none is lost or doubled. Only claims use this.
import ./pieces { Length, Piece, Rod }

// A piece is `like` another if it has the same name, string and measurements, wherever it hangs and
// whatever hangs from it. `looped` wants a rod with this name and loop, at any length.
pub type Wanted = named(Text) | like(Piece) | looped(name: Text, loop_length: Int)

pub spec fn matches(piece: Piece, wanted: Wanted) -> Bool {
  match wanted {
    :named(name) => piece.name == name
    :like(other) =>
      piece.name == other.name and piece.string == other.string and is_same_size(piece, other)
    :looped(name, loop_length) =>
      piece.name == name and piece.body is :rod(rod) and rod.loop_length == loop_length
  }
}

spec fn is_same_size(piece: Piece, other: Piece) -> Bool {
  :rod(rod) = piece.body else return piece.body == other.body
  other.body is :rod(that)
    and rod.length == that.length
    and rod.wire == that.wire
    and rod.loop_length == that.loop_length
}

// How many are wanted, of this piece and all those below it.
pub spec fn count(piece: Piece, wanted: Wanted) -> Int {
  claim result >= 0

  own = if matches(piece, wanted) { 1 } else { 0 }
  :rod(rod) = piece.body else return own
  own + rod.hangers.sum(hanger => count(hanger.piece, wanted))
}

// Whether `part` is this piece or one below it, with all that hangs from it.
pub spec fn contains(piece: Piece, part: Piece) -> Bool {
  piece == part
    or (piece.body is :rod(rod) and any hanger in rod.hangers { contains(hanger.piece, part) })
}

pub proof fn contains_what_hangs(piece: Piece, part: Piece) {
  require contains(piece, part)
  claim if part.body is :rod(rod) {
    every hanger in rod.hangers { contains(piece, hanger.piece) }
  }
}

pub proof fn part_is_counted(piece: Piece, part: Piece) {
  claim if contains(piece, part) { count(piece, :named(part.name)) >= 1 }
}

// A name that's used once picks out one part.
pub proof fn name_settles_part(piece: Piece, one: Piece, other: Piece) {
  require contains(piece, one), contains(piece, other), one.name == other.name
  require count(piece, :named(one.name)) <= 1
  claim one == other

  if piece.body is :rod(rod) {
    prove every hanger in rod.hangers {
      if contains(hanger.piece, one) or contains(hanger.piece, other) {
        count(hanger.piece, :named(one.name)) >= 1
      }
    } by {
      part_is_counted(hanger.piece, other)
    }

    if rod.hangers.first_where(hanger => contains(hanger.piece, one)) is some(hanger) {
      name_settles_part(hanger.piece, one, other)
    }
  }
}

pub proof fn length_keeps_names_and_loops(piece: Piece, rod: Rod, length: Length) {
  require piece.body == :rod(rod)

  spec resized = Piece { ..piece, body: :rod(rod.with_length(length)) }
  claim every wanted: Wanted {
    if wanted is not :like(_) { count(resized, wanted) == count(piece, wanted) }
  }
}

pub proof fn string_keeps_names_and_loops(piece: Piece, string: Length) {
  claim every wanted: Wanted {
    if wanted is not :like(_) {
      count(Piece { ..piece, string }, wanted) == count(piece, wanted)
    }
  }
}
