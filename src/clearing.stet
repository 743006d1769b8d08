// Lengthens strings, and rods where no string will do, until nothing below a rod can strike
// anything else there. NOTES.md has the steps.
//
// A piece's `to_drop` is how far below the top of its string the drop is, or none if there's no
// limit.
part clearing_spec

import ./census { count }
import ./pieces { Piece, Rod, ends_at, max_length }
import ./swing { Branch, Meeting, is_lowered }

// A rod grows by a multiple of this many millimetres.
const rod_step = 10

pub type Obstacle =
  | short_string(piece: Text, needed: Int)
  | same_place(rod: Text, one: Text, other: Text)
  | no_length(rod: Text, has_drop: Bool)

pub fn Obstacle.message(self) -> Text {
  match self {
    :short_string(piece, needed) =>
      "Can't make {piece}'s string {needed} mm: what it carries would end below the drop."
    :same_place(rod, one, other) =>
      "Can't clear {rod}: {one} and {other} are tied at the same place."
    :no_length(rod, has_drop) => {
      within = if has_drop { " within the drop" } else { "" }
      "Can't clear {rod}{within}: no length up to {max_length / 1000} m is enough."
    }
  }
}

// Says what clearing did to a rod.
pub fn describe(before: Piece, after: Piece) -> Text {
  var grown = Growth {}
  grown.add(before, after)
  if grown.strings + grown.rods == 0 { return "There's nothing to clear below {after.name}." }
  strings = grown.strings.with_noun("string", "strings")
  rods = grown.rods.with_noun("rod", "rods")
  "Cleared {after.name}: {strings} and {rods} grew. Press u to undo."
}

// How many strings and rods have become longer.
data Growth { strings: Int = 0, rods: Int = 0 }

// Counts a piece and all below it. Clearing keeps each rod's pieces in the same order.
fn Growth.add(edit self, before: Piece, after: Piece) {
  if after.string > before.string { @strings += 1 }
  (:rod(was), :rod(now)) = (before.body, after.body) else return
  if now.length > was.length { @rods += 1 }
  for index, hanger in now.hangers { @add(was.hangers[index].piece, hanger.piece) }
}

// Clears the rod called `name`, if it's this piece or one below it. After a failure, the piece may
// be half changed.
pub fn clear(edit piece: Piece, name: Str, to_drop: Int?) fails Obstacle {
  claim if succeeds { is_grown(old piece, piece) }
  claim if succeeds { respects_drop(old piece, piece, to_drop) }
  claim if succeeds { is_clear_from(piece, name) }

  if piece.name == name {
    lengthen_short_strings(edit piece, to_drop)
    spec loosened = piece
    settle(edit piece, to_drop)
    proof grows_twice(old piece, loosened, piece)
    proof stays_loose(loosened, piece)
    return
  }

  below = to_drop_below(piece, to_drop)
  :rod(rod) = edit piece.body else return
  for edit hanger in rod.hangers { clear(edit hanger.piece, name, below) }
}

// The `to_drop` of the pieces that hang from this one.
fn to_drop_below(piece: Piece, to_drop: Int?) -> Int? { (try to_drop) - piece.string }

// The most that may be added to a piece's string. It's negative if the piece is too low already.
fn most_extra(piece: Piece, to_drop: Int?) -> Int {
  claim has_slack(piece, result, to_drop)

  most = max_length - piece.string
  if to_drop is some(limit) { min(most, limit - piece.lowest().depth) } else { most }
}

fn lengthen_short_strings(edit piece: Piece, to_drop: Int?) fails Obstacle {
  claim if succeeds { is_grown(old piece, piece) }
  claim if succeeds { respects_drop(old piece, piece, to_drop) }
  claim if succeeds { has_same_rods(old piece, piece) and hangs_loose(piece) }

  (ring, below) = (piece.ring(), to_drop_below(piece, to_drop))
  :rod(rod) = edit piece.body else return
  for edit hanger in rod.hangers {
    lengthen_if_short(edit hanger.piece, swing.clearance(ring, hanger.piece), below)
    lengthen_short_strings(edit hanger.piece, below)
  }
}

fn lengthen_if_short(edit piece: Piece, needed: Int, to_drop: Int?) {
  claim if succeeds { respects_drop(old piece, piece, to_drop) }

  if piece.string >= needed { return }
  if needed - piece.string > most_extra(piece, to_drop) {
    fail Obstacle.short_string(piece.name, needed)
  }

  piece.string = needed
  proof lowers_safely(old piece, piece, needed - (old piece).string, to_drop)
}

// Settles each rod after all the rods below it.
fn settle(edit piece: Piece, to_drop: Int?) fails Obstacle {
  claim if succeeds { is_grown(old piece, piece) }
  claim if succeeds { respects_drop(old piece, piece, to_drop) }
  claim if succeeds { never_meets(piece) }

  (name, below) = (copy piece.name, to_drop_below(piece, to_drop))
  :rod(rod) = edit piece.body else return
  for edit hanger in rod.hangers { settle(edit hanger.piece, below) }
  prove every hanger in rod.hangers { never_meets(hanger.piece) }
  refuse_if_tied_together(rod, name)
  rod = settled(rod, below) else fail Obstacle.no_length(name, to_drop is not none)
}

// Two strings that are tied at one place stay together at any length.
fn refuse_if_tied_together(rod: Rod, name: Str) {
  for index, hanger in rod.hangers {
    if rod.hangers[..index].first_where(each => each.at == hanger.at) is some(earlier) {
      fail Obstacle.same_place(name, earlier.piece.name, hanger.piece.name)
    }
  }
}

// Every length is tried in turn, since one can fail where a shorter one serves. `to_drop` is that
// of the pieces on the rod.
fn settled(rod: Rod, to_drop: Int?) -> Rod? {
  claim if result is some(done) {
    is_stretched(rod, done) and every index in 0..rod.hangers.size {
      is_lowered(rod.hangers[index].piece, done.hangers[index].piece)
        and respects_drop(rod.hangers[index].piece, done.hangers[index].piece, to_drop)
    }
  }

  claim every meeting: Meeting {
    if result is some(done) { not swing.branches_meet(done.hangers, meeting) }
  }

  var branches = rod.hangers.map(hanger => Branch(hanger))
  limits = rod.hangers.map(hanger => most_extra(hanger.piece, to_drop))
  order = narrowest_first(branches)
  for length in rod.length..=max_length by rod_step {
    invariant every index, branch in branches { branch.is_of(rod.hangers[index].piece) }

    for index, edit branch in branches { branch.at = rod.scale(rod.hangers[index].at, length) }
    if not lower_in_turn(edit branches, order, limits) { continue }

    var grown = rod.with_length(length)
    for index, edit hanger in grown.hangers { hanger.piece.string += branches[index].extra }
    prove every index, hanger in rod.hangers {
      respects_drop(hanger.piece, grown.hangers[index].piece, to_drop)
    } by {
      lowers_safely(hanger.piece, grown.hangers[index].piece, limits[index], to_drop)
    }

    prove every meeting: Meeting { not swing.branches_meet(grown.hangers, meeting) } by {
      swing.branches_never_meet(branches, rod.hangers, grown.hangers, meeting)
    }

    return grown
  }

  none
}

// Lists the branches' indexes. On a tie the leftmost is first, and is so at any greater length.
fn narrowest_first(branches: [Branch]) -> List<Size> {
  claim every index in 0..branches.size { result.has(index) }

  var order: List<Size> = List.filled_by(branches.size, index => index)
  order.sort_by(index => (branches[index].radius(), branches[index].at))
  order
}

// Lowers each branch clear of those before it in the order. Returns false if one can't be, within
// its limit.
fn lower_in_turn(edit branches: List<Branch>, order: [Size], limits: [Int]) -> Bool {
  claim branches.size == (old branches).size
  claim every index, branch in branches { branch.is_like((old branches)[index]) }
  claim if result { are_all_parted(branches, order) }
  claim if result {
    every index in order { branches[index].extra <= max(limits[index], 0) }
  }

  for turn, index in order {
    // A branch isn't moved after its turn, so those that have had one stay clear of each other.
    invariant are_all_parted(branches, order[..turn])

    extra =
      swing.least_extra(branches[index], branches, order[..turn], limits[index]) else return false
    branches[index].extra = extra
  }

  true
}
