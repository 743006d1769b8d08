// What clearing may do to a piece. Only claims use this.
part of clearing

// Whether `after` is `before` with some strings and rods longer, and no other change but that
// places are in proportion, to the nearest millimetre.
pub spec fn is_grown(before: Piece, after: Piece) -> Bool {
  after.name == before.name and after.string >= before.string and match before.body {
    :shape(_) => after.body == before.body
    :rod(was) => after.body is :rod(now)
      and is_stretched(was, now)
      and every index in 0..was.hangers.size {
        is_grown(was.hangers[index].piece, now.hangers[index].piece)
      }
  }
}

spec fn is_stretched(was: Rod, now: Rod) -> Bool {
  now.length >= was.length
    and now.wire == was.wire
    and now.loop_length == was.loop_length
    and now.hangers.size == was.hangers.size
    and every index in 0..was.hangers.size {
      is_in_proportion(was.hangers[index].at, was.length, now.hangers[index].at, now.length)
    }
}

spec fn is_in_proportion(at: Int, length: Int, new_at: Int, new_length: Int) -> Bool {
  -length < 2 * (new_at * length - at * new_length) <= length
}

// Whether every rod has the length and the places that it had.
spec fn has_same_rods(before: Piece, after: Piece) -> Bool {
  :rod(was) = before.body else return true
  after.body is :rod(now)
    and now.length == was.length
    and now.hangers.size == was.hangers.size
    and every index in 0..was.hangers.size {
      now.hangers[index].at == was.hangers[index].at
        and has_same_rods(was.hangers[index].piece, now.hangers[index].piece)
    }
}

// Whether each piece that ends below the drop ended just there before.
pub spec fn respects_drop(before: Piece, after: Piece, to_drop: Int?) -> Bool {
  limit = to_drop else return true
  every name: Text, depth: Int {
    if depth > limit and ends_at(after, name, depth) { ends_at(before, name, depth) }
  }
}

// Whether every string below this piece leaves 5 mm between the rings at its two ends, so that
// nothing can strike a rod above it.
spec fn hangs_loose(piece: Piece) -> Bool {
  :rod(rod) = piece.body else return true
  every hanger in rod.hangers {
    hanger.piece.string >= swing.ring(piece) + 5 + swing.ring(hanger.piece)
      and hangs_loose(hanger.piece)
  }
}

spec fn never_meets(piece: Piece) -> Bool {
  every meeting: Meeting { not swing.can_meet(piece, meeting) }
}

// Whether no two pieces can strike, among the one called `name` and all below it.
pub spec fn is_clear_from(piece: Piece, name: Str) -> Bool {
  if piece.name == name { return hangs_loose(piece) and never_meets(piece) }
  :rod(rod) = piece.body else return true
  every hanger in rod.hangers { is_clear_from(hanger.piece, name) }
}

proof fn stays_loose(before: Piece, after: Piece) {
  require hangs_loose(before), is_grown(before, after)
  claim hangs_loose(after)
}

// Places stay in proportion through two passes, so long as only one of them rounds.
proof fn grows_twice(first: Piece, second: Piece, third: Piece) {
  require is_grown(first, second), has_same_rods(first, second), is_grown(second, third)
  claim is_grown(first, third)
}

pub proof fn growth_keeps_names(before: Piece, after: Piece) {
  about is_grown(before, after)
  claim if is_grown(before, after) {
    every name: Text { count(after, :named(name)) == count(before, :named(name)) }
  }
}

// Whether the piece could be lowered this far, with nothing ending below the drop.
spec fn has_slack(piece: Piece, extra: Int, to_drop: Int?) -> Bool {
  limit = to_drop else return true
  every name: Text, depth: Int {
    if ends_at(piece, name, depth) { depth + extra <= limit }
  }
}

proof fn lowers_safely(before: Piece, after: Piece, most: Int, to_drop: Int?) {
  require is_lowered(before, after), has_slack(before, most, to_drop)
  require after.string - before.string <= max(most, 0)
  claim respects_drop(before, after, to_drop)

  if to_drop is some(limit) {
    prove every name: Text, depth: Int {
      if depth > limit and ends_at(after, name, depth) { ends_at(before, name, depth) }
    } by {
      lowers_evenly(before, after, name, depth, depth - after.string + before.string)
    }
  }
}

// A longer string lowers all that it carries by the same amount.
proof fn lowers_evenly(before: Piece, after: Piece, name: Text, depth: Int, old_depth: Int) {
  require is_lowered(before, after), depth - old_depth == after.string - before.string
  claim ends_at(after, name, depth) == ends_at(before, name, old_depth)
}

spec fn are_all_parted(branches: [Branch], indexes: [Size]) -> Bool {
  every one in indexes {
    every other in indexes {
      if one < other < branches.size { swing.are_parted(branches[one], branches[other]) }
    }
  }
}
