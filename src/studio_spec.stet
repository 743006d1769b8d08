// What it means for a studio to keep its pieces. Only claims use this.
part of studio

// How many are wanted, in the mobile and the pile together.
pub spec fn Studio.count(self, wanted: Wanted) -> Int { count_in(@mobile, @pile, wanted) }

spec fn count_in(mobile: Piece?, pile: [Piece], wanted: Wanted) -> Int {
  hung = if mobile is some(top) { count(top, wanted) } else { 0 }
  hung + pile.sum(top => count(top, wanted))
}

// Whether the two have just the same pieces, however those are arranged.
pub spec fn Studio.has_pieces_of(self, other: Studio) -> Bool {
  every wanted: Wanted { @count(wanted) == other.count(wanted) }
}

// The same, except that the pieces may have other measurements.
pub spec fn Studio.has_names_of(self, other: Studio) -> Bool {
  every name: Text { @count(:named(name)) == other.count(:named(name)) }
}

// Whether the two have just the same rods, each with the same loop.
pub spec fn Studio.has_loops_of(self, other: Studio) -> Bool {
  every name: Text, loop_length: Int {
    @count(:looped(name, loop_length)) == other.count(:looped(name, loop_length))
  }
}

pub spec fn Studio.contains(self, part: Piece) -> Bool {
  (@mobile is some(top) and contains(top, part)) or any top in @pile { contains(top, part) }
}

spec fn count_listed(listed: [Placed], wanted: Wanted) -> Int {
  listed.count(placed => census.matches(placed.piece, wanted))
}

spec fn count_waiting(waiting: [Placed], wanted: Wanted) -> Int {
  waiting.sum(placed => count(placed.piece, wanted))
}

// A studio has only one piece of each name.
proof fn name_settles_piece(studio: Studio, one: Piece, other: Piece) {
  require studio.contains(one), studio.contains(other), one.name == other.name
  claim one == other

  prove every top in studio.pile {
    if contains(top, one) or contains(top, other) { count(top, :named(one.name)) >= 1 }
  } by {
    census.part_is_counted(top, other)
  }

  if studio.mobile is some(top) {
    census.part_is_counted(top, other)
    if contains(top, one) { census.name_settles_part(top, one, other) }
  }

  if studio.pile.first_where(top => contains(top, one)) is some(top) {
    census.name_settles_part(top, one, other)
  }
}
