// What it means for two pieces to be able to strike, in terms of the places that each can reach.
// Only the claims in swing.stet use this.
part of swing

// Whether some turn of the arms brings the named piece, or its string, as far as `out` from this
// piece's string, at `down` below the top of that string.
spec fn reaches(piece: Piece, name: Text, out: Int, down: Int) -> Bool {
  reaches_itself(piece, name, out, down)
    or (piece.body is :rod(rod) and any hanger in rod.hangers {
      reaches(hanger.piece, name, out - arm(rod, hanger.at), down - piece.string)
    })
}

spec fn reaches_itself(piece: Piece, name: Text, out: Int, down: Int) -> Bool {
  below = down - piece.string
  by_string = out <= 0 and 0 <= down <= piece.string
  by_body = match piece.body {
    :shape(shape) => 2 * out <= shape.width and 0 <= below <= shape.height
    :rod(rod) => below == 0 and (out <= arm(rod, 0) or out <= arm(rod, rod.length))
  }

  piece.name == name and (by_string or by_body)
}

spec fn arm(rod: Rod, at: Int) -> Int {
  (low, high) = balance.bounds(rod)
  max((at - low).abs(), (at - high).abs())
}

// Whether two branches of a rod can bring these pieces to one place, `x` along the rod and `y`
// below it. Two circles that overlap at all do so somewhere between their centres.
spec fn pair_meets(
  one: Hanger,
  other: Hanger,
  first: Text,
  second: Text,
  x: Position,
  y: Int,
) -> Bool {
  reaches(one.piece, first, (x - one.at).abs(), y)
    and reaches(other.piece, second, (x - other.at).abs(), y)
}

spec fn is_checked(one: Hanger, other: Hanger, found: [Clash]) -> Bool {
  every first: Text, second: Text, x: Position, y: Int {
    if pair_meets(one, other, first, second, x, y) { warns(found, first, second) }
  }
}

spec fn branches_meet(hangers: [Hanger], first: Text, second: Text, x: Position, y: Int) -> Bool {
  any later in 0..hangers.size {
    any earlier in 0..later {
      pair_meets(hangers[earlier], hangers[later], first, second, x, y)
    }
  }
}

// Whether that happens under this rod, or under any rod below it.
spec fn can_meet(piece: Piece, first: Text, second: Text, x: Position, y: Int) -> Bool {
  :rod(rod) = piece.body else return false
  branches_meet(rod.hangers, first, second, x, y)
    or any hanger in rod.hangers { can_meet(hanger.piece, first, second, x, y) }
}

spec fn warns(found: [Clash], first: Text, second: Text) -> Bool {
  any each in found { each.first == first and each.second == second }
}

spec fn holds(sweep: Sweep, out: Int, down: Int) -> Bool {
  out <= sweep.radius and sweep.top <= down <= sweep.bottom
}

spec fn covers(listed: [Swing], name: Text, out: Int, down: Int) -> Bool {
  any swing in listed {
    swing.name == name and (holds(swing.body, out, down) or holds(swing.string, out, down))
  }
}

spec fn miss(a: Sweep, b: Sweep, distance: Int) -> Bool {
  a.bottom + 5 <= b.top or b.bottom + 5 <= a.top or a.radius + b.radius + 5 <= distance
}

spec fn are_apart(first: Swing, second: Swing, distance: Int) -> Bool {
  miss(first.body, second.body, distance)
    and miss(first.body, second.string, distance)
    and miss(first.string, second.body, distance)
    and miss(first.string, second.string, distance)
}

proof fn warns_of_both(a: [Clash], b: [Clash], first: Text, second: Text) {
  about warns(a + b, first, second)
  claim warns(a + b, first, second) == (warns(a, first, second) or warns(b, first, second))
}

proof fn covers_both(a: [Swing], b: [Swing], name: Text, out: Int, down: Int) {
  about covers(a + b, name, out, down)
  claim covers(a + b, name, out, down) == (covers(a, name, out, down) or covers(b, name, out, down))
}
