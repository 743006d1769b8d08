// What it means for two pieces to be able to strike, in terms of the places that each can reach.
// Only claims use this.
part of swing

// Whether some turn of the arms brings the named piece, or its string, as far as `out` from this
// piece's string, at `down` below the top of that string.
spec fn reaches(piece: Piece, name: Text, out: Int, down: Int) -> Bool {
  claim if result { down >= -pieces.max_loop }

  reaches_itself(piece, name, out, down)
    or (piece.body is :rod(rod) and any hanger in rod.hangers {
      reaches(hanger.piece, name, out - arm(rod, hanger.at), down - piece.string)
    })
}

spec fn reaches_itself(piece: Piece, name: Text, out: Int, down: Int) -> Bool {
  below = down - piece.string
  by_string = out <= 0 and 0 <= down <= piece.string
  by_body = match piece.body {
    :shape(shape) => 2 * out <= shape.width and 0 <= below <= shape.height
    :rod(rod) =>
      -ring(piece) <= below <= ring(piece) and (out <= arm(rod, 0) or out <= arm(rod, rod.length))
  }

  piece.name == name and (by_string or by_body)
}

// A rod's loops may be bent up or down, so all of it is taken to reach this far from its line.
pub spec fn ring(piece: Piece) -> Int {
  if piece.body is :rod(rod) { (rod.loop_length + 2) / 3 } else { 0 }
}

spec fn arm(rod: Rod, at: Int) -> Int {
  (low, high) = balance.bounds(rod)
  max((at - low).abs(), (at - high).abs())
}

// Two pieces that come to one height, `down` below the rod that they share. Each swings out from
// its branch's string, and that leaves `gap` between their circles, which is negative if those
// overlap.
pub data Meeting { first: Text, first_out: Int, second: Text, second_out: Int, down: Int, gap: Int }

// Whether two branches of a rod can bring that about, with less than 5 mm to spare.
spec fn pair_meets(one: Hanger, other: Hanger, meeting: Meeting) -> Bool {
  reaches(one.piece, meeting.first, meeting.first_out, meeting.down)
    and reaches(other.piece, meeting.second, meeting.second_out, meeting.down)
    and meeting.first_out + meeting.gap + meeting.second_out == (one.at - other.at).abs()
    and meeting.gap < 5
}

spec fn is_checked(one: Hanger, other: Hanger, found: [Clash]) -> Bool {
  every meeting: Meeting {
    if pair_meets(one, other, meeting) { warns(found, meeting) }
  }
}

pub spec fn branches_meet(hangers: [Hanger], meeting: Meeting) -> Bool {
  any later in 0..hangers.size {
    any earlier in 0..later { pair_meets(hangers[earlier], hangers[later], meeting) }
  }
}

// Whether that happens under this rod, or under any rod below it.
pub spec fn can_meet(piece: Piece, meeting: Meeting) -> Bool {
  :rod(rod) = piece.body else return false
  branches_meet(rod.hangers, meeting)
    or any hanger in rod.hangers { can_meet(hanger.piece, meeting) }
}

spec fn warns(found: [Clash], meeting: Meeting) -> Bool {
  any each in found { reports(each, meeting) }
}

// Whether a clash names the two pieces, and doesn't understate how close they come.
pub spec fn reports(found: Clash, meeting: Meeting) -> Bool {
  found.first == meeting.first and found.second == meeting.second and found.gap <= meeting.gap
}

spec fn holds(sweep: Sweep, out: Int, down: Int) -> Bool {
  out <= sweep.radius and sweep.top <= down <= sweep.bottom
}

spec fn covers(listed: [Swing], name: Text, out: Int, down: Int) -> Bool {
  any swing in listed {
    swing.name == name and (holds(swing.body, out, down) or holds(swing.string, out, down))
  }
}

spec fn miss(a: Sweep, b: Sweep, distance: Int) -> Bool {
  a.bottom + 5 <= b.top or b.bottom + 5 <= a.top or a.radius + b.radius + 5 <= distance
}

spec fn are_apart(first: Swing, second: Swing, distance: Int) -> Bool {
  miss(first.body, second.body, distance)
    and miss(first.body, second.string, distance)
    and miss(first.string, second.body, distance)
    and miss(first.string, second.string, distance)
}

// Whether a clash names these two, and no parts of theirs that could strike have less room than it
// says.
spec fn is_clash_of(found: Clash, first: Swing, second: Swing, distance: Int) -> Bool {
  found.first == first.name
    and found.second == second.name
    and has_room(first.body, second.body, distance, found.gap)
    and has_room(first.body, second.string, distance, found.gap)
    and has_room(first.string, second.body, distance, found.gap)
    and has_room(first.string, second.string, distance, found.gap)
}

spec fn has_room(a: Sweep, b: Sweep, distance: Int, gap: Int) -> Bool {
  miss(a, b, distance) or a.radius + b.radius + gap <= distance
}

proof fn warns_of_both(a: [Clash], b: [Clash], meeting: Meeting) {
  about warns(a + b, meeting)
  claim warns(a + b, meeting) == (warns(a, meeting) or warns(b, meeting))
}

proof fn covers_both(a: [Swing], b: [Swing], name: Text, out: Int, down: Int) {
  about covers(a + b, name, out, down)
  claim covers(a + b, name, out, down) == (covers(a, name, out, down) or covers(b, name, out, down))
}

// Whether the only change is a longer string, if there's any.
pub spec fn is_lowered(before: Piece, after: Piece) -> Bool {
  after.name == before.name and after.body == before.body and after.string >= before.string
}

// What can meet below a rod doesn't depend on its own string.
proof fn lowering_adds_no_meeting(before: Piece, after: Piece, meeting: Meeting) {
  about is_lowered(before, after), can_meet(after, meeting)
  claim if is_lowered(before, after) { can_meet(after, meeting) == can_meet(before, meeting) }
}

// Whether this is a branch's own string, from its knot on the rod.
spec fn is_own_string(sweep: Sweep) -> Bool { sweep.is_tied_to_rod and holds(sweep, 0, 0) }

// Whether the branch's sweeps cover all that this piece, and those below it, can reach.
pub spec fn Branch.is_of(self, piece: Piece) -> Bool {
  every name: Text, out: Int, down: Int {
    if reaches(piece, name, out, down) {
      any sweep in @sweeps { holds(sweep, out, down) }
    }
  }
}

// Whether the two differ only in how far they're lowered.
pub spec fn Branch.is_like(self, other: Branch) -> Bool {
  @sweeps == other.sweeps and @at == other.at
}

// Whether the branch misses `other`, with `extra` added to its string.
pub spec fn Branch.misses(self, extra: Int, other: Branch) -> Bool {
  every sweep in @sweeps { misses_all(sweep, extra, other, (@at - other.at).abs()) }
}

spec fn misses_all(sweep: Sweep, extra: Int, other: Branch, distance: Int) -> Bool {
  every obstacle in other.sweeps { miss_lowered(sweep, extra, obstacle, other.extra, distance) }
}

spec fn miss_lowered(a: Sweep, a_extra: Int, b: Sweep, b_extra: Int, distance: Int) -> Bool {
  a.bottom + a_extra + 5 <= lowered_top(b, b_extra)
    or b.bottom + b_extra + 5 <= lowered_top(a, a_extra)
    or a.radius + b.radius + 5 <= distance
}

spec fn lowered_top(sweep: Sweep, extra: Int) -> Int {
  if sweep.is_tied_to_rod { sweep.top } else { sweep.top + extra }
}

// Whether `hanger` is the piece that the branch was made from, hung as the branch now says.
pub spec fn Branch.gives(self, piece: Piece, hanger: Hanger) -> Bool {
  @is_of(piece)
    and is_lowered(piece, hanger.piece)
    and hanger.piece.string == piece.string + @extra
    and hanger.at == @at
}

proof fn lowered_sweeps_cover(
  branch: Branch,
  piece: Piece,
  hanger: Hanger,
  name: Text,
  out: Int,
  down: Int,
) {
  require branch.gives(piece, hanger)
  claim if reaches(hanger.piece, name, out, down) {
    any sweep in branch.sweeps {
      out <= sweep.radius
        and lowered_top(sweep, branch.extra) <= down <= sweep.bottom + branch.extra
    }
  }

  // A point was either that much higher before, or is on the part of the string that was added.
  prove if reaches(hanger.piece, name, out, down) {
    reaches(piece, name, out, down - branch.extra) or (out <= 0 and 0 <= down <= branch.extra)
  }
}

proof fn pair_never_meets(
  one: Branch,
  other: Branch,
  was: (Piece, Piece),
  now: (Hanger, Hanger),
  meeting: Meeting,
) {
  require one.gives(was.0, now.0), other.gives(was.1, now.1)
  require are_parted(one, other)
  claim not pair_meets(now.0, now.1, meeting)

  lowered_sweeps_cover(one, was.0, now.0, meeting.first, meeting.first_out, meeting.down)
  lowered_sweeps_cover(other, was.1, now.1, meeting.second, meeting.second_out, meeting.down)
}

pub spec fn are_parted(one: Branch, other: Branch) -> Bool {
  one.misses(one.extra, other) or other.misses(other.extra, one)
}

pub proof fn branches_never_meet(
  branches: [Branch],
  was: [Hanger],
  now: [Hanger],
  meeting: Meeting,
) {
  require was.size == branches.size, now.size == branches.size
  require every index, branch in branches { branch.gives(was[index].piece, now[index]) }
  require every later in 0..branches.size {
    every earlier in 0..later { are_parted(branches[earlier], branches[later]) }
  }

  claim not branches_meet(now, meeting)

  prove every later in 0..now.size {
    every earlier in 0..later { not pair_meets(now[earlier], now[later], meeting) }
  } by {
    pair_never_meets(
      branches[earlier],
      branches[later],
      (was[earlier].piece, was[later].piece),
      (now[earlier], now[later]),
      meeting,
    )
  }
}
