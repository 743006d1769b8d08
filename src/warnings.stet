// What the sculptor should know before she bends any wire, in her words.
import ./balance { Side }
import ./pieces { Hanger, Length, Piece, ends_at }
import ./swing { Clash, Meeting }

pub const all_clear = "Every piece swings clear, and no rod balances too near an end."

pub type Warning = too_low(TooLow) | near_end(NearEnd) | too_close(TooClose) | clash(Clash)

// The mobile's lowest piece ends `excess` below the drop.
pub data TooLow { piece: Text, excess: Int, drop: Length }

// It's the exact point that's flagged, so the mark may be just at the limit, `needed` from the end.
pub data NearEnd { rod: Text, mark: Int, side: Side, needed: Int, is_at_limit: Bool }

// This piece hangs so close below its own rod, or one above that, that the two aren't clear.
pub data TooClose { piece: Text, rod: Text, distance: Int }

// Whether this piece, or one below it, is a rod of that name which balances too near an end.
spec fn needs_flag(piece: Piece, name: Text) -> Bool {
  :rod(rod) = piece.body else return false
  (piece.name == name and balance.is_too_near_end(rod))
    or any hanger in rod.hangers { needs_flag(hanger.piece, name) }
}

spec fn flags(found: [Warning], name: Text) -> Bool {
  any warning in found { warning is :near_end(near) and near.rod == name }
}

spec fn warns(found: [Warning], meeting: Meeting) -> Bool {
  any warning in found { warning is :clash(clash) and swing.reports(clash, meeting) }
}

// Whether this rod, or one below it, is called `upper` and has `lower` less than 5 mm below it,
// counting from their rings.
spec fn hangs_tight(piece: Piece, lower: Text, upper: Text) -> Bool {
  :rod(rod) = piece.body else return false
  any hanger in rod.hangers {
    (piece.name == upper and comes_near(hanger.piece, lower, swing.ring(piece), 0))
      or hangs_tight(hanger.piece, lower, upper)
  }
}

// Whether the named piece is this one or below it, and comes within 5 mm of a rod with this ring.
// That rod's line is `depth` above the top of this piece's string. A rod that's higher than the
// piece's own only counts if one of the two has a ring. Two 1 mm strings can bring a piece that
// near with no ring, but then it's too close to its own rod, and has a warning for that.
spec fn comes_near(piece: Piece, name: Text, upper_ring: Int, depth: Int) -> Bool {
  (line, rings) = (depth + piece.string, upper_ring + swing.ring(piece))
  (piece.name == name and line - rings < 5 and (depth == 0 or rings > 0))
    or (piece.body is :rod(rod)
      and any hanger in rod.hangers { comes_near(hanger.piece, name, upper_ring, line) })
}

spec fn names_both(found: [Warning], lower: Text, upper: Text) -> Bool {
  any warning in found {
    warning is :too_close(close) and close.piece == lower and close.rod == upper
  }
}

// Whether this is the mobile's lowest piece, and ends as far below the drop as it says.
spec fn is_true_of(low: TooLow, mobile: Piece, drop: Length?) -> Bool {
  drop == low.drop
    and low.excess > 0
    and ends_at(mobile, low.piece, low.drop + low.excess)
    and every name: Text, depth: Int {
      if ends_at(mobile, name, depth) { depth <= low.drop + low.excess }
    }
}

pub fn find(mobile: Piece, drop: Length?) -> List<Warning> {
  claim every name: Text { flags(result, name) == needs_flag(mobile, name) }
  claim every meeting: Meeting {
    if swing.can_meet(mobile, meeting) { warns(result, meeting) }
  }

  claim every lower: Text, upper: Text {
    if hangs_tight(mobile, lower, upper) { names_both(result, lower, upper) }
  }

  claim every name: Text, depth: Int {
    if ends_at(mobile, name, depth) and drop is some(limit) and depth > limit {
      result.first() is some(:too_low(_))
    }
  }

  claim every index, warning in result {
    if warning is :too_low(low) { index == 0 and is_true_of(low, mobile, drop) }
  }

  var found = List<Warning>()
  if too_low(mobile, drop) is some(low) { found.push(:too_low(low)) }
  add_near_ends(edit found, mobile)
  for close in take all_too_close(mobile) { found.push(:too_close(close)) }
  for clash in take swing.clashes(mobile) { found.push(:clash(clash)) }
  found
}

fn too_low(mobile: Piece, drop: Length?) -> TooLow? {
  limit = try drop
  lowest = mobile.lowest()
  if lowest.depth <= limit { return none }
  TooLow { piece: lowest.name, excess: lowest.depth - limit, drop: limit }
}

fn add_near_ends(edit found: List<Warning>, piece: Piece) {
  claim every name: Text {
    flags(found, name) == (flags(old found, name) or needs_flag(piece, name))
  }

  claim found.size >= (old found).size
  claim every index, warning in found {
    if index < (old found).size { warning == (old found)[index] } else { warning is :near_end(_) }
  }

  :rod(rod) = piece.body else return
  point = balance.point(rod)
  if point.is_near_end {
    needed = balance.end_room(rod)
    limit = if point.nearer_end is :left { needed } else { rod.length - needed }
    found.push(:near_end(NearEnd {
      rod: piece.name,
      mark: point.mark,
      side: point.nearer_end,
      needed,
      is_at_limit: point.mark == limit,
    }))
  }

  for hanger in rod.hangers { add_near_ends(edit found, hanger.piece) }
}

// Lists each piece that's too close to a rod above it, from this piece down.
fn all_too_close(piece: Piece) -> List<TooClose> {
  claim every lower: Text, upper: Text {
    if hangs_tight(piece, lower, upper) { lists(result, lower, upper) }
  }

  :rod(rod) = piece.body else return []
  var found = List<TooClose>()
  for index, Hanger { piece: hung, .. } in rod.hangers {
    invariant every done in rod.hangers[..index] {
      every lower: Text {
        if comes_near(done.piece, lower, swing.ring(piece), 0) { lists(found, lower, piece.name) }
      }
    }

    invariant every done in rod.hangers[..index] {
      every lower: Text, upper: Text {
        if hangs_tight(done.piece, lower, upper) { lists(found, lower, upper) }
      }
    }

    if too_close(piece, hung, hung.string) is some(close) { found.push(close) }
    found.append(too_close_by_rings(piece, hung, hung.string))
    found.append(all_too_close(hung))
  }

  found
}

// Compares a rod with each piece below `holder`, which hangs `depth` below that rod. None of those
// is tied to the rod itself, so a pair only counts if one of the two has a ring.
fn too_close_by_rings(upper: Piece, holder: Piece, depth: Int) -> List<TooClose> {
  claim if depth > 0 and holder.body is :rod(rod) {
    every hanger in rod.hangers {
      every lower: Text {
        if comes_near(hanger.piece, lower, swing.ring(upper), depth) {
          lists(result, lower, upper.name)
        }
      }
    }
  }

  :rod(rod) = holder.body else return []
  var found = List<TooClose>()
  for Hanger { piece, .. } in rod.hangers {
    (distance, has_ring) = (depth + piece.string, upper.ring() > 0 or piece.ring() > 0)
    if has_ring and too_close(upper, piece, distance) is some(close) { found.push(close) }
    found.append(too_close_by_rings(upper, piece, distance))
  }

  found
}

// Compares a rod with a piece that hangs `distance` below it.
fn too_close(upper: Piece, piece: Piece, distance: Int) -> TooClose? {
  if distance >= swing.clearance(upper.ring(), piece) { return none }
  TooClose { piece: piece.name, rod: upper.name, distance }
}

spec fn lists(found: [TooClose], lower: Text, upper: Text) -> Bool {
  any close in found { close.piece == lower and close.rod == upper }
}

// What a warning names: one piece, or two that could strike each other.
type Subject = piece(Str) | strikers(Str, Str)

fn Warning.subject(self) -> Subject {
  match self {
    :too_low(low) => :piece(low.piece)
    :near_end(near) => :piece(near.rod)
    :too_close(close) => :strikers(close.piece, close.rod)
    :clash(clash) => :strikers(clash.first, clash.second)
  }
}

// The names of all the pieces that aren't clear.
pub fn striking(warnings: [Warning]) -> Set<Text> {
  claim every name: Text {
    result.has(name) == any warning in warnings {
      (warning is :clash(clash) and (clash.first == name or clash.second == name))
        or (warning is :too_close(close) and (close.piece == name or close.rod == name))
    }
  }

  var names = Set<Text>()
  for warning in warnings {
    :strikers(one, other) = warning.subject() else continue
    names.add(one)
    names.add(other)
  }

  names
}

pub fn Warning.is_about(self, name: Str) -> Bool {
  match @subject() {
    :piece(piece) => piece == name
    :strikers(one, other) => one == name or other == name
  }
}

pub fn Warning.message(self) -> Text {
  match self {
    :too_low(low) => "{low.piece} hangs {low.excess} mm below the {low.drop} mm drop."
    :near_end(near) if near.is_at_limit => "{near.rod} balances just under {near.needed} mm from its {near.side.name} end, which is too near."
    :near_end(near) => "{near.rod} balances at {near.mark} mm, less than {near.needed} mm from its {near.side.name} end."
    :too_close(close) =>
      "{close.piece} could strike {close.rod}: it hangs only {close.distance} mm below it."
    :clash(clash) => {
      (first, second) =
        (describe(clash.first, clash.first_part), describe(clash.second, clash.second_part))
      circles = if clash.gap < 0 {
        "overlap by {-clash.gap} mm"
      } else {
        "are only {clash.gap} mm apart"
      }

      "{first} could strike {second}: their circles {circles}."
    }
  }
}

fn describe(name: Str, part: swing.Part) -> Text {
  match part {
    :body => name
    :string => "{name}'s string"
  }
}
