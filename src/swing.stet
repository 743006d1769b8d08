// Finds the pieces that could strike each other as the arms turn.
//
// Two pieces are compared from the lowest rod that they both hang from. That rod turns them
// together, so their two branches stay the same distance apart, and each branch turns freely.
part swing_branch, swing_spec

import ./balance
import ./pieces { Hanger, Piece, Position, Rod, ends_at }

// Wire has a thickness and strings stretch, so a miss by less than this isn't called clear.
pub const min_gap = 5

// How far a piece has to hang below a rod that has this ring, to be clear of it.
pub fn clearance(upper_ring: Int, hung: Piece) -> Int { upper_ring + min_gap + hung.ring() }

// What would do the striking.
pub type Part = body | string

pub data Clash {
  first: Text,
  first_part: Part,
  second: Text,
  second_part: Part,
  // The room between their circles, which is negative if those overlap.
  gap: Int,
}

// All that a part can pass through: a full circle around its branch's string, between two heights
// that are measured down from the top of that string.
data Sweep {
  radius: Int,
  top: Int,
  bottom: Int,
  // Whether it's the branch's own string, which stretches as the rest goes down.
  is_tied_to_rod: Bool = false,
}

type Swing { name: Text, body: Sweep, string: Sweep }
  // A string ends at its piece, which swings at least as wide.
  claim @string.top <= @string.bottom and @body.top <= @string.bottom <= @body.bottom
  claim @string.radius <= @body.radius

// Lists each pair of pieces in different branches that isn't clear.
pub fn clashes(piece: Piece) -> List<Clash> {
  claim every meeting: Meeting {
    if can_meet(piece, meeting) { warns(result, meeting) }
  }

  :rod(rod) = piece.body else return []
  var found = clashes_across(rod.hangers)
  for index, hanger in rod.hangers {
    invariant every done in 0..index {
      every meeting: Meeting {
        if can_meet(rod.hangers[done].piece, meeting) { warns(found, meeting) }
      }
    }

    found.append(clashes(hanger.piece))
  }

  found
}

// A width and a height, in millimetres.
pub data Extent { across: Int, tall: Int }

// The space that the whole mobile turns in.
pub fn room_needed(mobile: Piece) -> Extent {
  // However the arms turn, nothing but a ring leaves that space.
  claim every name: Text, out: Int, down: Int {
    if reaches(mobile, name, out, down) { 2 * out <= result.across }
  }

  claim every name: Text, down: Int {
    if ends_at(mobile, name, down) { down <= result.tall }
  }

  listed = swings(mobile, 0, 0)
  var reach = 0
  for index, swing in listed {
    invariant every done in listed[..index] { done.body.radius <= reach }

    reach = max(reach, swing.body.radius)
  }

  Extent { across: 2 * reach, tall: mobile.lowest().depth }
}

// Compares each of a rod's branches with each of the others.
fn clashes_across(hangers: [Hanger]) -> List<Clash> {
  claim every meeting: Meeting {
    if branches_meet(hangers, meeting) { warns(result, meeting) }
  }

  var found = List<Clash>()
  for later in 0..hangers.size {
    for earlier in 0..later {
      // The pairs that earlier rounds checked stay checked, since the list only grows.
      invariant every done in 0..later {
        every other in 0..done { is_checked(hangers[other], hangers[done], found) }
      }

      // This round's pairs are checked one at a time.
      invariant every other in 0..earlier { is_checked(hangers[other], hangers[later], found) }

      found.append(clashes_of_pair(hangers[earlier], hangers[later]))
    }
  }

  found
}

fn clashes_of_pair(one: Hanger, other: Hanger) -> List<Clash> {
  claim is_checked(one, other, result)

  (firsts, seconds) = (swings(one.piece, 0, 0), swings(other.piece, 0, 0))
  found = clashes_between(firsts, seconds, (one.at - other.at).abs())
  prove every meeting: Meeting {
    if pair_meets(one, other, meeting) { warns(found, meeting) }
  }

  found
}

fn clashes_between(firsts: [Swing], seconds: [Swing], distance: Int) -> List<Clash> {
  claim every first in firsts {
    every second in seconds {
      are_apart(first, second, distance)
        or any each in result { is_clash_of(each, first, second, distance) }
    }
  }

  var found = List<Clash>()
  for first in firsts {
    for second in seconds {
      if clash(first, second, distance) is some(each) { found.push(each) }
    }
  }

  found
}

// If two pieces could strike in several ways, the first of these is reported.
const part_pairs: [(Part, Part); 4] = [
  (:body, :body),
  (:body, :string),
  (:string, :body),
  (:string, :string),
]

// `distance` is between the centres of the two circles.
fn clash(first: Swing, second: Swing, distance: Int) -> Clash? {
  claim (result is none) == are_apart(first, second, distance)
  claim if result is some(found) { is_clash_of(found, first, second, distance) }

  for (first_part, second_part) in part_pairs {
    (a, b) = (first.sweep(first_part), second.sweep(second_part))
    gap = circle_gap(a, b, distance)
    if gap < min_gap and height_gap(a, b) < min_gap {
      return Clash { first: first.name, first_part, second: second.name, second_part, gap }
    }
  }

  none
}

fn circle_gap(a: Sweep, b: Sweep, distance: Int) -> Int { distance - a.radius - b.radius }

fn height_gap(a: Sweep, b: Sweep) -> Int { max(a.top - b.bottom, b.top - a.bottom) }

fn Swing.sweep(self, part: Part) -> Sweep {
  match part {
    :body => @body
    :string => @string
  }
}

// Lists the swing of this piece and of each one below it. The top of its string is `depth` down,
// and can be carried as far as `reach` from the centre.
fn swings(piece: Piece, reach: Int, depth: Int) -> List<Swing> {
  claim every name: Text, out: Int, down: Int {
    if reaches(piece, name, out - reach, down - depth) { covers(result, name, out, down) }
  }

  claim if (reach, depth) == (0, 0) { result.size > 0 and is_own_string(result[0].string) }

  top = depth + piece.string
  var listed: List<Swing> = [
    Swing {
      name: piece.name,
      body: Sweep {
        radius: reach + radius(piece),
        top: top - piece.ring(),
        bottom: top + piece.height() + piece.ring(),
      },
      string: Sweep { radius: reach, top: depth, bottom: top, is_tied_to_rod: depth == 0 },
    },
  ]

  if piece.body is :rod(rod) {
    point = balance.point(rod)
    for index, hanger in rod.hangers {
      invariant every name: Text, out: Int, down: Int {
        if reaches_itself(piece, name, out - reach, down - depth) {
          covers(listed, name, out, down)
        }
      }

      invariant every done in 0..index {
        every name: Text, out: Int, down: Int {
          if reaches(
            rod.hangers[done].piece,
            name,
            out - reach - arm(rod, rod.hangers[done].at),
            down - top,
          ) {
            covers(listed, name, out, down)
          }
        }
      }

      listed.append(swings(hanger.piece, reach + point.arm(hanger.at), top))
    }
  }

  listed
}

// How far the piece itself reaches from its string.
fn radius(piece: Piece) -> Int {
  match piece.body {
    :shape(shape) => shape.width.ceil_div(2)
    :rod(rod) => {
      point = balance.point(rod)
      max(point.arm(0), point.arm(rod.length))
    }
  }
}
