// What each string carries, and where each rod balances.
import ./pieces { Hanger, Piece, Position, Rod }

// There has to be this much room beside a balance point to bend a loop or tie a knot.
const min_end_room = 10

// The weight of this piece and of everything below it.
spec fn weight(piece: Piece) -> Int {
  match piece.body {
    :shape(shape) => shape.grams
    :rod(rod) => rod.grams() + rod.hangers.sum(hanger => weight(hanger.piece))
  }
}

// The grams on this piece's string.
pub fn load(piece: Piece) -> Int {
  claim result == weight(piece)
  claim result >= 1

  var total = piece.grams()
  if piece.body is :rod(rod) {
    for hanger in rod.hangers { total += load(hanger.piece) }
  }

  total
}

pub type Side = left | right

// Where a rod balances, in millimetres from its left end.
pub data Balance {
  // The nearest millimetre, which is where the rod is marked.
  mark: Int,
  // The exact point is between these, which are equal if it's a whole number.
  low: Int,
  high: Int,
  is_near_end: Bool,
  nearer_end: Side,
}

// How far from the rod's string something is that's tied at this position. It's rounded up, so
// that it's enough whether the rod hangs from its mark or from the exact point.
pub fn Balance.arm(self, at: Position) -> Int { max(at - @low, @high - at) }

// How hard a rod tips to the right if it's hung this many half millimetres from its left end. It's
// negative if the rod tips to the left. The wire's own weight pulls at its middle, since its two
// loops are alike.
spec fn tilt(rod: Rod, halves: Int) -> Int {
  rod.grams() * (rod.length - halves) + pull(rod.hangers, halves)
}

spec fn pull(hangers: [Hanger], halves: Int) -> Int {
  hangers.sum(hanger => weight(hanger.piece) * (2 * hanger.at - halves))
}

// The nearest that a balance point may be to an end without being flagged.
pub fn end_room(rod: Rod) -> Int {
  claim if rod.length <= 100 { result == 10 } else { 0 <= 10 * result - rod.length < 10 }

  max(rod.length.ceil_div(10), min_end_room)
}

// Whether a rod still tips toward an end when it's hung as near to that end as it may be.
spec fn is_too_near(rod: Rod, end: Side) -> Bool {
  match end {
    :left => tilt(rod, 2 * end_room(rod)) < 0
    :right => tilt(rod, 2 * (rod.length - end_room(rod))) > 0
  }
}

pub spec fn is_too_near_end(rod: Rod) -> Bool {
  is_too_near(rod, :left) or is_too_near(rod, :right)
}

pub fn point(rod: Rod) -> Balance {
  // Half a millimetre to either side of the mark, the rod tips back toward it.
  claim tilt(rod, 2 * result.mark - 1) >= 0 > tilt(rod, 2 * result.mark + 1)
  claim tilt(rod, 2 * result.low) >= 0 >= tilt(rod, 2 * result.high)
  claim result.low <= result.mark <= result.high <= result.low + 1
  claim (result.low, result.high) == bounds(rod)
  claim result.is_near_end == is_too_near_end(rod)
  claim if result.is_near_end { is_too_near(rod, result.nearer_end) }

  // Nobody is sent to mark a place that isn't on the rod, or left unwarned about one at its tip.
  claim 0 <= result.low and result.high <= rod.length
  claim if not result.is_near_end {
    10 <= result.mark <= rod.length - 10 and rod.length <= 10 * result.mark <= 9 * rod.length
  }

  // The exact point is `moment / total`. Both are doubled, since the wire's middle may be at half a
  // millimetre.
  var total = 2 * rod.grams(), moment = rod.grams() * rod.length
  for index, hanger in rod.hangers {
    invariant total == 2 * (rod.grams() + hung_weight(rod.hangers[..index]))
    invariant moment == rod.grams() * rod.length + 2 * hung_moment(rod.hangers[..index])

    // Every weight pulls somewhere on the rod, so the point is on it too.
    invariant 0 <= moment <= total * rod.length

    grams = load(hanger.piece)
    total += 2 * grams
    moment += 2 * grams * hanger.at
  }

  (low, high) = (moment / total, moment.ceil_div(total))
  mark = (2 * moment + total) / (2 * total)
  proof pull_is_linear(rod.hangers, 2 * mark - 1)
  proof pull_is_linear(rod.hangers, 2 * mark + 1)
  proof pull_is_linear(rod.hangers, 2 * low)
  proof pull_is_linear(rod.hangers, 2 * high)
  proof pull_is_linear(rod.hangers, 2 * end_room(rod))
  proof pull_is_linear(rod.hangers, 2 * (rod.length - end_room(rod)))

  // The rod tips to the right just when it's hung to the left of the exact point.
  prove (tilt(rod, 2 * end_room(rod)) < 0) == (moment < total * end_room(rod))
  prove (tilt(rod, 2 * (rod.length - end_room(rod))) > 0)
    == (moment > total * (rod.length - end_room(rod)))
  prove (low < end_room(rod)) == (moment < total * end_room(rod))
  prove (high > rod.length - end_room(rod)) == (moment > total * (rod.length - end_room(rod)))
  Balance {
    mark,
    low,
    high,
    is_near_end: low < end_room(rod) or high > rod.length - end_room(rod),
    nearer_end: if 2 * moment < total * rod.length { :left } else { :right },
  }
}

spec fn hung_weight(hangers: [Hanger]) -> Int { hangers.sum(hanger => weight(hanger.piece)) }

spec fn hung_moment(hangers: [Hanger]) -> Int {
  hangers.sum(hanger => weight(hanger.piece) * hanger.at)
}

// The `low` and `high` of a rod's balance point, for other modules' claims.
pub spec fn bounds(rod: Rod) -> (Int, Int) {
  total = 2 * (rod.grams() + hung_weight(rod.hangers))
  moment = rod.grams() * rod.length + 2 * hung_moment(rod.hangers)
  if total > 0 { (moment / total, moment.ceil_div(total)) } else { (0, 0) }
}

// Two totals give the pull about any point.
proof fn pull_is_linear(hangers: [Hanger], halves: Int) {
  claim pull(hangers, halves) == 2 * hung_moment(hangers) - halves * hung_weight(hangers)
}
