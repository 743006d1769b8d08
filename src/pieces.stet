// What a mobile is made of: shapes, and rods that other pieces hang from. Lengths are in
// millimetres.

// The upper limits are far beyond any studio: a tonne, 100 m, and 100 kg for each metre.
pub const max_grams = 1_000_000
pub const max_length = 100_000
pub const max_wire = 100_000

pub const max_loop = 1000

pub type Grams = Int where 1 <= it <= max_grams
pub type Length = Int where 1 <= it <= max_length
pub type GramsPerMetre = Int where 1 <= it <= max_wire

// The wire that the loop at each end of a rod takes.
pub type LoopLength = Int where 0 <= it <= max_loop

// A distance from a rod's left end.
pub type Position = Int where 0 <= it <= max_length

// A shape or a rod, with the string that it hangs by and everything that hangs from it.
pub data Piece { name: Text, string: Length, body: Body }

pub type Body = shape(Shape) | rod(Rod)

// A shape hangs by the middle of its top, and turns about its string.
pub data Shape { grams: Grams, width: Length, height: Length, form: Form = :disc }

// This only changes the sketch. Any shape is taken to sweep its full width at every height.
pub type Form = disc | leaf | triangle | block | crescent | star

// `length` is from end to end, once the loops are bent.
pub data Rod {
  length: Length,
  wire: GramsPerMetre,
  loop_length: LoopLength = 0,
  hangers: List<Hanger> = [],
} where every hanger in hangers { hanger.at <= length }

// A piece, and where its string is tied to a rod.
pub data Hanger { at: Position, piece: Piece }

// How much wire the rod takes. This can be more than `max_length`.
pub fn Rod.cut_length(self) -> Int {
  // Bending a loop at each end leaves the finished length.
  claim result - @loop_length - @loop_length == @length

  @length + 2 * @loop_length
}

// The weight of the wire alone, loops included, to the nearest gram. Even the lightest rod weighs
// something, so every rod has a balance point.
pub fn Rod.grams(self) -> Int {
  spec milligrams = (@loop_length + @length + @loop_length) * @wire
  claim result >= 1
  claim if milligrams >= 500 { -500 < result * 1000 - milligrams <= 500 } else { result == 1 }

  max((@cut_length() * @wire + 500) / 1000, 1)
}

// How far the piece reaches below the end of its string.
pub fn Piece.height(self) -> Int {
  match @body {
    :shape(shape) => shape.height
    :rod(_) => 0
  }
}

// How far a rod's loops may reach above and below its line. A shape has no ring.
pub fn Piece.ring(self) -> Int {
  // A loop that's bent into a circle is no wider than this, since pi is over 3.14.
  claim if @body is :rod(rod) { 314 * result >= 100 * rod.loop_length }

  if @body is :rod(rod) { rod.loop_length.ceil_div(3) } else { 0 }
}

// Whether the named piece is this one or below it, and ends `depth` below the top of this one's
// string.
pub spec fn ends_at(piece: Piece, name: Text, depth: Int) -> Bool {
  claim if result { depth >= piece.string }

  below = depth - piece.string
  match piece.body {
    :shape(shape) => piece.name == name and below == shape.height
    :rod(rod) => (piece.name == name and below == 0)
      or any hanger in rod.hangers { ends_at(hanger.piece, name, below) }
  }
}

// A piece, and how far down it ends.
pub data Lowest { name: Str, depth: Int }

// The lowest of this piece and all below it, measured from the top of its string. On a tie, it's
// the first in the outline.
pub fn Piece.lowest(self) -> Lowest {
  claim ends_at(self, result.name, result.depth)
  claim every name: Text, depth: Int {
    if ends_at(self, name, depth) { depth <= result.depth }
  }

  var lowest = Lowest { name: @name, depth: @height() }, at = 0
  if @body is :rod(rod) {
    for index, hanger in rod.hangers {
      invariant every done in rod.hangers[..index] {
        every name: Text, depth: Int {
          if ends_at(done.piece, name, depth - @string) { depth <= @string + lowest.depth }
        }
      }

      below = hanger.piece.lowest()
      if below.depth > lowest.depth or (below.depth == lowest.depth and hanger.at < at) {
        (lowest, at) = (below, hanger.at)
      }
    }
  }

  Lowest { ..lowest, depth: @string + lowest.depth }
}

// How many pieces hang below this one, at every level.
pub fn Piece.count_below(self) -> Int {
  :rod(rod) = @body else return 0
  rod.hangers.sum(hanger => 1 + hanger.piece.count_below())
}

// The weight of this piece, without what hangs from it.
pub fn Piece.grams(self) -> Int {
  match @body {
    :shape(shape) => shape.grams
    :rod(rod) => rod.grams()
  }
}

// The pieces on a rod keep their places in proportion, so one at an end stays at that end.
pub fn Rod.with_length(self, length: Length) -> Rod {
  Rod {
    length,
    wire: @wire,
    loop_length: @loop_length,
    hangers: @hangers.map(hanger => Hanger { ..hanger, at: @scale(hanger.at, length) }),
  }
}

// Where a place on this rod comes to at another length, to the nearest millimetre.
pub fn Rod.scale(self, at: Position, length: Length) -> Int {
  (2 * at * length + @length) / (2 * @length)
}

// The same rod, turned end for end.
pub fn Rod.flipped(self) -> Rod {
  Rod { ..self, hangers: @hangers.map(hanger => Hanger { ..hanger, at: @length - hanger.at }) }
}

// Where the next piece goes: the left end, then the right, and then the middle of the widest gap.
pub fn Rod.free_position(self) -> Position {
  taken = @hangers.map(hanger => hanger.at).sorted()
  if not taken.has(0) { return 0 }
  if not taken.has(@length) { return @length }

  var start = 0, width = 0
  for index in 1..taken.size {
    gap = taken[index] - taken[index - 1]
    if gap > width { (start, width) = (taken[index - 1], gap) }
  }

  start + width / 2
}
