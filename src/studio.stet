// Everything in the studio, and the ways to rearrange it. Pieces are known by their names, so no
// two have the same one. A change that's refused leaves the studio as it was.
import ./pieces { Hanger, Piece, Position, Rod }

// The pile holds what isn't hanging in the mobile, which may be a rod with pieces on it.
pub type Studio { pub readonly mobile: Piece? = none, pub readonly pile: List<Piece> = [] }

pub type Spot = ceiling | pile | rod(name: Text, at: Position)

pub type Refusal =
  | bad_name
  | name_taken(Text)
  | ceiling_taken(Text)
  | no_such_rod(Text)
  | past_end(rod: Text, length: Int)
  | hangs_below(lower: Text, upper: Text)

pub fn Refusal.message(self) -> Text {
  match self {
    :bad_name => "A name has to be printable text, with no space at either end."
    :name_taken(name) => "Another piece is called {name}."
    :ceiling_taken(name) => "{name} already hangs from the ceiling."
    :no_such_rod(name) => "There's no rod called {name}."
    :past_end(rod, length) => "{rod} is only {length} mm long."
    :hangs_below(lower, upper) if lower == upper => "{upper} can't hang from itself."
    :hangs_below(lower, upper) => "{lower} hangs below {upper}."
  }
}

pub fn Studio.new() -> Studio { Studio {} }

// A piece, and what it hangs from or lies in.
pub data Placed { piece: read Piece, spot: Spot }

// Lists every piece, with each rod before what hangs from it.
pub fn Studio.all(self) -> List<Placed> {
  var listed = List<Placed>()
  if @mobile is some(top) { listed.append(branch(top, :ceiling)) }
  for top in @pile { listed.append(branch(top, :pile)) }
  listed
}

fn branch(top: Piece, take spot: Spot) -> List<Placed> {
  var listed = List<Placed>(), waiting: List<Placed> = [Placed { piece: top, spot }]
  while waiting.pop() is some(next) {
    piece = next.piece
    listed.push(next)
    :rod(rod) = piece.body else continue
    for _, hanger in reverse rod.hangers {
      waiting.push(Placed { piece: hanger.piece, spot: :rod(piece.name, hanger.at) })
    }
  }

  listed
}

pub fn Studio.find(self, name: Str) -> Placed? {
  for placed in take @all() {
    if placed.piece.name == name { return placed }
  }

  none
}

// Like `find`, for a name that came from this studio.
pub fn Studio.get(self, name: Str) -> Placed {
  @find(name) else panic("the piece is in the studio")
}

pub fn Studio.rod(self, name: Str) -> read Rod {
  :rod(rod) = @get(name).piece.body else panic("the piece is a rod")
  rod
}

pub fn Studio.add(edit self, take piece: Piece, spot: Spot) {
  var names = Set.of(@all().map(placed => placed.piece.name))
  for Placed { piece: added, .. } in branch(piece, spot) {
    if not is_valid_name(added.name) { fail Refusal.bad_name }
    if names.has(added.name) { fail Refusal.name_taken(added.name) }
    names.add(added.name)
  }

  @put(piece, spot)
}

fn is_valid_name(name: Str) -> Bool {
  not name.is_empty()
    and name == name.trim()
    and not name.char_list().any(char => char.is_unsafe_to_print())
}

// Takes a piece away, with all that hangs from it.
pub fn Studio.remove(edit self, name: Str) -> Piece {
  Placed { piece, spot } = @get(name)
  removed = copy piece
  match copy spot {
    :ceiling => @mobile = none
    :pile => @pile.retain(each => each.name != name)
    :rod(holder, _) =>
      @change_hangers(holder, hangers => hangers.retain(each => each.piece.name != name))
  }

  removed
}

pub fn Studio.move(edit self, name: Str, spot: Spot) {
  if spot is :rod(holder, _) { @refuse_if_below(holder, name) }
  var moved = copy self
  piece = moved.remove(name)
  moved.put(piece, spot)
  self = moved
}

// Each piece takes its string, and all that hangs from it, to the other's place.
pub fn Studio.swap(edit self, one: Str, other: Str) {
  if one == other { return }
  @refuse_if_below(one, other)
  @refuse_if_below(other, one)
  (one_spot, other_spot) = (copy @get(one).spot, copy @get(other).spot)
  (first, second) = (@remove(one), @remove(other))
  @put(first, other_spot)
  @put(second, one_spot)
}

// Puts a changed piece in the place of the one with this name.
pub fn Studio.replace(edit self, name: Str, take piece: Piece) {
  spot = copy @get(name).spot
  row = @pile.find_where(each => each.name == name)
  var changed = copy self
  _ = changed.remove(name)
  changed.add(piece, spot)
  if row is some(index) {
    changed.pile.insert(index, changed.pile.remove(changed.pile.size - 1))
  }

  self = changed
}

fn Studio.refuse_if_below(self, lower: Str, upper: Str) {
  top = @get(upper)
  if branch(top.piece, top.spot).any(placed => placed.piece.name == lower) {
    fail Refusal.hangs_below(lower, upper)
  }
}

fn Studio.put(edit self, take piece: Piece, spot: Spot) {
  match spot {
    :ceiling => {
      if @mobile is some(top) { fail Refusal.ceiling_taken(top.name) }
      @mobile = piece
    }
    :pile => @pile.push(piece)
    :rod(holder, at) => {
      found = @find(holder) else fail Refusal.no_such_rod(holder)
      :rod(rod) = found.piece.body else fail Refusal.no_such_rod(holder)
      if at > rod.length { fail Refusal.past_end(holder, rod.length) }
      @change_hangers(holder, hangers => hangers.push(Hanger { at, piece }))
    }
  }
}

fn Studio.change_hangers(edit self, holder: Str, change: fn(edit List<Hanger>)) {
  if edit @mobile is some(top) { change_hangers_below(edit top, holder, change) }
  for edit top in @pile { change_hangers_below(edit top, holder, change) }
}

fn change_hangers_below(edit piece: Piece, holder: Str, change: fn(edit List<Hanger>)) {
  is_holder = piece.name == holder
  :rod(rod) = edit piece.body else return
  if is_holder { return change(edit rod.hangers) }
  for edit hanger in rod.hangers { change_hangers_below(edit hanger.piece, holder, change) }
}
