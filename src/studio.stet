// Everything in the studio, and the ways to rearrange it. Pieces are known by their names, so no
// two have the same one. A change that's refused leaves the studio as it was.
part studio_spec

import ./census { Wanted, contains, count }
import ./clearing
import ./pieces { Hanger, Length, Piece, Position, Rod }

// The pile holds what isn't hanging in the mobile, which may be a rod with pieces on it.
pub type Studio {
  pub readonly mobile: Piece? = none,
  pub readonly pile: List<Piece> = [],
  // How far below the ceiling the mobile may reach, if there's a limit.
  pub drop: Length? = none,
}
  claim every name: Text { count_in(@mobile, @pile, :named(name)) <= 1 }

pub type Spot = ceiling | pile | rod(name: Text, at: Position)

pub type Refusal =
  | bad_name
  | name_taken(Text)
  | ceiling_taken(Text)
  | no_such_rod(Text)
  | past_end(rod: Text, length: Int)
  | hangs_below(lower: Text, upper: Text)

pub fn Refusal.message(self) -> Text {
  match self {
    :bad_name => "A name has to be printable text, with no space at either end."
    :name_taken(name) => "Another piece is called {name}."
    :ceiling_taken(name) => "{name} already hangs from the ceiling."
    :no_such_rod(name) => "There's no rod called {name}."
    :past_end(rod, length) => "{rod} is only {length} mm long."
    :hangs_below(lower, upper) if lower == upper => "{upper} can't hang from itself."
    :hangs_below(lower, upper) => "{lower} hangs below {upper}."
  }
}

pub fn Studio.new() -> Studio { Studio {} }

// A piece, and what it hangs from or lies in.
pub data Placed { piece: read Piece, spot: Spot }

// The name of this piece if it's a rod, or else of the rod that it hangs from, if there is one.
pub fn Placed.nearest_rod(self) -> Text? {
  if @piece.body is :rod(_) { return @piece.name }
  if @spot is :rod(holder, _) { holder } else { none }
}

// Lists every piece, with each rod before what hangs from it.
pub fn Studio.all(self) -> List<Placed> {
  claim every wanted: Wanted { count_listed(result, wanted) == @count(wanted) }
  claim every placed in result { @contains(placed.piece) }

  var listed = List<Placed>()
  if @mobile is some(top) { listed.append(branch(top, :ceiling)) }
  for top in @pile { listed.append(branch(top, :pile)) }
  listed
}

fn branch(top: Piece, take spot: Spot) -> List<Placed> {
  claim every wanted: Wanted { count_listed(result, wanted) == count(top, wanted) }
  claim every placed in result { contains(top, placed.piece) }

  var listed = List<Placed>(), waiting: List<Placed> = [Placed { piece: top, spot }]
  while waiting.pop() is some(next) {
    invariant every wanted: Wanted {
      count_listed(listed, wanted) + count_waiting(waiting, wanted) == count(top, wanted)
    }

    piece = next.piece
    proof census.contains_what_hangs(top, piece)
    listed.push(next)
    :rod(rod) = piece.body else continue
    for index, hanger in reverse rod.hangers {
      invariant every wanted: Wanted {
        count_listed(listed, wanted)
            + count_waiting(waiting, wanted)
            + rod.hangers[..index].sum(each => count(each.piece, wanted))
          == count(top, wanted)
      }

      waiting.push(Placed { piece: hanger.piece, spot: :rod(piece.name, hanger.at) })
    }
  }

  listed
}

pub fn Studio.find(self, name: Str) -> Placed? {
  for placed in take @all() {
    if placed.piece.name == name { return placed }
  }

  none
}

// Like `find`, for a name that came from this studio.
pub fn Studio.get(self, name: Str) -> Placed {
  claim result.piece.name == name and @contains(result.piece)

  @find(name) else panic("the piece is in the studio")
}

pub fn Studio.rod(self, name: Str) -> read Rod {
  :rod(rod) = @get(name).piece.body else panic("the piece is a rod")
  rod
}

pub fn Studio.add(edit self, take piece: Piece, spot: Spot) {
  claim if fails { self == old self }
  claim every wanted: Wanted {
    if succeeds {
      @count(wanted) == (old self).count(wanted) + count(old piece, wanted)
    }
  }

  var names = Set.of(@all().map(placed => placed.piece.name))
  listed = branch(piece, spot)
  for index, Placed { piece: added, .. } in listed {
    invariant every name: Text {
      @count(:named(name)) + count_listed(listed[..index], :named(name))
        == if names.has(name) { 1 } else { 0 }
    }

    if not is_valid_name(added.name) { fail Refusal.bad_name }
    if names.has(added.name) { fail Refusal.name_taken(added.name) }
    names.add(added.name)
  }

  @put(piece, spot)
}

fn is_valid_name(name: Str) -> Bool {
  not name.is_empty()
    and name == name.trim()
    and not name.char_list().any(char => char.is_unsafe_to_print())
}

// Takes a piece away, with all that hangs from it.
pub fn Studio.remove(edit self, name: Str) -> Piece {
  claim result.name == name and (old self).contains(result)
  claim every named: Piece {
    if named.name == name and (old self).contains(named) { result == named }
  } by {
    name_settles_piece(old self, result, named)
  }

  claim every wanted: Wanted {
    @count(wanted) == (old self).count(wanted) - count(result, wanted)
  }

  if @mobile is some(top) and top.name == name { return @mobile.take() else never }
  if edit @mobile is some(top) and untie(edit top, name) is some(piece) { return piece }
  if @pile.find_where(top => top.name == name) is some(row) { return @pile.remove(row) }
  for edit top in @pile {
    if untie(edit top, name) is some(piece) { return piece }
  }

  panic("the piece is in the studio")
}

pub fn Studio.move(edit self, name: Str, spot: Spot) {
  claim @has_pieces_of(old self)
  claim if fails { self == old self }

  if spot is :rod(holder, _) { @refuse_if_below(holder, name) }
  var moved = copy self
  piece = moved.remove(name)
  moved.put(piece, spot)
  self = moved
}

// Each piece takes its string, and all that hangs from it, to the other's place.
pub fn Studio.swap(edit self, one: Str, other: Str) {
  claim @has_pieces_of(old self)
  claim if fails { self == old self }

  if one == other { return }
  @refuse_if_below(one, other)
  @refuse_if_below(other, one)
  (one_spot, other_spot) = (copy @get(one).spot, copy @get(other).spot)
  var swapped = copy self
  (first, second) = (swapped.remove(one), swapped.remove(other))
  swapped.put(first, other_spot)
  swapped.put(second, one_spot)
  self = swapped
}

// Puts a changed piece in the place of the one with this name.
pub fn Studio.replace(edit self, name: Str, take piece: Piece) {
  claim if fails { self == old self }
  claim every wanted: Wanted {
    if succeeds {
      @count(wanted)
        == (old self).count(wanted)
          - count((old self).get(name).piece, wanted)
          + count(old piece, wanted)
    }
  }

  spot = copy @get(name).spot
  row = @pile.find_where(each => each.name == name)
  var changed = copy self
  _ = changed.remove(name)
  changed.add(piece, spot)
  if row is some(index) { changed.move_last_in_pile(index) }
  self = changed
}

// Lengthens strings and rods until all that hangs from this rod swings clear.
pub fn Studio.clear(edit self, name: Str) {
  claim if fails { self == old self }
  claim @drop == old @drop and @has_names_of(old self)
  claim if succeeds and old @mobile is some(before) {
    @mobile is some(after)
      and clearing.is_grown(before, after)
      and clearing.respects_drop(before, after, @drop)
      and clearing.is_clear_from(after, name)
  }

  claim if succeeds {
    @pile.size == (old @pile).size and every row, top in @pile {
      clearing.is_grown((old @pile)[row], top) and clearing.is_clear_from(top, name)
    }
  }

  var mobile = @mobile, pile = @pile
  if edit mobile is some(top) { clearing.clear(edit top, name, @drop) }
  for edit top in pile { clearing.clear(edit top, name, none) }
  self = Studio { mobile, pile, drop: @drop }
}

fn Studio.move_last_in_pile(edit self, row: Size) {
  claim @has_pieces_of(old self)

  @pile.insert(row, @pile.remove(@pile.size - 1))
}

fn Studio.refuse_if_below(self, lower: Str, upper: Str) {
  top = @get(upper)
  if branch(top.piece, top.spot).any(placed => placed.piece.name == lower) {
    fail Refusal.hangs_below(lower, upper)
  }
}

fn Studio.put(edit self, take piece: Piece, spot: Spot) {
  proved require every name: Text { @count(:named(name)) + count(piece, :named(name)) <= 1 }
  claim if fails { self == old self }
  claim every wanted: Wanted {
    if succeeds {
      @count(wanted) == (old self).count(wanted) + count(old piece, wanted)
    }
  }

  match spot {
    :ceiling => {
      if @mobile is some(top) { fail Refusal.ceiling_taken(top.name) }
      @mobile = piece
    }
    :pile => @pile.push(piece)
    :rod(holder, at) => {
      hanger = Hanger { at, piece }
      if edit @mobile is some(top) and tie(edit top, holder, hanger) { return }
      for edit top in @pile {
        if tie(edit top, holder, hanger) { return }
      }

      fail Refusal.no_such_rod(holder)
    }
  }
}

// Returns false if neither this piece nor any below it is the rod called `holder`.
fn tie(edit piece: Piece, holder: Str, added: Hanger) -> Bool fails Refusal {
  claim if succeeds and result {
    every wanted: Wanted {
      count(piece, wanted) == count(old piece, wanted) + count(added.piece, wanted)
    }
  } else {
    piece == old piece
  }

  is_holder = piece.name == holder
  :rod(rod) = edit piece.body else return false
  if is_holder {
    if added.at > rod.length { fail Refusal.past_end(holder, rod.length) }
    rod.hangers.push(copy added)
    return true
  }

  for edit hanger in rod.hangers {
    if tie(edit hanger.piece, holder, added) { return true }
  }

  false
}

// Takes the named piece from below this one, if it's there.
fn untie(edit piece: Piece, name: Str) -> Piece? {
  claim if result is some(gone) {
    gone.name == name and contains(old piece, gone) and every wanted: Wanted {
      count(piece, wanted) == count(old piece, wanted) - count(gone, wanted)
    }
  } else {
    piece == old piece
  }

  :rod(rod) = edit piece.body else return none
  if rod.hangers.find_where(hanger => hanger.piece.name == name) is some(index) {
    return rod.hangers.remove(index).piece
  }

  for edit hanger in rod.hangers {
    if untie(edit hanger.piece, name) is some(gone) { return gone }
  }

  none
}
