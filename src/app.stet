// The state of the interface. This module knows nothing about the screen.
import ./card { Card }
import ./census
import ./clearing
import ./outline { Line }
import ./pieces { Length, Piece, Rod }
import ./sheet
import ./sketch
import ./studio { Refusal, Spot, Studio }
import ./warnings { Warning }

// How far one key moves or stretches something, in millimetres.
pub const step = 10

// All that's worked out from an arrangement. It's kept, since the screen is drawn far more often
// than the arrangement changes.
pub data Review {
  lines: List<Line>,
  // These pieces aren't clear, in the mobile or on a rod in the pile.
  striking: Set<Text>,
  is_pile_sound: Bool,
  // The rest are about the mobile, and are empty if there's none.
  summary: Text = "",
  figures: List<sketch.Figure> = [],
  warnings: List<Warning> = [],
}

fn Review.new(studio: Studio) -> Review {
  in_pile = studio.pile.flat_map(top => warnings.find(top, none))
  var review = Review {
    lines: outline.lines(studio),
    striking: warnings.striking(in_pile),
    is_pile_sound: in_pile.is_empty(),
  }

  if studio.mobile is some(mobile) {
    review.summary = sheet.summary(mobile)
    review.figures = sketch.figures(mobile)
    review.warnings = warnings.find(mobile, studio.drop)
    review.striking.add_all(warnings.striking(review.warnings))
  }

  review
}

// `scratch` is for the example, which has no file.
pub type Saving = on | failed(Text) | scratch

pub type Mode =
  | browsing
  // This piece has been picked up, and stays where it is until it's put down.
  | carrying(Text)
  | measuring(Card)
  // These are the lines of the sheet.
  | reading(Frozen<List<Text>>)
  | helping
  | confirming_quit
  // This rod has pieces on it.
  | confirming_delete(Text)

data Version { studio: Frozen<Studio>, selected: Size }

pub type App {
  pub readonly studio: Frozen<Studio>,
  pub readonly review: Frozen<Review>,
  // A line of the outline.
  pub selected: Size,
  pub mode: Mode = :browsing,
  pub is_zoomed: Bool = false,
  // Why the last key did nothing, or what it did that isn't plain to see.
  pub notice: Text = "",
  pub saving: Saving = :on,
  pub prints_at_exit: Bool = false,
  past: List<Version> = [],
  future: List<Version> = [],
}
  // The loads, marks and warnings that are kept for the screen are never out of date.
  claim identical(@review.value, Review(@studio.value))
  claim if @studio.mobile is some(mobile) {
    @review.warnings == warnings.find(mobile, @studio.drop)
  }
  // Whatever changes the studio leaves the one before it for undo, and forgets no earlier one.
  claim every method except [undo, show] {
    (@studio == old @studio and @past == old @past) or is_next(@past, old @past, old @studio.value)
  }

// Whether `versions` is `earlier`, and then a version of this studio.
spec fn is_next(versions: [Version], earlier: [Version], studio: Studio) -> Bool {
  versions.last() is some(last) and last.studio.value == studio and versions == earlier + [last]
}

pub fn App.new(take studio: Studio) -> App {
  App {
    review: Frozen.of(Review(studio)),
    selected: if studio.mobile is none { 0 } else { 1 },
    studio: Frozen.of(studio),
  }
}

// This is none on a heading.
pub fn App.selected_name(self) -> Text? {
  if @review.lines[@selected] is :piece(row) { row.name } else { none }
}

// Every change goes through here, so that it's reviewed and can be undone. It leaves the piece
// called `focus` selected. With no focus, or if nothing changed, the selection stays.
fn App.change<E>(edit self, focus: Text?, apply: fn(edit Studio) fails E) {
  var changed = copy @studio.value
  apply(edit changed)
  if changed == @studio.value { return }

  @past.push(@version())
  @future.clear()
  @show(Version { studio: Frozen.of(changed), selected: @selected })
  name = focus else return
  @selected = @review.lines.find_where(line => line is :piece(row) and row.name == name)
    else panic("the focus is in the studio")
}

// A key's change has nowhere to show a refusal but the notice. Returns false if it's refused.
fn App.try_change(edit self, focus: Str, apply: fn(edit Studio) fails Refusal) -> Bool {
  @change(focus, apply) catch refusal {
    @tell(refusal.message())
    return false
  }

  true
}

fn App.version(self) -> Version { Version { studio: @studio, selected: @selected } }

fn App.show(edit self, version: Version) {
  @review = Frozen.of(Review(version.studio.value))
  @studio = version.studio
  @selected = version.selected
}

pub fn App.undo(edit self) {
  claim if (old @past).is_empty() {
    @studio == old @studio
  } else {
    is_next(old @past, @past, @studio.value) and is_next(@future, old @future, old @studio.value)
  }

  earlier = @past.pop() else return @tell("There's nothing to undo.")
  @future.push(@version())
  @show(earlier)
}

pub fn App.redo(edit self) {
  claim if (old @future).is_empty() {
    @studio == old @studio
  } else {
    is_next(old @future, @future, @studio.value)
  }

  later = @future.pop() else return @tell("There's nothing to redo.")
  @past.push(@version())
  @show(later)
}

fn App.tell(edit self, take message: Text) { @notice = message }

// Returns the selected piece, or else asks for one.
fn App.require_piece(edit self) -> Piece? {
  if @selected_name() is some(name) { return @studio.get(name).piece }
  @tell("Select a piece first.")
  none
}

fn App.require_rod(edit self) -> (Piece, Rod)? {
  piece = try @require_piece()
  if piece.body is :rod(rod) { return (piece, rod) }
  @tell("{piece.name} isn't a rod.")
  none
}

fn App.update(edit self, piece: Piece) {
  _ = @try_change(piece.name, changed => changed.replace(piece.name, piece))
}

// Moves the selected piece along its rod. It stops at an end.
pub fn App.slide(edit self, distance: Int) {
  claim @studio.value.has_pieces_of(old @studio.value)

  name = (@require_piece() else return).name
  :rod(holder, at) = copy @studio.get(name).spot else return @tell("{name} isn't on a rod.")
  target = (at + distance).clamp(0, @studio.rod(holder).length)
  if target == at { return @tell("{name} is at the end of {holder}.") }
  _ = @try_change(name, changed => changed.move(name, :rod(holder, target)))
}

pub fn App.lengthen_string(edit self, extra: Int) {
  claim @studio.value.has_names_of(old @studio.value)
  claim @studio.value.has_loops_of(old @studio.value)

  piece = @require_piece() else return
  length = piece.string + extra
  string = Length.of(length) else return @tell("A string can't be {length} mm long.")
  proof census.string_keeps_names_and_loops(piece, string)
  @update(Piece { ..piece, string })
}

pub fn App.lengthen_rod(edit self, extra: Int) {
  claim @studio.value.has_names_of(old @studio.value)
  claim @studio.value.has_loops_of(old @studio.value)

  (piece, rod) = @require_rod() else return
  wanted = rod.length + extra
  length = Length.of(wanted) else return @tell("A rod can't be {wanted} mm long.")
  proof census.length_keeps_names_and_loops(piece, rod, length)
  @update(Piece { ..piece, body: :rod(rod.with_length(length)) })
}

pub fn App.flip(edit self) {
  claim @studio.value.has_pieces_of(old @studio.value)

  (piece, rod) = @require_rod() else return
  @update(Piece { ..piece, body: :rod(rod.flipped()) })
}

// The selected rod, the selected shape's rod, or on the ceiling's heading the top rod.
fn App.require_rod_to_clear(edit self) -> Text? {
  name: Text = match @review.lines[@selected] {
    :piece(row) => row.name
    :ceiling if @studio.mobile is some(top) => top.name
    :ceiling | :pile => {
      @tell("There's no rod here to clear.")
      return none
    }
  }

  if @studio.get(name).nearest_rod() is some(rod) { return rod }
  @tell("There's no rod to clear: {name} isn't on one.")
  none
}

pub fn App.clear(edit self) {
  name = @require_rod_to_clear() else return
  before = @studio
  @change(none, changed => changed.clear(name)) catch obstacle { return @tell(obstacle.message()) }
  @tell(clearing.describe(before.get(name).piece, @studio.get(name).piece))
}

// A rod with pieces on it waits for `confirm_delete`.
pub fn App.delete(edit self) {
  // This never takes any piece but the selected one.
  claim every name: Text {
    if (old self).selected_name() != name {
      @studio.value.count(:named(name)) == (old @studio.value).count(:named(name))
    }
  }

  piece = @require_piece() else return
  if piece.body is :rod(rod) and not rod.hangers.is_empty() {
    @mode = :confirming_delete(piece.name)
    return
  }

  @remove(piece.name)
  @tell("Deleted {piece.name}. Press u to undo.")
}

pub fn App.confirm_delete(edit self, rod: Str) {
  @remove(rod)
  @mode = :browsing
  @tell("Deleted {rod}, and all that hung from it. Press u to undo.")
}

// Takes away the selected piece, which has this name, and selects the line above it.
fn App.remove(edit self, name: Str) {
  @change(none, changed => _ = changed.remove(name))
  @selected -= 1
}

// Where a piece goes if it's put down at the selection: on a rod, or beside a shape.
fn App.selected_spot(self) -> Spot {
  name = match @review.lines[@selected] {
    :ceiling => return :ceiling
    :pile => return :pile
    :piece(row) => row.name
  }

  placed = @studio.get(name)
  rod = placed.nearest_rod() else return placed.spot
  :rod(rod, @studio.rod(rod).free_position())
}

pub fn App.pick_up(edit self) {
  piece = @require_piece() else return
  @mode = :carrying(piece.name)
  @is_zoomed = false
}

// After a refusal the piece is still being carried, so that another place can be chosen.
pub fn App.put_down(edit self, carried: Str) {
  claim @studio.value.has_pieces_of(old @studio.value)

  spot = @selected_spot()
  if @selected_name() == carried or @try_change(carried, changed => changed.move(carried, spot)) {
    @mode = :browsing
  }
}

pub fn App.swap_with_selected(edit self, carried: Str) {
  claim @studio.value.has_pieces_of(old @studio.value)

  other = @require_piece() else return
  if @try_change(carried, changed => changed.swap(carried, other.name)) { @mode = :browsing }
}

pub fn App.take_down(edit self) {
  claim @studio.value.has_pieces_of(old @studio.value)

  name = (@require_piece() else return).name
  if @studio.get(name).spot is :pile { return @tell("{name} is already in the pile.") }
  _ = @try_change(name, changed => changed.move(name, :pile))
}

// There's no use in filling in a card for a place that's taken.
fn App.require_free_spot(edit self) -> Spot? {
  spot = @selected_spot()
  if spot is :ceiling and @studio.mobile is some(top) {
    @tell("{top.name} already hangs from the ceiling. Press a on it to add a rod above.")
    return none
  }

  spot
}

pub fn App.add_shape(edit self) {
  spot = @require_free_spot() else return
  @mode = :measuring(card.for_new_shape(@studio.value, spot))
}

pub fn App.add_rod(edit self) {
  spot = @require_free_spot() else return
  @mode = :measuring(card.for_new_rod(@studio.value, spot))
}

pub fn App.add_rod_above(edit self) {
  piece = @require_piece() else return
  @mode = :measuring(card.for_rod_above(@studio.value, piece.name))
}

pub fn App.measure_again(edit self) {
  piece = @require_piece() else return
  @mode = :measuring(card.for_piece(@studio.value, piece.name))
}

pub fn App.measure_drop(edit self) { @mode = :measuring(card.for_drop(@studio.value)) }

// Accepts the card, or else leaves it open and returns where to type next. A field that's only
// empty isn't a mistake, so Enter leads through a new card.
pub fn App.submit(edit self, filled: Card) -> card.Input? {
  @change(filled.piece_name(), changed => filled.apply(edit changed)) catch e {
    (input, problem): (card.Input, Text) = match e {
      card.Invalid(invalid) if filled.text(invalid.field).is_empty() => (:number(invalid.field), "")
      card.Invalid(invalid) => (:number(invalid.field), invalid.message)
      Refusal(refusal) =>
        (if refusal is :past_end(_, _) { :number(:at) } else { :piece_name }, refusal.message())
    }

    @mode = :measuring(Card { ..filled, problem })
    return input
  }

  @mode = :browsing
  none
}

pub fn App.read_sheet(edit self) {
  mobile = @studio.mobile
    else return @tell("There's nothing to cut until something hangs from the ceiling.")
  text = sheet.write(mobile, @studio.drop, @review.warnings)
  @mode = :reading(Frozen.of(text.lines().map(line => copy line)))
}

pub fn App.would_lose_work(self) -> Bool { @saving is :scratch and not @past.is_empty() }
