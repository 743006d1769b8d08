// The card on which a piece's measurements, or the drop, are typed.
import unicode
import ./pieces {
  Form, Hanger, Length, Piece, Rod, Shape, max_grams, max_length, max_loop, max_wire,
}
import ./studio { Spot, Studio }

const usual_string = 100
const usual_wire = 25  // 2 mm steel

// Each of these is a whole number, from `low` to `high`.
pub table Field | title: Str | low: Int | high: Int  | unit: Str {
  grams         | "Weight"   | 1        | max_grams  | "g"
  width         | "Width"    | 1        | max_length | "mm"
  height        | "Height"   | 1        | max_length | "mm"
  length        | "Length"   | 1        | max_length | "mm"
  wire          | "Wire"     | 1        | max_wire   | "g for each metre"
  loop_length   | "Loop"     | 0        | max_loop   | "mm of wire at each end"
  string        | "String"   | 1        | max_length | "mm"
  at            | "Tied at"  | 0        | max_length | "mm from the rod's left end"
  drop          | "Drop"     | 1        | max_length | "mm below the ceiling, or blank for no limit"
}

// Somewhere to type on a card.
pub type Input = piece_name | number(Field)

pub data Card { title: Text, subject: Subject, typed: Map<Field, Text>, problem: Text = "" }

pub type Subject = piece(Draft) | drop

// What a piece's card has besides its numbers.
pub data Draft {
  purpose: Purpose,
  kind: Kind,
  typed_name: Text = "",
  // The name that's used if none is typed.
  spare_name: Text,
}

pub type Purpose = add(Spot) | add_above(Text) | change(Text)
pub type Kind = shape(Form) | rod

// This field is empty, or isn't a number in its range.
pub data Invalid { field: Field, message: Text }

// What has to be measured starts empty, so that a guess can't be left in by mistake.
pub fn for_new_shape(studio: Studio, spot: Spot) -> Card {
  spare_name = unused_name(studio, "Shape")
  Card {
    title: "New shape",
    subject: :piece(Draft { purpose: :add(spot), kind: :shape(:disc), spare_name }),
    typed: with_place(shape_fields(none), usual_string, spot),
  }
}

pub fn for_new_rod(studio: Studio, spot: Spot) -> Card {
  new_rod(studio, "New rod", :add(spot), spot)
}

// The new rod takes this piece's place, and the piece hangs from its left end.
pub fn for_rod_above(studio: Studio, name: Str) -> Card {
  new_rod(studio, "New rod above {name}", :add_above(name), studio.get(name).spot)
}

fn new_rod(studio: Studio, title: Str, purpose: Purpose, spot: Spot) -> Card {
  fields = if spot is :rod(holder, _) {
    above = studio.rod(holder)
    rod_fields(none, above.wire, above.loop_length)
  } else {
    rod_fields(none, usual_wire, 0)
  }

  Card {
    title,
    subject: :piece(Draft { purpose, kind: :rod, spare_name: unused_name(studio, "Rod") }),
    typed: with_place(fields, usual_string, spot),
  }
}

pub fn for_piece(studio: Studio, name: Str) -> Card {
  placed = studio.get(name)
  (kind, fields): (Kind, Map<Field, Text>) = match placed.piece.body {
    :shape(shape) => (:shape(shape.form), shape_fields(shape))
    :rod(rod) => (:rod, rod_fields(rod.length, rod.wire, rod.loop_length))
  }

  Card {
    title: "Change {name}",
    subject: :piece(Draft { purpose: :change(name), kind, typed_name: name, spare_name: name }),
    typed: with_place(fields, placed.piece.string, placed.spot),
  }
}

pub fn for_drop(studio: Studio) -> Card {
  Card {
    title: "How low may the mobile reach?",
    subject: :drop,
    typed: written([(:drop, studio.drop)]),
  }
}

fn shape_fields(shape: Shape?) -> Map<Field, Text> {
  written([(:grams, shape?.grams), (:width, shape?.width), (:height, shape?.height)])
}

fn rod_fields(length: Int?, wire: Int, loop_length: Int) -> Map<Field, Text> {
  written([(:length, length), (:wire, wire), (:loop_length, loop_length)])
}

// A field with no number is left empty.
fn written(numbers: [(Field, Int?)]) -> Map<Field, Text> {
  Map.of(numbers, ((field, number)) => (field, if number is some(known) { "{known}" } else { "" }))
}

fn with_place(take fields: Map<Field, Text>, string: Int, spot: Spot) -> Map<Field, Text> {
  fields[:string] = "{string}"
  if spot is :rod(_, at) { fields[:at] = "{at}" }
  fields
}

fn unused_name(studio: Studio, kind: Str) -> Text {
  var number = 1
  while studio.find("{kind} {number}") is not none { number += 1 }
  "{kind} {number}"
}

// What the card's piece will be called, if it's for a piece.
pub fn Card.piece_name(self) -> Text? {
  if @subject is :piece(draft) { draft.name() } else { none }
}

fn Draft.name(self) -> Text {
  typed = unicode.trim(@typed_name)
  if typed.is_empty() { @spare_name } else { typed }
}

// Makes the change that the card describes. After a failure, the studio may be half changed.
pub fn Card.apply(self, edit studio: Studio) {
  match @subject {
    :piece(draft) => @place(edit studio, @piece(draft), draft.purpose)
    :drop => studio.drop = @drop()
  }
}

fn Card.drop(self) -> Length? {
  if @text(:drop).is_blank() { none } else { @number(:drop) }
}

// A rod comes with nothing on it.
fn Card.piece(self, draft: Draft) -> Piece {
  body: pieces.Body = match draft.kind {
    :shape(form) => :shape(Shape {
      grams: @number(:grams),
      width: @number(:width),
      height: @number(:height),
      form,
    })
    :rod => :rod(Rod {
      length: @number(:length),
      wire: @number(:wire),
      loop_length: @number(:loop_length),
    })
  }

  Piece { name: draft.name(), string: @number(:string), body }
}

fn Card.place(self, edit studio: Studio, take piece: Piece, purpose: Purpose) {
  match purpose {
    :add(spot) => studio.add(piece, @typed_spot(spot))
    :add_above(name) => {
      if edit piece.body is :rod(rod) {
        rod.hangers.push(Hanger { at: 0, piece: studio.get(name).piece })
      }

      @replace(edit studio, name, piece)
    }
    :change(name) => {
      if piece.body is :rod(rod) {
        piece.body = :rod(Rod { ..rod, hangers: studio.rod(name).with_length(rod.length).hangers })
      }

      @replace(edit studio, name, piece)
    }
  }
}

fn Card.replace(self, edit studio: Studio, name: Str, piece: Piece) {
  old_spot = copy studio.get(name).spot
  spot = @typed_spot(old_spot)
  if piece != studio.get(name).piece { studio.replace(name, piece) }
  if spot != old_spot { studio.move(piece.name, spot) }
}

fn Card.typed_spot(self, spot: Spot) -> Spot {
  if spot is :rod(holder, _) { :rod(holder, @number(:at)) } else { spot }
}

fn Card.number(self, field: Field) -> Int {
  claim if succeeds { field.low <= result <= field.high }

  (low, high) = (field.low, field.high)
  if @text(field).trim().to_int() is some(number) and low <= number <= high { return number }
  fail Invalid {
    field,
    message: "{field.title} has to be a whole number from {low} to {high.with_commas()}.",
  }
}

pub fn Card.text(self, field: Field) -> Str {
  @typed.get(field) else panic("the card has that field")
}
