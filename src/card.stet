// The card on which a piece's measurements, or the drop, are typed.
import unicode
import ./pieces {
  Form, Hanger, Length, Piece, Rod, Shape, max_grams, max_length, max_loop, max_wire,
}
import ./studio { Spot, Studio }

const usual_string = 100
const usual_wire = 25  // 2 mm steel

pub table Field | title: Str | unit: Str {
  piece_name    | "Name"     | ""
  grams         | "Weight"   | "g"
  width         | "Width"    | "mm"
  height        | "Height"   | "mm"
  length        | "Length"   | "mm"
  wire          | "Wire"     | "g for each metre"
  loop_length   | "Loop"     | "mm of wire at each end"
  string        | "String"   | "mm"
  at            | "Tied at"  | "mm from the rod's left end"
  drop          | "Drop"     | "mm below the ceiling, or blank for no limit"
}

pub type Purpose = add(Spot) | add_above(Text) | change(Text) | set_drop

pub data Card {
  purpose: Purpose,
  title: Text,
  // The name that's used if none is typed.
  spare_name: Text,
  typed: Map<Field, Text>,
  // Only a shape has one.
  form: Form?,
  problem: Text = "",
}

// This field is empty, or isn't a number in its range.
pub data Invalid { field: Field, message: Text }

// What has to be measured starts empty, so that a guess can't be left in by mistake.
pub fn for_new_shape(studio: Studio, spot: Spot) -> Card {
  Card {
    purpose: :add(spot),
    title: "New shape",
    spare_name: unused_name(studio, "Shape"),
    typed: with_place(
      [(:piece_name, ""), (:grams, ""), (:width, ""), (:height, "")],
      usual_string,
      spot,
    ),
    form: :disc,
  }
}

pub fn for_new_rod(studio: Studio, spot: Spot) -> Card {
  (wire, loop_length): (Int, Int) = if spot is :rod(holder, _) {
    above = studio.rod(holder)
    (above.wire, above.loop_length)
  } else {
    (usual_wire, 0)
  }

  Card {
    purpose: :add(spot),
    title: "New rod",
    spare_name: unused_name(studio, "Rod"),
    typed: with_place(
      [(:piece_name, ""), (:length, ""), (:wire, "{wire}"), (:loop_length, "{loop_length}")],
      usual_string,
      spot,
    ),
    form: none,
  }
}

// The new rod takes this piece's place, and the piece hangs from its left end.
pub fn for_rod_above(studio: Studio, name: Str) -> Card {
  Card {
    ..for_new_rod(studio, studio.get(name).spot),
    purpose: :add_above(name),
    title: "New rod above {name}",
  }
}

pub fn for_piece(studio: Studio, name: Str) -> Card {
  placed = studio.get(name)
  fields: List<(Field, Text)> = match placed.piece.body {
    :shape(shape) => [
      (:piece_name, name),
      (:grams, "{shape.grams}"),
      (:width, "{shape.width}"),
      (:height, "{shape.height}"),
    ]
    :rod(rod) => [
      (:piece_name, name),
      (:length, "{rod.length}"),
      (:wire, "{rod.wire}"),
      (:loop_length, "{rod.loop_length}"),
    ]
  }

  Card {
    purpose: :change(name),
    title: "Change {name}",
    spare_name: name,
    typed: with_place(fields, placed.piece.string, placed.spot),
    form: if placed.piece.body is :shape(shape) { shape.form } else { none },
  }
}

pub fn for_drop(studio: Studio) -> Card {
  typed = if studio.drop is some(drop) { "{drop}" } else { "" }
  Card {
    purpose: :set_drop,
    title: "How low may the mobile reach?",
    spare_name: "",
    typed: Map.of_pairs([(Field.drop, typed)]),
    form: none,
  }
}

fn with_place(fields: [(Field, Text)], string: Int, spot: Spot) -> Map<Field, Text> {
  var typed = Map.of_pairs(fields)
  typed[:string] = "{string}"
  if spot is :rod(_, at) { typed[:at] = "{at}" }
  typed
}

fn unused_name(studio: Studio, kind: Str) -> Text {
  var number = 1
  while studio.find("{kind} {number}") is not none { number += 1 }
  "{kind} {number}"
}

pub fn Card.name(self) -> Text {
  typed = unicode.trim(@text(:piece_name))
  if typed.is_empty() { @spare_name } else { typed }
}

// Makes the change that the card describes. After a failure, the studio may be half changed.
pub fn Card.apply(self, edit studio: Studio) {
  match @purpose {
    :add(spot) => studio.add(@piece(), @typed_spot(spot))
    :add_above(name) => {
      var piece = @piece()
      if edit piece.body is :rod(rod) {
        rod.hangers.push(Hanger { at: 0, piece: studio.get(name).piece })
      }

      @replace(edit studio, name, piece)
    }
    :change(name) => {
      var piece = @piece()
      if piece.body is :rod(rod) {
        piece.body = :rod(Rod { ..rod, hangers: studio.rod(name).with_length(rod.length).hangers })
      }

      @replace(edit studio, name, piece)
    }
    :set_drop => studio.drop = @drop()
  }
}

fn Card.drop(self) -> Length? {
  if @text(:drop).is_blank() { none } else { @number(:drop, 1, max_length) }
}

fn Card.replace(self, edit studio: Studio, name: Str, piece: Piece) {
  old_spot = copy studio.get(name).spot
  spot = @typed_spot(old_spot)
  if piece != studio.get(name).piece { studio.replace(name, piece) }
  if spot != old_spot { studio.move(piece.name, spot) }
}

// A rod comes with nothing on it.
fn Card.piece(self) -> Piece {
  body: pieces.Body = if @form is some(form) {
    :shape(Shape {
      grams: @number(:grams, 1, max_grams),
      width: @number(:width, 1, max_length),
      height: @number(:height, 1, max_length),
      form,
    })
  } else {
    :rod(Rod {
      length: @number(:length, 1, max_length),
      wire: @number(:wire, 1, max_wire),
      loop_length: @number(:loop_length, 0, max_loop),
    })
  }

  Piece { name: @name(), string: @number(:string, 1, max_length), body }
}

fn Card.typed_spot(self, spot: Spot) -> Spot {
  if spot is :rod(holder, _) { :rod(holder, @number(:at, 0, max_length)) } else { spot }
}

fn Card.number(self, field: Field, low: Int, high: Int) -> Int {
  claim if succeeds { low <= result <= high }

  if @text(field).trim().to_int() is some(number) and low <= number <= high { return number }
  fail Invalid {
    field,
    message: "{field.title} has to be a whole number from {low} to {high.with_commas()}.",
  }
}

pub fn Card.text(self, field: Field) -> Str {
  @typed.get(field) else panic("the card has that field")
}
