// The studio's file. It's a flat list in JSON, with a line for each piece, since JSON that nested
// as the rods do could get too deep to read back.
import json { Json }
import ./pieces { GramsPerMetre, Length, LoopLength, Piece, Position, Rod, Shape }
import ./studio { Spot, Studio }

data Contents { drop: Length? = none, pieces: List<Entry> }
Contents is Json { is_saved = true }

// A rod's entry comes before those of the pieces on it.
data Entry is Json { name: Text, string: Length, body: EntryBody, on: Place }
type EntryBody = shape(Shape) | rod(Wire)
type Place = ceiling | pile | rod(Tie)
data Tie { name: Text, at: Position }

// A loop of 0 is left out, so a studio with no loops is written as it was before there were any.
data Wire { length: Length, wire: GramsPerMetre, loop_length: LoopLength? = none }

pub data Unreadable { reason: Text }

pub fn encode(studio: Studio) -> List<u8> {
  lines = studio.all().map(placed => "\n  {json.encode(entry_for(placed.piece, placed.spot))}")
  drop = if studio.drop is some(limit) { "\"drop\":{limit}," } else { "" }
  "\{{drop}\"pieces\":[{lines.join(",")}\n]}\n".into_bytes()
}

fn entry_for(piece: Piece, spot: Spot) -> Entry {
  Entry {
    name: piece.name,
    string: piece.string,
    body: match piece.body {
      :shape(shape) => :shape(shape)
      :rod(rod) => :rod(Wire {
        length: rod.length,
        wire: rod.wire,
        loop_length: if rod.loop_length > 0 { rod.loop_length } else { none },
      })
    },
    on: match spot {
      :ceiling => :ceiling
      :pile => :pile
      :rod(name, at) => :rod(Tie { name, at })
    },
  }
}

pub fn decode(bytes: [u8]) -> Studio {
  contents = json.decode_saved<Contents>(bytes) catch e { fail Unreadable { reason: "{e}" } }
  var built = Studio.new()
  built.drop = contents.drop
  for index, entry in contents.pieces {
    add_entry(edit built, entry) catch refusal {
      fail Unreadable { reason: "piece {index + 1}: {refusal.message()}" }
    }
  }

  built
}

fn add_entry(edit built: Studio, entry: Entry) {
  body: pieces.Body = match entry.body {
    :shape(shape) => :shape(shape)
    :rod(rod) =>
      :rod(Rod { length: rod.length, wire: rod.wire, loop_length: rod.loop_length else 0 })
  }

  spot: Spot = match entry.on {
    :ceiling => :ceiling
    :pile => :pile
    :rod(tie) => :rod(tie.name, tie.at)
  }

  built.add(Piece { name: entry.name, string: entry.string, body }, spot)
}
