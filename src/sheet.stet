// The sheet to take to the bench: a cutting list, and an assembly order from the bottom up.
import unicode
import ./balance
import ./census { Wanted, count }
import ./pieces { Length, Piece, Rod }
import ./swing
import ./warnings { Warning }

// `tier` is 0 for the top piece, 1 for those that hang from it, and so on.
data Member { piece: read Piece, tier: Int }

spec fn count_listed(members: [Member], wanted: Wanted) -> Int {
  members.count(member => census.matches(member.piece, wanted))
}

// This counts what hangs from the members too.
spec fn count_waiting(members: [Member], wanted: Wanted) -> Int {
  members.sum(member => count(member.piece, wanted))
}

// Whether each piece that hangs from this member is listed, one tier below it.
spec fn has_hangers_of(members: [Member], upper: Member) -> Bool {
  :rod(rod) = upper.piece.body else return true
  every hanger in rod.hangers {
    any lower in members { lower.piece == hanger.piece and lower.tier == upper.tier + 1 }
  }
}

// Lists every piece with the lowest tier first, so each comes before the rod that it hangs from.
fn bottom_up(mobile: Piece) -> List<Member> {
  claim every wanted: Wanted { count_listed(result, wanted) == count(mobile, wanted) }

  // By the time that a rod is reached, all that hangs from it has been dealt with.
  claim every index, member in result {
    if member.piece.body is :rod(rod) {
      every hanger in rod.hangers {
        any earlier in 0..index { result[earlier].piece == hanger.piece }
      }
    }
  }

  var members: List<Member> = [Member { piece: mobile, tier: 0 }], next = 0
  while next < members.size {
    invariant next <= members.size
    invariant every wanted: Wanted {
      count_listed(members[..next], wanted) + count_waiting(members[next..], wanted)
        == count(mobile, wanted)
    }

    invariant every done in 0..next { has_hangers_of(members, members[done]) }

    Member { piece, tier } = members[next]
    next += 1
    :rod(rod) = piece.body else continue
    spec before = members
    for index, hanger in rod.hangers {
      invariant members
        == before + rod.hangers[..index].map(each => Member { piece: each.piece, tier: tier + 1 })

      invariant every wanted: Wanted {
        count_listed(members[..next], wanted)
            + count_waiting(members[next..], wanted)
            + rod.hangers[index..].sum(each => count(each.piece, wanted))
          == count(mobile, wanted)
      }

      members.push(Member { piece: hanger.piece, tier: tier + 1 })
    }
  }

  members.sort_by(member => -member.tier)
  members
}

// `found` has the mobile's warnings, which come first so that they're read before anything is cut.
pub fn write(mobile: Piece, drop: Length?, found: [Warning]) -> Text {
  proved require found == warnings.find(mobile, drop)

  members = bottom_up(mobile)
  has_loops = members.any(member => member.piece.body is :rod(rod) and rod.loop_length > 0)
  drop_line = if drop is some(limit) { "The room allows a {limit} mm drop.\n" } else { "" }
  [
    "HANGING MOBILE\n{summary(mobile)}\n{drop_line}",
    "WARNINGS\n{warning_list(found)}",
    "CUTTING LIST\n{how_to_cut(has_loops)}\n",
    rod_table(members, has_loops),
    string_table(members),
    "ASSEMBLY, FROM THE BOTTOM UP\nMeasure from each rod's left end.\n",
    steps(members),
    "Hang {mobile.name} from the ceiling by its {mobile.string} mm string, which carries {balance.load(mobile)} g.\n",
  ]
    .filter(section => not section.is_empty())
    .join("\n")
}

pub fn summary(mobile: Piece) -> Text {
  swing.Extent { across, tall } = swing.room_needed(mobile)
  "{balance.load(mobile)} g in all, {tall} mm tall, and {across} mm across as it turns."
}

fn warning_list(found: [Warning]) -> Text {
  if found.is_empty() { return "{warnings.all_clear}\n" }
  found.map(warning => "- {warning.message()}\n").join("")
}

table how_to_cut(has_loops: Bool) -> Str {
  true  => "Cut each rod to its Cut length. Strings are finished lengths, so add what your knots take."
  false => "These are finished lengths, so add what your loops and knots take."
}

table RodColumn | title: Str | align: unicode.Align {
  rod_name      | "Rod"      | :left
  length        | "Length"   | :right
  cut           | "Cut"      | :right
  wire          | "Wire"     | :right
  grams         | "Weight"   | :right
  mark          | "Balance"  | :right
}

fn rod_cell(name: Str, rod: Rod, column: RodColumn) -> Text {
  match column {
    :rod_name => name
    :length => "{rod.length} mm"
    :cut => "{rod.cut_length()} mm"
    :wire => "{rod.wire} g/m"
    :grams => "{rod.grams()} g"
    :mark => "{balance.point(rod).mark} mm"
  }
}

fn rod_table(members: [Member], has_loops: Bool) -> Text {
  columns = RodColumn.all.filter(column => has_loops or column is not :cut)
  var rows = List<List<Text>>(), length_by_wire = Map<Int, Int>()
  for member in members {
    :rod(rod) = member.piece.body else continue
    rows.push(columns.map(column => rod_cell(member.piece.name, rod, column)))
    length_by_wire.get_or_insert(rod.wire, 0) += rod.cut_length()
  }

  if rows.is_empty() { return "" }
  rows.insert(0, columns.map(column => copy column.title))
  var text = unicode.format_table(rows, columns.map(column => column.align))
  for wire, length in length_by_wire { text.add("In all, {length} mm of {wire} g/m wire.\n") }
  text
}

fn string_table(members: [Member]) -> Text {
  var rows: List<List<Text>> = [["String for", "Length", "Carries"]]
  for Member { piece, .. } in members {
    rows.push([piece.name, "{piece.string} mm", "{balance.load(piece)} g"])
  }

  total = members.sum(member => member.piece.string)
  "{unicode.format_table(rows, [:left, :right, :right])}In all, {total} mm of string.\n"
}

fn steps(members: [Member]) -> Text {
  var written = List<Text>()
  for Member { piece, .. } in members {
    if piece.body is :rod(rod) { written.push(step(written.size + 1, piece, rod)) }
  }

  written.join("\n")
}

fn step(number: Int, piece: Piece, rod: Rod) -> Text {
  var text = "{number}. Take {piece.name}, the {rod.length} mm rod.\n"
  if rod.loop_length > 0 {
    text.add("   Bend {rod.loop_length} mm at each end into a loop.\n")
  }

  for hanger in rod.hangers.sorted_by(each => each.at) {
    text.add(
      "   At {hanger.at} mm, hang {hanger.piece.name} by its {hanger.piece.string} mm string.\n"
    )
  }

  point = balance.point(rod)
  caution = if point.is_near_end { ", which is TOO NEAR THE END" } else { "" }
  "{text}   It balances at {point.mark} mm{caution}. Tie its {piece.string} mm string there.\n"
}
