// A mobile as a list, in which each rod is followed by what hangs from it, from left to right.
import ./balance { Balance }
import ./pieces { Piece, Position }
import ./studio { Studio }

pub data Row {
  name: Text,
  // The lines that join this row to its rod's, such as "│ └ ".
  branch: Text,
  // Where it's tied to its rod, if it hangs from one.
  at: Position?,
  string: Int,
  load: Int,
  // A shape has none.
  point: Balance?,
}

// The whole studio's outline has a heading above the mobile, and one above the pile.
pub type Line = ceiling | pile | piece(Row)

pub fn lines(studio: Studio) -> List<Line> {
  var listed: List<Line> = [:ceiling]
  if studio.mobile is some(top) { add_lines(edit listed, top) }
  listed.push(:pile)
  for top in studio.pile { add_lines(edit listed, top) }
  listed
}

fn add_lines(edit listed: List<Line>, top: Piece) {
  for row in take rows(top) { listed.push(:piece(row)) }
}

pub fn rows(top: Piece) -> List<Row> {
  var listed = List<Row>()
  add_rows(edit listed, top, none, "", "")
  listed
}

// `indent` begins the branch of each row below this one.
fn add_rows(edit listed: List<Row>, piece: Piece, at: Position?, branch: Str, indent: Str) {
  listed.push(Row {
    name: piece.name,
    branch,
    at,
    string: piece.string,
    load: balance.load(piece),
    point: if piece.body is :rod(body) { balance.point(body) } else { none },
  })

  :rod(rod) = piece.body else return
  for index, hanger in rod.hangers.sorted_by(each => each.at) {
    (joint, below) = if index == rod.hangers.size - 1 { ("└ ", "  ") } else { ("├ ", "│ ") }
    add_rows(edit listed, hanger.piece, hanger.at, "{indent}{joint}", "{indent}{below}")
  }
}
