// Long names: how messages and warnings wrap, and how the outline cuts a name.
import random
import extra/tui
import unicode/wrapping
import ./pieces { Piece, Position }
import ./samples { Seed, pair, rod, shape, studio_with }
import ./window {
  Window, after, down, screen_after, selected_line, status_lines, unwrapped, warning_lines,
}

const left_leaf = "Large hammered copper leaf, left"
const right_leaf = "Large hammered copper leaf, right"

// Some words of random lengths, of which the last tells the name from others.
fn wordy_name(edit rng: random.Rng, last: Str) -> Text {
  var name = "Big"
  for _ in 0..rng.below([3, 10, 40][rng.below(3)]) { name.add(" {"o".repeat(1 + rng.below(9))}") }
  "{name} {last}"
}

fn model_wrap(message: Str, columns: Int) -> List<Text> {
  wrapping.at_spaces(message, F64(columns), part => F64(tui.display_width(part)))
}

// Whether these lines have all of the message, or else its start and a sign that it was cut.
fn shows(lines: [Text], message: Str, columns: Int) -> Bool {
  whole = model_wrap(message, columns)
  if whole.size <= 3 { return lines == whole }
  lines.size == 3
    and lines[..2] == whole[..2]
    and lines[2].ends_with("…")
    and whole[2].starts_with(lines[2].trim_suffix("…").trim())
}

test "the outline shows both ends of a long name" {
  start = studio_with(pair(wire: 6, sun_name: left_leaf, moon_name: right_leaf))
  expect selected_line(screen_after(down, start)) == "├ * Large hamme…leaf, left 0 100 200"
  expect selected_line(screen_after(down.repeat(2), start))
    == "└ * Large hamme…eaf, right 150 100 100"
}

test "a warning and a refusal with long names show whole" {
  apart = pair(wire: 6, sun_name: left_leaf, moon_name: right_leaf)
  expect unwrapped(screen_after("", studio_with(apart)))
    .contains("* {left_leaf} could strike {right_leaf}: their circles overlap by 10 mm.")

  together = pair(wire: 6, sun_name: left_leaf, moon_name: right_leaf, moon_at: 0)
  expect unwrapped(screen_after("k", studio_with(together)))
    .contains("Can't clear Bar: {left_leaf} and {right_leaf} are tied at the same place.")
}

test "whatever the names, a message shows whole if three lines can hold it" (seed: Seed) {
  var rng = random.new(seed)
  (one, other, columns) = (wordy_name(edit rng, "A"), wordy_name(edit rng, "B"), 60 + rng.below(60))
  (keys, message): (Text, Text) = each(
    ("k", "Can't clear Bar: {one} and {other} are tied at the same place."),
    (down, "{one}: a 200 g disc, 200 mm wide and 100 mm tall"),
    ("{down} ", "Carrying {one}. Choose a rod, the pile or the ceiling."),
    ("{down}x", "Deleted {one}. Press u to undo."),
  )

  start = studio_with(pair(wire: 6, sun_name: one, moon_name: other, moon_at: 0))
  (_, frame) = after(keys, start, columns)
  expect shows(status_lines(frame), message, columns)
}

test "whatever the names, the first warning shows, and then others until one doesn't fit whole" (
  seed: Seed,
) {
  var rng = random.new(seed), hung = List<(Position, Piece)>()
  for index in 0..2 + rng.below(3) {
    hung.push((45 + index, shape(wordy_name(edit rng, "{index}"))))
  }

  (columns, row) = (60 + rng.below(90), rng.below(hung.size))
  (app, frame) = after(down.repeat(row + 1), studio_with(rod("Top", 100, hung)), columns)
  (all, shown) = (app.review.warnings, warning_lines(frame))
  expect frame.text().contains(" {all.size} warning")

  listed =
    all.sorted_by(each => not each.is_about(hung[row].1.name)).map(each => "* {each.message()}")
  var expected = List<Text>()
  for message in listed {
    lines = model_wrap(message, columns - 2)
    if expected.size + lines.size > 3 { break }
    expected.append(lines)
  }

  expect if expected.is_empty() { shows(shown, listed[0], columns - 2) } else { shown == expected }
}

test "whatever its length, script or depth, a name in the outline shows both ends" {
  name = "AZ{each("o", "é", "e\u{301}", "葉", "🍂").repeat(each(each(0..25), 250))}YB"
  tiers = each(0, 2, 30)
  var piece = shape(name)
  for tier in 0..tiers {
    piece = rod("Arm {tier}", 200, [(0, shape("Leaf {tier}")), (9, piece)])
  }

  var window = Window(studio_with(piece))
  window.app.selected = 1 + 2 * tiers
  line = selected_line(window.screen())
  expect line.contains("AZ") and line.contains("YB ")
  expect line.contains(name) or line.cut_text("AZ").1?.contains("…") == true
}

test "at 80 columns the outline stops at 53, which leaves a name on the top rod 22 letters" {
  (name, shown): (Str, Str) = each(
    ("abcdefghijklmnopqrstuv", "abcdefghijklmnopqrstuv"),
    ("abcdefghijklmnopqrstuvw", "abcdefghijk…nopqrstuvw"),
  )

  frame = screen_after(down, studio_with(pair(wire: 6, sun_name: name)))
  expect selected_line(frame) == "├ * {shown} 0 100 200"
  expect frame.text().lines()[1].char_list().find('╮') == 52
}
