import ./outline
import ./samples { Seed, pair, random_mobile, rod, shape, two_tiers }

fn sheet_of(mobile: Piece) -> Text { write(mobile, none, warnings.find(mobile, none)) }

test "the whole sheet for two tiers" {
  expect sheet_of(two_tiers()) == """
    HANGING MOBILE
    174 g in all, 190 mm tall, and 1052 mm across as it turns.

    WARNINGS
    Every piece swings clear, and no rod balances too near an end.

    CUTTING LIST
    These are finished lengths, so add what your loops and knots take.

    Rod  Length    Wire  Weight  Balance
    Arm  200 mm  20 g/m     4 g    55 mm
    Top  500 mm  20 g/m    10 g   141 mm
    In all, 700 mm of 20 g/m wire.

    String for  Length  Carries
    Moon         50 mm     30 g
    Star         50 mm     10 g
    Sun          50 mm    120 g
    Arm          50 mm     44 g
    Top          50 mm    174 g
    In all, 250 mm of string.

    ASSEMBLY, FROM THE BOTTOM UP
    Measure from each rod's left end.

    1. Take Arm, the 200 mm rod.
       At 0 mm, hang Moon by its 50 mm string.
       At 200 mm, hang Star by its 50 mm string.
       It balances at 55 mm. Tie its 50 mm string there.

    2. Take Top, the 500 mm rod.
       At 0 mm, hang Sun by its 50 mm string.
       At 500 mm, hang Arm by its 50 mm string.
       It balances at 141 mm. Tie its 50 mm string there.

    Hang Top from the ceiling by its 50 mm string, which carries 174 g.

    """
}

// No two strings are alike, and the widest and the lowest pieces aren't the last.
test "the whole sheet for a mobile with warnings" {
  arm = rod(
    "Arm",
    200,
    [
      (200, shape("Star", 10, string: 35)),
      (0, shape("Moon", 300, width: 120, height: 90, string: 140)),
    ],
    wire: 9,
    string: 60,
  )

  expect sheet_of(rod("Top", 150, [(150, arm), (0, shape("Sun", 250, string: 45))], string: 80))
    == """
      HANGING MOBILE
      565 g in all, 370 mm tall, and 560 mm across as it turns.

      WARNINGS
      - Arm balances at 7 mm, less than 20 mm from its left end.
      - Arm could strike Sun: their circles overlap by 63 mm.
      - Star's string could strike Sun: their circles overlap by 63 mm.

      CUTTING LIST
      These are finished lengths, so add what your loops and knots take.

      Rod  Length    Wire  Weight  Balance
      Arm  200 mm   9 g/m     2 g     7 mm
      Top  150 mm  20 g/m     3 g    83 mm
      In all, 200 mm of 9 g/m wire.
      In all, 150 mm of 20 g/m wire.

      String for  Length  Carries
      Star         35 mm     10 g
      Moon        140 mm    300 g
      Arm          60 mm    312 g
      Sun          45 mm    250 g
      Top          80 mm    565 g
      In all, 360 mm of string.

      ASSEMBLY, FROM THE BOTTOM UP
      Measure from each rod's left end.

      1. Take Arm, the 200 mm rod.
         At 0 mm, hang Moon by its 140 mm string.
         At 200 mm, hang Star by its 35 mm string.
         It balances at 7 mm, which is TOO NEAR THE END. Tie its 60 mm string there.

      2. Take Top, the 150 mm rod.
         At 0 mm, hang Sun by its 45 mm string.
         At 150 mm, hang Arm by its 60 mm string.
         It balances at 83 mm. Tie its 80 mm string there.

      Hang Top from the ceiling by its 80 mm string, which carries 565 g.

      """
}

test "a lone shape needs only its string" {
  text = sheet_of(shape("Sun"))
  expect not text.contains("Rod") and text.contains("Hang Sun from the ceiling")
}

test "each wire has its own total, and a flagged rod is flagged in its step" {
  text = sheet_of(rod("Top", 300, [(0, rod("Low", 100, [(50, shape("Sun"))], wire: 9))]))
  expect text.contains("In all, 100 mm of 9 g/m wire.\nIn all, 300 mm of 20 g/m wire.")
  expect text.contains("- Top balances at 8 mm")
    and text.contains("at 8 mm, which is TOO NEAR THE END")
}

test "everything is cut once and hung once, and no rod is hung before it's finished" (seed: Seed) {
  mobile = random_mobile(seed)
  rows = outline.rows(mobile)
  text = sheet_of(mobile)
  var loose = rows.filter(row => row.point is none).map(row => row.name)
  for line in text.lines() {
    match line.words().list()[..] {
      [_, "Take", name, ..] => loose.push(name.trim_suffix(","))
      ["At", _, _, "hang", name, ..] =>
        _ = loose.remove(loose.find(name) else panic("{name} isn't ready"))
      else => {}
    }
  }

  expect loose == [mobile.name]
  for row in rows {
    expect text.count("\n{row.name} ") == if row.point is none { 1 } else { 2 }
  }
}

test "the sheet gives the drop under its summary, and is otherwise the same" {
  expect write(two_tiers(), 190, warnings.find(two_tiers(), 190)) == sheet_of(two_tiers())
    .replace("as it turns.\n", "as it turns.\nThe room allows a 190 mm drop.\n")
}

fn beam_over_pair(wire: pieces.GramsPerMetre, loop_length: pieces.LoopLength) -> Piece {
  star = shape("Star", 150, 100, 100, 100)
  rod("Beam", 180, [(0, star), (180, pair(wire: 6, loop_length: 10))], wire, 100, loop_length)
}

test "one loop gives every rod a cut length, and only its own rod is bent" {
  expect sheet_of(beam_over_pair(6, 0)).cut_text("CUTTING LIST\n").1 == """
    Cut each rod to its Cut length. Strings are finished lengths, so add what your knots take.

    Rod   Length     Cut   Wire  Weight  Balance
    Bar   150 mm  170 mm  6 g/m     1 g    50 mm
    Beam  180 mm  180 mm  6 g/m     1 g   120 mm
    In all, 350 mm of 6 g/m wire.

    String for  Length  Carries
    Sun         100 mm    200 g
    Moon        100 mm    100 g
    Star        100 mm    150 g
    Bar         100 mm    301 g
    Beam        100 mm    452 g
    In all, 500 mm of string.

    ASSEMBLY, FROM THE BOTTOM UP
    Measure from each rod's left end.

    1. Take Bar, the 150 mm rod.
       Bend 10 mm at each end into a loop.
       At 0 mm, hang Sun by its 100 mm string.
       At 150 mm, hang Moon by its 100 mm string.
       It balances at 50 mm. Tie its 100 mm string there.

    2. Take Beam, the 180 mm rod.
       At 0 mm, hang Star by its 100 mm string.
       At 180 mm, hang Bar by its 100 mm string.
       It balances at 120 mm. Tie its 100 mm string there.

    Hang Beam from the ceiling by its 100 mm string, which carries 452 g.

    """
}

test "each wire's total adds up its cut lengths" {
  text = sheet_of(beam_over_pair(14, 15))
  expect text.contains("Beam  180 mm  210 mm  14 g/m")
  expect text.contains("In all, 170 mm of 6 g/m wire.\nIn all, 210 mm of 14 g/m wire.\n")
}

test "a rod may be cut longer than 100 m" {
  expect sheet_of(rod("Top", 100_000, [], loop_length: 1000)).contains("Top  100000 mm  102000 mm")
}

test "a rod that's cut and bent as the sheet says comes out at its finished length" (seed: Seed) {
  mobile = random_mobile(seed)
  text = sheet_of(mobile)
  has_cut_column = text.contains("Cut each rod to its Cut length.")
  var lengths = Map<Text, Int>(), in_hand = ""
  for line in text.lines() {
    match line.words().list()[..] {
      [name, _, "mm", cut, "mm", _, "g/m", ..] if has_cut_column => lengths[name] = number_in(cut)
      [name, cut, "mm", _, "g/m", ..] if not has_cut_column => lengths[name] = number_in(cut)
      [_, "Take", name, ..] => in_hand = name.trim_suffix(",")
      ["Bend", bent, "mm", "at", "each", "end", ..] => lengths[in_hand] -= 2 * number_in(bent)
      else => {}
    }
  }

  for placed in samples.studio_with(mobile).all() {
    if placed.piece.body is :rod(body) { expect lengths[placed.piece.name] == body.length }
  }
}

fn number_in(word: Str) -> Int { word.to_int() else panic("{word} isn't a number") }
