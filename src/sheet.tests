import ./outline
import ./samples { Seed, random_mobile, rod, shape, two_tiers }

fn sheet_of(mobile: Piece) -> Text { write(mobile, none, warnings.find(mobile, none)) }

test "the whole sheet for two tiers" {
  expect sheet_of(two_tiers()) == """
    HANGING MOBILE
    174 g in all, 190 mm tall, and 1052 mm across as it turns.

    WARNINGS
    Every piece swings clear, and no rod balances too near an end.

    CUTTING LIST
    These are finished lengths, so add what your loops and knots take.

    Rod  Length    Wire  Weight  Balance
    Arm  200 mm  20 g/m     4 g    55 mm
    Top  500 mm  20 g/m    10 g   141 mm
    In all, 700 mm of 20 g/m wire.

    String for  Length  Carries
    Moon         50 mm     30 g
    Star         50 mm     10 g
    Sun          50 mm    120 g
    Arm          50 mm     44 g
    Top          50 mm    174 g
    In all, 250 mm of string.

    ASSEMBLY, FROM THE BOTTOM UP
    Measure from each rod's left end.

    1. Take Arm, the 200 mm rod.
       At 0 mm, hang Moon by its 50 mm string.
       At 200 mm, hang Star by its 50 mm string.
       It balances at 55 mm. Tie its 50 mm string there.

    2. Take Top, the 500 mm rod.
       At 0 mm, hang Sun by its 50 mm string.
       At 500 mm, hang Arm by its 50 mm string.
       It balances at 141 mm. Tie its 50 mm string there.

    Hang Top from the ceiling by its 50 mm string, which carries 174 g.

    """
}

// No two strings are alike, and the widest and the lowest pieces aren't the last.
test "the whole sheet for a mobile with warnings" {
  arm = rod(
    "Arm",
    200,
    [
      (200, shape("Star", 10, string: 35)),
      (0, shape("Moon", 300, width: 120, height: 90, string: 140)),
    ],
    wire: 9,
    string: 60,
  )

  expect sheet_of(rod("Top", 150, [(150, arm), (0, shape("Sun", 250, string: 45))], string: 80))
    == """
      HANGING MOBILE
      565 g in all, 370 mm tall, and 560 mm across as it turns.

      WARNINGS
      - Arm balances at 7 mm, less than 20 mm from its left end.
      - Arm could strike Sun: their circles overlap by 63 mm.
      - Star's string could strike Sun: their circles overlap by 63 mm.

      CUTTING LIST
      These are finished lengths, so add what your loops and knots take.

      Rod  Length    Wire  Weight  Balance
      Arm  200 mm   9 g/m     2 g     7 mm
      Top  150 mm  20 g/m     3 g    83 mm
      In all, 200 mm of 9 g/m wire.
      In all, 150 mm of 20 g/m wire.

      String for  Length  Carries
      Star         35 mm     10 g
      Moon        140 mm    300 g
      Arm          60 mm    312 g
      Sun          45 mm    250 g
      Top          80 mm    565 g
      In all, 360 mm of string.

      ASSEMBLY, FROM THE BOTTOM UP
      Measure from each rod's left end.

      1. Take Arm, the 200 mm rod.
         At 0 mm, hang Moon by its 140 mm string.
         At 200 mm, hang Star by its 35 mm string.
         It balances at 7 mm, which is TOO NEAR THE END. Tie its 60 mm string there.

      2. Take Top, the 150 mm rod.
         At 0 mm, hang Sun by its 45 mm string.
         At 150 mm, hang Arm by its 60 mm string.
         It balances at 83 mm. Tie its 80 mm string there.

      Hang Top from the ceiling by its 80 mm string, which carries 565 g.

      """
}

test "a lone shape needs only its string" {
  text = sheet_of(shape("Sun"))
  expect not text.contains("Rod") and text.contains("Hang Sun from the ceiling")
}

test "each wire has its own total, and a flagged rod is flagged in its step" {
  text = sheet_of(rod("Top", 300, [(0, rod("Low", 100, [(50, shape("Sun"))], wire: 9))]))
  expect text.contains("In all, 100 mm of 9 g/m wire.\nIn all, 300 mm of 20 g/m wire.")
  expect text.contains("- Top balances at 8 mm")
    and text.contains("at 8 mm, which is TOO NEAR THE END")
}

test "everything is cut once and hung once, and no rod is hung before it's finished" (seed: Seed) {
  mobile = random_mobile(seed)
  rows = outline.rows(mobile)
  text = sheet_of(mobile)
  var loose = rows.filter(row => row.point is none).map(row => row.name)
  for line in text.lines() {
    match line.words().list()[..] {
      [_, "Take", name, ..] => loose.push(name.trim_suffix(","))
      ["At", _, _, "hang", name, ..] =>
        _ = loose.remove(loose.find(name) else panic("{name} isn't ready"))
      else => {}
    }
  }

  expect loose == [mobile.name]
  for row in rows {
    expect text.count("\n{row.name} ") == if row.point is none { 1 } else { 2 }
  }
}

test "the sheet gives the drop under its summary, and is otherwise the same" {
  expect write(two_tiers(), 190, warnings.find(two_tiers(), 190)) == sheet_of(two_tiers())
    .replace("as it turns.\n", "as it turns.\nThe room allows a 190 mm drop.\n")
}
