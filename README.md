# Hanging Mobile Balancer

This is a full-screen terminal program for planning a hanging mobile before you bend any wire. Type
in your shapes, and hang them from rods and rods from other rods. It works out the load on each
string and where each rod balances, sketches the mobile from the side, warns where turning arms
could strike each other, and prints a cutting list and an assembly order. One key clears the clashes
for you, within the drop that the room allows.

```
368 g in all, 760 mm tall, and 1710 mm across as it turns.
╭ Outline (mm, g) ─────────────────────────╮╭ From the side ───────────────────╮
│Piece              At String Load Balance ││          ⢸ Beam                  │
│CEILING                                   ││   ⢰⠒⠒⠒⠒⠒⠒⠚⠒⠒⠒⠒⠒⠒⠒⠒⠒⠒⡆ Bough      │
│Beam                     100  368     276 ││  ⢀⣸⣀           ⣀⣀⣀⣀⣀⣇⣀⣀⣀⣀⣀⣀      │
│├ Sun               0    120  210         ││ ⣰⣿⣿⣿⣷⡀        ⢀⣇⡀         ⢸      │
│└ Bough           680    110  141     189 ││ ⢿⣿⣿⣿⣿⠇       ⢠⣿⠋          ⢸ Twig │
│  ├ Moon            0     90   75         ││ ⠈⠻⠿⠿⠋        ⠘⣿⣄        ⣀⣀⣸⣀⣀⣀⣀  │
│  └ Twig          440    230   55     102 ││  Sun          ⠈⠉⠁      ⢀⡇     ⢸  │
│    ├ Star          0     70   30         ││              Moon     ⠰⣿⣿⠆    ⣸⡀ │
│    └ Leaf        260    150   18         ││                        ⠈⠁    ⢰⣿⣷ │
│PILE                                      ││                       Star   ⠘⢿⠟ │
│Sail                     100   95         ││                             Leaf │
╰──────────────────────────────────────────╯╰──────────────────────────────────╯
```

## Your first mobile
Build the program, and start it with the name of a new file. The terminal has to show Unicode, and
should have at least 80 columns and 24 rows.

    stet build
    tmp/main mine.json

Then type these keys. Each piece has a card for its measurements, on which Enter goes on to what's
missing, and then finishes.

| Type | What happens |
|-|-|
| `r` `Bar` Enter `150` Enter | A rod called Bar, 150 mm long, hangs from the ceiling. |
| `s` `Sun` Enter `200` Enter `200` Enter `100` Enter | A shape of 200 g, 200 mm wide and 100 mm tall, hangs from its left end. |
| `s` `Moon` Enter `100` Enter `120` Enter `80` Enter | A shape of 100 g hangs from its right end, and a warning says that Sun could strike Moon. |
| `k` | Sun's string grows to 185 mm, so that it passes under Moon, and the warning goes. |
| `q` | The program ends. It has saved each change in mine.json. |

Now print the sheet to take to the bench:

    tmp/main mine.json --print

```
HANGING MOBILE
304 g in all, 385 mm tall, and 320 mm across as it turns.

WARNINGS
Every piece swings clear, and no rod balances too near an end.

CUTTING LIST
These are finished lengths, so add what your loops and knots take.

Rod  Length    Wire  Weight  Balance
Bar  150 mm  25 g/m     4 g    50 mm
In all, 150 mm of 25 g/m wire.

String for  Length  Carries
Sun         185 mm    200 g
Moon        100 mm    100 g
Bar         100 mm    304 g
In all, 385 mm of string.

ASSEMBLY, FROM THE BOTTOM UP
Measure from each rod's left end.

1. Take Bar, the 150 mm rod.
   At 0 mm, hang Sun by its 185 mm string.
   At 150 mm, hang Moon by its 100 mm string.
   It balances at 50 mm. Tie its 100 mm string there.

Hang Bar from the ceiling by its 100 mm string, which carries 304 g.
```

Run `tmp/main mine.json` again to go on with it. With no file, `tmp/main` opens the larger example
that's pictured above, which you can play with but which isn't saved.

## The keys
| Key | What it does |
|-|-|
| ↑ ↓ | Select a piece |
| `s` `r` | Add a shape or a rod, on the selected rod or in the pile |
| `a` | Add a rod above the piece |
| Enter | Change its name and measurements, such as a rod's loop |
| Space | Pick it up. Select a place, and press Space to hang it there, or `w` to swap |
| `t` | Take it down to the pile |
| ← → | Slide it along its rod |
| `-` `+` | Shorten or lengthen its string |
| `[` `]` | Shorten or lengthen the rod |
| `f` | Flip the rod end for end |
| `x` | Delete it. If anything hangs from it, you're asked first, and `y` deletes them all |
| `d` | Set the drop, which is how far below the ceiling the mobile may reach. Leave it blank for no limit |
| `k` | Clear the clashes below the rod, by lengthening strings, or a rod where no string will do. On a shape it takes the shape's rod, and on CEILING the top rod |
| `u` `U` | Undo or redo |
| `z` | Zoom the sketch |
| `c` | Read every warning, the cutting list and the assembly order. There, `p` prints them and quits |
| `?` `q` | List the keys, or quit |

## Measuring
Everything is in whole grams and millimetres. *At* and *Balance* are measured from a rod's left end.
The *pile* holds the pieces that aren't hanging in the mobile. The *drop*, if you set one, is shown
above the warnings and on the sheet.

`!` marks a rod that balances too near an end, which is less than 10 mm from it, or less than a
tenth of the rod's length, rounded up to a millimetre. `*` marks a piece that could strike another.
Two pieces need 5 mm between their heights or between the circles that they sweep, and their strings
count too, since an arm can catch one. NOTES.md has the finer rules, and how `k` chooses its
lengths.

A rod's *Length* is its finished length, from end to end, and its *Loop* is the wire that the loop
at each end takes. Once a rod in the mobile has a loop, the sheet gives each rod's *Cut* length,
which is its length plus two loops, adds those up for each wire, and says what to bend. A rod weighs
all the wire that's cut for it, so loops count in the loads and balance points.

A loop may be bent up or down, so for clashes the whole rod is taken to reach a *ring* above and
below its line. That's a third of its loop, rounded up to a millimetre, and the 5 mm between heights
is counted from there.

## Limits
- Rods are taken to be straight and level. A shape is taken to hang by the middle of its top, so for
  a lopsided one, give twice its longest reach from the string as its width.
- A rod's weight is rounded to whole grams. So with shapes of only a few grams, the real balance
  point can be several millimetres from the mark, and too near an end with no warning.
- A ring covers a loop that's bent round, but a long, narrow one can reach up to half of its wire,
  so leave extra room for that. Rings add nothing to a rod's circle, or to how tall or wide the
  mobile is said to be, and a ring may hang below the drop.
- `k` can make a rod very long, and says only that it grew. With two pieces tied 1 mm apart and a
  tight drop, a 150 mm rod can become about 25 m. Look at the new length, and press `u` if it won't
  do.
- `k` is slow on a very large mobile with a drop. It takes under a second on 100 pieces, but on
  1,000 it takes about 3 seconds with no drop, and can take 20 to 40 with one. Meanwhile the screen
  is frozen, and Ctrl-C waits.
- A window doesn't notice another program's change to its file until it saves. Until then it shows
  and prints the mobile as it had it. That save is refused, and like any that fails, it's shown as
  NOT SAVED and tried again.

## What's proved
These hold for every mobile. They cover what the program works out, but not how that's worded or
drawn, or which key does what. It isn't proved that the program never crashes or hangs.

**Balance**
- A rod's weight is its wire's, loops included, to the nearest gram, and at least 1 g.
- A string's load is exactly the sum of the shapes and rods below it.
- A rod's mark is on the rod, and within half a millimetre of where it balances, counting its own
  weight.
- A rod is flagged if, and only if, it balances too near an end. The end that's worked out for its
  warning is one that it's too near.

All of these use each rod's weight in whole grams.

**Swing**, to the millimetre
- If two pieces in different branches share a height, rings and strings included, and their circles
  overlap or are under 5 mm apart, the pair has a warning that doesn't understate the overlap.
- A piece that hangs less than 5 mm below its own rod, counting from their rings, has a warning that
  names both. So does one that's as near to a higher rod, if either has a ring.
- A ring is at least as tall as its loop, bent into a circle. The wire's thickness isn't counted.
- However the arms turn, the mobile stays inside its stated height and width, apart from its rings.

**The drop**, with each rod ending at its line
- A mobile has a warning about the drop if, and only if, a piece ends below it. There's just one
  such warning. It names the lowest piece, and says how far below the drop that ends.

**Loops**
- A rod's cut length, less a loop at each end, is its finished length.
- Flipping, moving, sliding, swapping, taking down, clearing, and changing a length with `-` `+` `[`
  or `]` leave every rod with the loop that it had. Changing a length on a card is only tested.

**Clearing a rod**
- Unless it's refused, every string below that rod ends up at least 5 mm long, plus the rings at its
  two ends. Any two pieces below it that are in different branches and share a height, rings and
  strings included, have at least 5 mm between their circles.
- It never takes a piece of the mobile below the drop, or lowers one that's already below it.
- Strings and rods only get longer, and places stay in proportion to the nearest millimetre. Every
  piece stays on its rod, with its other measurements.
- A refusal changes nothing.

**The sheet and the screen**
- The cutting list and the assembly steps are written from one list of pieces. That has each piece
  once, and each rod after all that hangs from it.
- A sheet is always written from the warnings of its own mobile.
- The figures behind the outline, the sketch and the warnings are never out of date. For the sheet
  that `c` shows, that's only tested.

**Rearranging**
- No two pieces have the same name.
- Moving, sliding, swapping, taking down and flipping never lose or double a piece, or change its
  measurements or its string. A move or a swap that's refused changes nothing.
- The keys that change a string's or a rod's length never lose or double a piece.
- Until its question is answered, `x` takes no piece but the selected one. That only `y` goes on to
  delete the rest is only tested.
- Every change can be undone, one at a time, back to when the program started. Straight after an
  undo, redo reverses it. What other keys do to redo is only tested: a new change empties it.

**Saving**
- A file is only changed by a save, which uses the library's call that replaces it whole.
- A save that fails is never counted as done.
- When the screen closes, or fails, a last save is tried.

That each change does reach the file is only tested, and so is that a failed save is shown and tried
again.

## What's only tested
**The screen and the sheet.** Tests check that the proved answers reach the screen and the sheet
unchanged, with the right totals. test/large.py compares every figure and step of the printed sheet
with a plain model, on mobiles of up to 1,000 pieces. Other tests check that the sheet has its Cut
column and its lines about bending just when it should, so that a rod that's cut and bent as it says
comes out at its finished length. The sketch, the wrapping of messages and the cutting of long names
are only tested too.

**Warnings.** Tests check that there are no false alarms of a clash, that no overlap, height or
width is overstated, and that heights which miss by less than 5 mm are warned of. Tests also check
which piece the drop's warning names on a tie, and that pieces in the pile get their `*` and `!`.

**Clearing.** Tests check that `k` takes the right rod, changes nothing outside it, chooses the
lengths that its steps give, leaves 5 mm between heights, refuses only when it has to, and changes
nothing the second time. It's compared with a model that tries every millimetre. test/large.py also
presses it on mobiles of 100 pieces, which have to take under a second, and on ones of 1,000.

**Keys and cards.** What each key does is only tested. That includes that a piece goes where it's
sent, with what hangs from it, and that a fair move isn't refused. Tests check that a card or a
deletion changes just what it should, and so no other rod's loop. They also check which loop a new
rod starts with, and that only Escape by itself discards a card.

**Files.** Tests check that a file reads back as it was saved, and isn't written over if it can't be
read or another program has changed it. They also try a failing disk, a power cut, two programs on
one file, a terminal that goes away, and the save before Ctrl-Z.

Each number's range, and that a piece is tied within its rod's length, are checked as it runs.

## The code
`stet prove` checks the proofs, and `stet test --scripts` runs the tests. Those in src/ sit beside
the modules that they test, with the screen's in a view_*.tests for each subject. They share the
mobiles in samples.tests and the helpers in window.tests. The scripts in test/ run the built
program.

| In src/ | What it has |
|-|-|
| pieces, studio | Shapes and rods; the mobile and the pile, and the ways to rearrange them |
| census, studio_spec | What it means, in the proofs, that no piece is lost or doubled |
| balance | Loads and balance points |
| swing, swing_spec | Which pieces could strike, and what that means in the proof |
| swing_branch | How far a branch has to be lowered to clear others |
| clearing, clearing_spec | What `k` does, and what it may do in the proofs |
| warnings, sheet, outline, sketch, dots | What's written and drawn from those |
| app, card, view, panels | The interface's state, the card for measurements and the drop, the keys and the screen |
| saved, document | The file's format, and keeping the file up to date |
| main, example | The command line, and the example mobile |
