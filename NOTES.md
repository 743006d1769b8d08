# Notes

## Rules that must always hold
1. Each string carries exactly the sum of the weights below it, in whole grams, rods included.
2. A rod hung from its mark balances: the mark is the millimetre nearest to the true balance point, counting the rod's own weight.
3. A rod whose balance point falls too near an end is flagged.
4. Two pieces are called clear only if their heights or their full circles of swing never overlap, rings included.
5. The cutting list has every rod and string once, and the assembly order never asks me to hang a rod that I haven't finished.
6. Trying another arrangement never loses or doubles a piece, and I can undo it.
7. What I've measured isn't lost: a saved file is never left half written, or written over when it can't be read.
8. Unless `k` refuses, no two pieces among the chosen rod and all below it can strike each other afterwards, and a second `k` changes nothing.
9. `k` never takes a piece below the drop, or lowers one that's already below it.
10. `k` only lengthens strings and rods, with places kept in proportion. Every piece stays on its rod with its other measurements, and one `u` takes it all back.
11. A rod that I cut as the sheet says, and bend as it says, comes out at its finished length.
12. Only a rod's own card changes its loop. Lengthening, flipping, moving and clearing keep it.
13. Only Escape by itself, or ending the program, discards what I've typed on a card.
14. A rod with pieces on it is never deleted unless I answer yes.

## Other rules
These are the ones that neither SPEC.md nor README.md gives.

### Pieces
- A shape weighs 1 g to a tonne, wire weighs 1 g to 100 kg a metre, and a loop is 0 to 1,000 mm. Any other length, including the drop, is 1 mm to 100 m. Places, circles and that limit go by a rod's finished length, so its cut length can be over 100 m.
- Names are compared character by character, so two can look alike. A new piece whose name is left blank becomes "Shape 1", "Rod 1" and so on, and an old one keeps its name.
- A new string is 100 mm. A new rod has the wire and the loop of the rod that it hangs from, or else 25 g/m and 0.
- A rod can hold any number of pieces. A new one goes to its left end, then its right end, and then the middle of its widest gap.
- A piece that's added or put down while a shape is selected goes on the same rod as that shape, or in the pile with it. Whatever is put in the pile goes to its end, even by a swap.
- A piece takes its string, and all that hangs from it, when it's moved or swapped.
- When a rod's length changes, the pieces on it keep their places in proportion, to the nearest millimetre. Each change rounds again, so many presses of `[` or `]` drift, and a very short length can merge two places.

### Balance and warnings
- Strings weigh nothing, and a rod's own weight pulls at its middle.
- A balance point that's exactly between two millimetres is marked at the right-hand one. It's the exact point that's flagged, so a flagged rod's mark can be just at the limit. Its warning then says that it balances "just under" that far from the end, and doesn't give the mark.
- Two pieces are compared from the lowest rod that they both hang from, since that rod turns them together. Each circle is centred where its branch is tied to that rod, and covers every turn of every arm in the branch. A pair gets one warning at most, which gives its greatest overlap.
- A piece has to hang 5 mm, plus both of their rings, below its own rod. It has to hang as far below a higher rod too, if either of the two has a ring. The warning gives the distance from that rod's line, which is also where strings are measured from. A string isn't compared with the rods above it.
- The drop's warning is listed before the others. On a tie it names the first piece in the outline, and it gives that piece no mark. The drop doesn't apply to the pile, and never blocks a change by hand.
- The sketch, the list of warnings and the sheet cover only what hangs from the ceiling. Pieces in the pile get `*` and `!` as they would in the mobile, and while any has one, the screen doesn't say that all is clear.

### Clearing
- `k` works in the mobile or the pile, and says so if there's no rod to take, as on PILE. The selection, the rod's own string and place, and all outside it stay as they are. It takes these steps:
  1. Every string below that rod that's too short to clear its own rod becomes just long enough.
  2. Then each rod is settled, after all the rods below it.
  3. A rod's pieces are taken narrowest first, by the widest circle that the piece, or anything below it, sweeps around the piece's string. Radii are rounded up to a millimetre, so shapes 99 and 100 mm wide tie. On a tie, the leftmost goes first.
  4. Each gets the shortest string, no shorter than it has, that leaves it and all below it clear of the pieces already taken and all below them.
  5. No string may be lengthened past 100 m, or so that anything it carries ends below the drop. A string that keeps its length is always allowed.
  6. If some piece has no such string, the rod grows by the least multiple of 10 mm at which steps 3 to 5 succeed. Each length is tried from the strings and places that the pieces had before the rod was settled, with the places scaled once.
- If no length up to 100 m serves, or step 1 would break step 5, `k` refuses. It names the rod, or the string and the length that it needs, and says why. Of several, it names one, and a string before a rod.
- Otherwise `k` says how many strings and rods grew, counting each once, or that there was nothing to clear, which leaves undo and redo as they were.

### The screen and the sheet
- "Across" is the width of the circle that the mobile can sweep around its hook, and "tall" is measured from the ceiling.
- The sketch shows every arm flat to the viewer, with no loops. A shape's form only changes the sketch, since any shape is taken to sweep its full width.
- A row of the outline that's too deep to fit loses the start of its indentation before its name is cut. A name is cut in its middle, with "…", so that both ends show.
- A message that doesn't fit wraps, over three lines at most, and then ends in "…". That includes the selected piece's measurements, a card's complaint, the question about deleting, and why a save failed.
- The screen wraps its warnings within three lines, with the selected piece's first. The first is cut only if it needs more than three, and later ones show until one doesn't fit whole. The title counts them all.
- The sheet has its Cut column only if a rod in the mobile has a loop, and then says to cut to it. Only a rod with a loop is bent, before anything is hung from it. Strings are finished lengths, with nothing added for knots.

### Keys and saving
- The question about deleting a rod is asked in the pile too, and counts every level. Only `y`, `n` and Escape answer, and Ctrl-C quits with nothing deleted. Redoing that deletion doesn't ask again. Delete does the same as `x`.
- Alt with a letter or Backspace does nothing, except that on a card Alt-B and Alt-F move by a word, and Alt-D and Alt-Backspace cut one. A terminal sends Alt as Escape, so a key within 50 ms of an Escape counts as Alt with that key.
- `q` and `p` ask before changes to the example are lost. Ctrl-C doesn't.
- A file holds the drop and the loops with the rest. A new file, the example and a file that gives neither have no drop, and loops of 0.
- A new file is made at the first change, and one that has been deleted is made again at the next. Changes are saved within about a quarter of a second, before Ctrl-Z suspends the program, and at exit. Keys don't wait for the disk, so the latest change is lost if the program is killed before its save, or gets a signal then while its terminal isn't taking output.
- If the last save fails, the file's contents are printed and the exit code is 1, unless a signal ended the program. That work is lost if the terminal has closed too.
