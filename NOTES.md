# Notes

## Open questions about the spec
- **How near an end is too near?** The spec gives no figure. A rod is flagged if its exact balance point is less than a tenth of its length (rounded up to a millimetre), or less than 10 mm, from an end.
- **Where is a circle of swing centred?** Two pieces are compared from the lowest rod that they both hang from, since that rod turns them together. Each circle is centred where its branch is tied to that rod, and covers every turn of every arm in the branch. Measured from the ceiling, even two small shapes at opposite ends of a long rod would never be clear.
- **Is a near miss clear?** No. Wire has a thickness, so two pieces need 5 mm between their heights or between their circles. A piece's string counts too, since an arm can catch it. So a piece whose string is under 5 mm isn't clear of the rod that it hangs from.
- **What does a rod weigh?** It hasn't been cut yet, so it can't be weighed. Its weight is its length times its wire's grams per metre, to the nearest whole gram, and at least 1 g. Strings weigh nothing.
- **May the program write a rescue file?** If the last save fails, the work is printed. It's lost if the terminal has closed too, though the screen said NOT SAVED until then. A copy beside the file would keep it, but the program may only write the file that it's given.
- **Should every key wait for the disk?** It doesn't, so that a held key stays quick on a slow disk. So the latest change is lost if the program is killed before its save, or gets a signal then while its terminal isn't taking output.
- **Should `[` and `]` keep exact proportions?** Each press rounds every place to a millimetre, so many presses drift. A piece at 20 mm stays there while `]` takes its rod from 500 mm to 1,000, where typing 1000 on the card moves it to 40. The figures are right for where it is. Keeping the proportion would mean storing fractions of a millimetre.

## Rules that must always hold
1. Each string carries exactly the sum of the weights below it, in whole grams, rods included.
2. A rod hung from its mark balances: the mark is the millimetre nearest to the true balance point, counting the rod's own weight.
3. A rod whose balance point falls too near an end is flagged.
4. Two pieces are called clear only if their heights or their full circles of swing never overlap.
5. The cutting list has every rod and string once, and the assembly order never asks me to hang a rod that I haven't finished.
6. Trying another arrangement never loses or doubles a piece, and I can undo it.
7. What I've measured isn't lost: a saved file is never left half written, or written over when it can't be read.

## Other rules
- A shape weighs 1 g to a tonne, a length is 1 mm to 100 m, and wire weighs 1 g to 100 kg a metre.
- No two pieces have the same name. Names are compared character by character, so two can look alike. A new piece whose name is left blank becomes "Shape 1", "Rod 1" and so on, and an old one keeps its name.
- A balance point that's exactly between two millimetres is marked at the right-hand one. It's the exact point that's flagged, so a flagged rod's mark can be just at the limit.
- A rod can hold any number of pieces. A new one goes to its left end, then its right end, and then the middle of its widest gap.
- A piece that's added or put down while a shape is selected goes on the same rod as that shape, or in the pile with it. Whatever is put in the pile goes to its end, even by a swap.
- A piece takes its string, and all that hangs from it, when it's moved or swapped.
- When a rod's length changes, the pieces on it keep their places in proportion, to the nearest millimetre.
- A new string is 100 mm. A new rod has the wire of the rod that it hangs from, or else 25 g/m.
- The sketch, the list of warnings and the sheet cover only what hangs from the ceiling. Pieces in the pile get `*` and `!` as they would in the mobile, and while any has one, the screen doesn't say that all is clear.
- The sketch shows every arm flat to the viewer. A shape's form only changes the sketch, since any shape is taken to sweep its full width.
- A row of the outline that's too deep to fit loses the start of its indentation before its name is cut.
- "Across" is the width of the circle that the mobile can sweep around its hook, and "tall" is measured from the ceiling.
- The cutting list has finished lengths, with nothing added for loops or knots.
- Each pair of pieces gets one warning at most, which gives their greatest overlap. The screen shows three, with the selected piece's first, and the sheet has them all.
- `q` and `p` ask before changes to the example are lost. Ctrl-C doesn't.
- Undo goes back to when the program started.
- A new file is made at the first change, and one that has been deleted is made again at the next. Changes are saved within about a quarter of a second, before Ctrl-Z suspends the program, and at exit.
- A save is refused if another program has changed the file. A save that fails is shown and tried again, and if the last one fails, the file's contents are printed and the exit code is 1, unless a signal ended the program.
