# Reviews

## 2027-01-08, at dc38a24
**No bug found.** All of this was tried in the built program:
- 1,500 random sessions of up to 120 actions on a real terminal, with cards, loops, moves, swaps, the
  drop, `k`, undo and redo. Each saved file matched a separate model, as did the 1,000 or so `k`s
  that changed something along the way.
- Files that were empty, cut short, doubled, piped in, or had unknown or repeated fields. Saving
  through links and into a missing folder. Two windows on one file, a file deleted in use, a held
  key, Ctrl-Z and a closed terminal.
- Names in other scripts, with emoji or quotes, very long, pasted, or like the outline's own
  headings. Every number at its limit, and a 50 by 14 screen.
- `k` on over 400 mobiles of 100 pieces (0.24 s at worst), and on some of 300 (1 s) and 1,000.

A file without write permission wasn't fairly tried, since the review ran as root.

### For the owner to decide
Each of these follows NOTES.md, so none is counted as a bug, but each could hurt. The worst is first.
"The pair" is the one in the ticket on loops.

1. **Rounding a light rod's weight moves its mark, and can hide a flag.** Hang one 7 g shape at 0 on
   a 250 mm rod of 6 g/m wire. The wire weighs 1.5 g, so it really balances at 22 mm, inside the
   25 mm limit. The program counts 2 g, marks 28 mm, and says that no rod balances too near an end.
   With 2 g and 5 g at the ends of a 400 mm rod, it marks 267 mm for a true 264. Should marks use
   the exact weight, and only the printed loads be rounded?
2. **Loops take no room.** Give a 300 mm rod a loop of 60, which bends into a ring about 19 mm
   across, and hang a 200 mm rod with the same loop from its end, on a 5 mm string. The sheet says
   "Every piece swings clear". `k` leaves just 5 mm between heights, whatever the loops. Should a
   loop count toward a rod's height?
3. **Two keys can wipe a file.** Open the pair, and press `x` and `q`. The top rod is selected at
   the start, so the whole mobile is deleted and saved, with no question. Undo ends with the
   program, and there's no earlier copy. Should it ask, or keep one?
4. **Work that can't be saved goes with the terminal.** Open the pair in two windows, and press `+`
   in one. Press `]` in the other, which shows NOT SAVED, and close that terminal. All of its changes
   are gone. (You've already decided against a rescue file.)
5. **`k` can make a rod absurdly long without saying so.** In the pair, tie Moon at 1 mm, set a drop
   of 384 and press `k`. The 150 mm Bar becomes about 25 m, and the screen says "0 strings and 1 rod
   grew", with no warning. Only the figures, such as 41134 mm across, give it away. Should it name
   the new length?
6. **`k` with a drop is slow on a very large mobile, and can't be stopped.** On 1,000 pieces, two to
   a rod, it takes 3 s with no drop, 20 s with a drop of 3000, and 39 s to refuse with one of 1000.
   Meanwhile the screen is frozen, and Ctrl-C waits. Only 100 pieces were asked to be quick.

## 2027-01-08, a second review, at 7981937
**One bug found, in the keys.** No wrong figure was seen. This review looked where the first didn't,
in the built program:
- 400 random sessions of 250 keys, clicks, wheel turns, pastes and resizes, down to a screen of no
  size. None panicked, and undo took each file back to how it began.
- Editing keys on cards, numbers such as `+5`, `010`, `1,000` and `12.0`, long names at 80 columns,
  reopening the sheet after a change, and the sketch of a flipped rod, by eye.
- 300 kills at about the time of a save, and a write that the system cut short. The file stayed
  whole, and the work that's printed after a failed save opened again. Also odd file names,
  hand-edited files, redirected input and output, and SIGTERM while a save was failing.
- `k` on one long cascade and on one crowded rod, of up to 300 pieces (0.3 s at worst), and 5,000
  changes to a mobile of 100 pieces (6 s and 63 MB in all).

A file without write permission still hasn't been tried, since this review also ran as root.

### Bug
**On a card, Alt with a letter or Backspace throws the card away, and the letter then acts on the
mobile.** Alt-F, Alt-B and Alt-Backspace are a shell's usual keys for moving and deleting by words.
Each case starts from a file with the pair, with Bar selected, and was seen in tmux.

| Input | What the program did |
|-|-|
| Press Enter, change Length to 180, and press Alt-F. | The card closed and the 180 was lost. Bar was flipped and saved, with no message. The sheet then has Moon at 0, Sun at 150, and the balance at 100 mm in place of 50. |
| Press `s`, type "tail", press Alt-B to go to its start, and type "Fox". | The card closed, and the `x` deleted Bar with all that hung from it. The screen said so, and the file was saved with no pieces. |
| Press `s`, fill in a name, a weight, a width and a height, and press Alt-Backspace to retype the last. | The card closed, and all four were lost. |

**The right answer:** the card stays open with what was typed, and the mobile doesn't change, whether
the key edits the field or does nothing. The screen offers only Escape to cancel a card, and neither
README.md nor NOTES.md gives Alt a meaning. Until she quits, `u` takes back a change to the mobile, if
she notices it. Nothing brings back what was typed.

### For the owner to decide
None of these breaks a rule in NOTES.md about what is worked out or saved. They follow the six
above.

7. **Changing a rod's length can move or merge places without saying so.** On a 600 mm rod, tie
   shapes at 170 and 240. Enter a length of 6 by mistake, and correct it to 600 on the card: both are
   now at 200. Or tie one at 20, and hold `]` until the rod is 1200 mm: it's still at 20, where 40
   is in proportion. (You've already decided on whole millimetres.) Should it say when places merge?
8. **An idle window prints an old sheet.** Open the pair with a loop of 10, and have another program
   change the file's loop to 40. Press `c` and `p`. It prints a Cut of 170 mm, for the file's 230,
   with no warning, since a changed file is only noticed at a save. Should it check before printing?
9. **Long names push the point of a message off the screen.** At 80 columns, call the pair's shapes
   "Large hammered copper leaf, left" and "Large hammered copper leaf, right". The outline shows the
   same name for both, and their warning is cut before the overlap. If they're tied at one place,
   `k`'s refusal is cut before its reason, which is shown nowhere else. Should messages wrap?
