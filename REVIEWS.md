# Reviews

## 2027-01-08, at dc38a24
**No bug found.** All of this was tried in the built program:
- 1,500 random sessions of up to 120 actions on a real terminal, with cards, loops, moves, swaps, the
  drop, `k`, undo and redo. Each saved file matched a separate model, as did the 1,000 or so `k`s
  that changed something along the way.
- Files that were empty, cut short, doubled, piped in, or had unknown or repeated fields. Saving
  through links and into a missing folder. Two windows on one file, a file deleted in use, a held
  key, Ctrl-Z and a closed terminal.
- Names in other scripts, with emoji or quotes, very long, pasted, or like the outline's own
  headings. Every number at its limit, and a 50 by 14 screen.
- `k` on over 400 mobiles of 100 pieces (0.24 s at worst), and on some of 300 (1 s) and 1,000.

A file without write permission wasn't fairly tried, since the review ran as root.

### For the owner to decide
Each of these follows NOTES.md, so none is counted as a bug, but each could hurt. The worst is first.
"The pair" is the one in the ticket on loops.

1. **Rounding a light rod's weight moves its mark, and can hide a flag.** Hang one 7 g shape at 0 on
   a 250 mm rod of 6 g/m wire. The wire weighs 1.5 g, so it really balances at 22 mm, inside the
   25 mm limit. The program counts 2 g, marks 28 mm, and says that no rod balances too near an end.
   With 2 g and 5 g at the ends of a 400 mm rod, it marks 267 mm for a true 264. Should marks use
   the exact weight, and only the printed loads be rounded?
2. **Loops take no room.** Give a 300 mm rod a loop of 60, which bends into a ring about 19 mm
   across, and hang a 200 mm rod with the same loop from its end, on a 5 mm string. The sheet says
   "Every piece swings clear". `k` leaves just 5 mm between heights, whatever the loops. Should a
   loop count toward a rod's height?
3. **Two keys can wipe a file.** Open the pair, and press `x` and `q`. The top rod is selected at
   the start, so the whole mobile is deleted and saved, with no question. Undo ends with the
   program, and there's no earlier copy. Should it ask, or keep one?
4. **Work that can't be saved goes with the terminal.** Open the pair in two windows, and press `+`
   in one. Press `]` in the other, which shows NOT SAVED, and close that terminal. All of its changes
   are gone. (You've already decided against a rescue file.)
5. **`k` can make a rod absurdly long without saying so.** In the pair, tie Moon at 1 mm, set a drop
   of 384 and press `k`. The 150 mm Bar becomes about 25 m, and the screen says "0 strings and 1 rod
   grew", with no warning. Only the figures, such as 41134 mm across, give it away. Should it name
   the new length?
6. **`k` with a drop is slow on a very large mobile, and can't be stopped.** On 1,000 pieces, two to
   a rod, it takes 3 s with no drop, 20 s with a drop of 3000, and 39 s to refuse with one of 1000.
   Meanwhile the screen is frozen, and Ctrl-C waits. Only 100 pieces were asked to be quick.
