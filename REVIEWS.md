# Reviews

## 2027-01-09, after nudges

One small bug, and nothing wrong in the rules of play. Rows and columns are counted from 1.

### What was tried

All of it was on the released site, in Chromium.

- About 2,900 random steps across all 24 drawers: slides by mouse, finger, taps and keys, nudges,
  hints, Undo, Redo, Restart and reloads. After each, the places, rumors, forks' newest, count, stars,
  best, chains and dead end were compared with a separate model of the rules. None differed.
- 200 nudges running, a drag past the drawer's edge, a nudge after the last of 1,000 Undos, and kept
  games of up to 20,000 moves or with huge distances.
- Saves that are damaged or cut short, full storage, two tabs, far and impossible dates, today's junk
  drawer by its hints, keys inside How to play, and a phone's screen.
- A hint after every first move of drawers 22 to 24. The slowest took 0.7 s.

### Bug

**The menu offers a kept game, but doesn't open it if that drawer is already on the screen. The next
move then wipes it.**

- Input: open drawer 5 in two tabs. In the second, slide row 3 right by 2 and column 2 up by 1, and
  close that tab. In the first, open Drawers, where drawer 5 has "2 moves", and pick it.
- Right answer: the game of 2 moves. The menu has just offered it, and README.md says that opening a
  drawer "by any route shows that game as it stood".
- What it did: it showed the start, with a count of 0. After sliding row 3 right by 1 and reloading,
  the count is 1, and the game of 2 moves is gone.
- Likewise in one tab: win drawer 1, and pick it in the menu. The win stays on the screen, and the
  drawer doesn't open afresh.

### For the owner to decide

README.md gives each of these, so they aren't counted as bugs.

1. **Half of the slips that the nudge was meant for still cost a move.** In the model, I let go each
   move of the 24 solutions a spot short or far, and then put it right. Of the 66 slips that left the
   game on, 33 weren't joined, and the page doesn't say why. Should more be, or should it say?
   - In 17, someone would forget. In drawer 13, slide row 3 right by 2, and then left by 1: the count
     is 2, since Kit heard about the cake at the first stop.
   - In 3, a fork would pass on something else, or have another newest.
   - In 13, everyone would know just the same, and only a teller would differ. In drawer 8, slide
     column 4 down by 2, and then up by 1: "Nobody heard anything new", yet the count is 2. Row 2
     right by 2 then wins for two stars, where the ticket's rule gives three.
2. **A nudge can change whom a leak blames.** In drawer 23, slide column 1 up by 1, column 2 down by
   2, and row 2 right by 1, so that Dot hears about the party. Slide row 2 right by 2. The chain is
   Fern, Ada, Cleo, Pip, and Dot is dimmed as a bystander, though she already knew and lies beside
   Pip. As a new move, it would name Dot in Cleo's place. The chain is true of the joined move.
3. **A lost game can have no card.** In drawer 17, slide row 1 right by 1, and row 3 left by 1. Every
   move from there leaks or is a dead end, but there's no card, and the hint says only that there's
   "no quick way".
4. **With storage full, a game is dropped without a word.** In drawer 5, slide row 3 right by 2, fill
   the storage, slide column 2 up by 1, and reload. The count is 0, so even the move that had been
   saved is gone. A win that can't be saved does get a warning.
