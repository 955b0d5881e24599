# Reviews

## 2027-01-09, after nudges

One small bug, and nothing wrong in the rules of play. Rows and columns are counted from 1.

### What was tried

All of it was on the released site, in Chromium.

- About 2,900 random steps across all 24 drawers: slides by mouse, finger, taps and keys, nudges,
  hints, Undo, Redo, Restart and reloads. After each, the places, rumors, forks' newest, count, stars,
  best, chains and dead end were compared with a separate model of the rules. None differed.
- 200 nudges running, a drag past the drawer's edge, a nudge after the last of 1,000 Undos, and kept
  games of up to 20,000 moves or with huge distances.
- Saves that are damaged or cut short, full storage, two tabs, far and impossible dates, today's junk
  drawer by its hints, keys inside How to play, and a phone's screen.
- A hint after every first move of drawers 22 to 24. The slowest took 0.7 s.

### Bug

**The menu offers a kept game, but doesn't open it if that drawer is already on the screen. The next
move then wipes it.**

- Input: open drawer 5 in two tabs. In the second, slide row 3 right by 2 and column 2 up by 1, and
  close that tab. In the first, open Drawers, where drawer 5 has "2 moves", and pick it.
- Right answer: the game of 2 moves. The menu has just offered it, and README.md says that opening a
  drawer "by any route shows that game as it stood".
- What it did: it showed the start, with a count of 0. After sliding row 3 right by 1 and reloading,
  the count is 1, and the game of 2 moves is gone.
- Likewise in one tab: win drawer 1, and pick it in the menu. The win stays on the screen, and the
  drawer doesn't open afresh.

### For the owner to decide

README.md gives each of these, so they aren't counted as bugs.

1. **Half of the slips that the nudge was meant for still cost a move.** In the model, I let go each
   move of the 24 solutions a spot short or far, and then put it right. Of the 66 slips that left the
   game on, 33 weren't joined, and the page doesn't say why. Should more be, or should it say?
   - In 17, someone would forget. In drawer 13, slide row 3 right by 2, and then left by 1: the count
     is 2, since Kit heard about the cake at the first stop.
   - In 3, a fork would pass on something else, or have another newest.
   - In 13, everyone would know just the same, and only a teller would differ. In drawer 8, slide
     column 4 down by 2, and then up by 1: "Nobody heard anything new", yet the count is 2. Row 2
     right by 2 then wins for two stars, where the ticket's rule gives three.
2. **A nudge can change whom a leak blames.** In drawer 23, slide column 1 up by 1, column 2 down by
   2, and row 2 right by 1, so that Dot hears about the party. Slide row 2 right by 2. The chain is
   Fern, Ada, Cleo, Pip, and Dot is dimmed as a bystander, though she already knew and lies beside
   Pip. As a new move, it would name Dot in Cleo's place. The chain is true of the joined move.
3. **A lost game can have no card.** In drawer 17, slide row 1 right by 1, and row 3 left by 1. Every
   move from there leaks or is a dead end, but there's no card, and the hint says only that there's
   "no quick way".
4. **With storage full, a game is dropped without a word.** In drawer 5, slide row 3 right by 2, fill
   the storage, slide column 2 up by 1, and reload. The count is 0, so even the move that had been
   saved is gone. A win that can't be saved does get a warning.

## 2027-01-09, a second look

Two more small bugs, both in hints. The menu's bug above is still open, since no code has changed.

### What was tried

The page was the released site, in Chromium.

- Hints against the joined count, in a separate model: some 570,000 games of up to four moves, across
  all 24 drawers. None lost a third star or took more slides than was promised. Nor did three stars
  ever take two nudges running, which the hint's claim leaves out. Seven of the model's cases of
  bug 1 were then played on the page, and all agreed.
- The 730 junk drawers of 2027 and 2028 up to 30 December. All differ, and the slowest opened in
  0.2 s. Forty were played by their hints, and each was won in four and saved.
- Back and Forward during a drag, during the talk and with the menu open, a return from the browser's
  page cache, and a win that ends behind the menu.
- Blocked storage, five time zones and languages, and the site in a subfolder, where only its icon is
  missing.
- Held keys, Caps Lock, phones on their sides, dark mode, forced colors and reduced motion.

### Bugs

**1. A hint passes over a shorter way that starts with a nudge, which can cost the second star.**

- Input: in drawer 1, slide row 3 left by 1, and row 2 left by 1. Ask for a hint, and follow it.
- Right answer: row 2 left by 1. That's a nudge, and wins in 2 moves, with two stars. README.md says
  that a hint "gives a shortest way on if that takes up to three moves", and a nudge adds no move.
- What it did: "Slide row 1 right by 1, and you’re done." That wins in 3 moves, with one star and a
  best of 3, and the card asks "Can you do it in fewer than 3?"
- One move is enough to meet it. In drawer 14, slide row 3 left by 1. The hints win in 4, with one
  star. Row 3 left by 1, column 1 up by 1 and row 2 left by 1 win in 3, with two. The model has a lost
  star in every drawer but 3.
- It can also deny that there's a way. In drawer 6, slide column 1 up by 1: "There’s no quick way from
  here." But column 1 down by 2, column 4 down by 1, row 1 right by 1 and column 1 down by 2 add only
  three moves, and win with two stars.

**2. Holding H down freezes the page for some 14 times as long as it's held.**

- Input: in drawer 24, slide column 2 down by 1, and hold H. The key's repeats were sent through
  Chromium's debugging protocol, 30 a second after half a second, and not from a real keyboard.
- Right answer: the hint in 0.7 s, as for one press, and then a page that answers. Nothing in the game
  changes between the repeats.
- What it did: held for 2 s, it took 27 s to get through the keys, and held for 5 s, it took 72 s.

### For the owner to decide

1. **On a phone on its side, Hint can seem to do nothing.** At 844 by 390, in drawer 6, slide column 1
   up by 1, and tap Hint. The answer is to undo, which marks nothing in the drawer, and the line that
   says so is below the screen's edge until the player scrolls. "Still move 2." goes on that line
   too. Should it be kept in sight?
