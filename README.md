# Gossip in the Drawer

Gossip in the Drawer is a sliding puzzle about spoons that can't keep a secret. They're planning a
surprise party for Pip, and you manage the talk. You slide the rows and columns of a cutlery drawer
so that each rumor reaches the right ears, and Pip stays in the dark. There are 24 numbered drawers,
and a new "junk drawer" every day.

## Start it, and win drawer 1

The game is a web page written in Stet, and needs Node 22.15 or later. Stet's pages are
experimental, and this one has been tried only in Chromium. Run this in the project's folder:

    stet run

Then open http://127.0.0.1:8080/?level=1. Ada knows about the party, Bea must learn of it, and Pip
must never hear. Drag Ada's row two spots to the right, so that she lies just above Bea:

    Ada  .    .            .    .    Ada
    .    .    Bea    ->    .    .    Bea
    Pip  .    .            Pip  .    .

The line under the drawer says "Bea heard about the party.", and a card says "Done in 1 move, and it
can’t be done in fewer." That earns three stars.

## The rules

### Sliding

- A move slides one row or column, wrapping at the ends. Any distance is one move, and nobody talks
  on the way. Going all the way round isn't a move.
- To slide, drag a row or a column, or tap a spot and then where it should go. With keys, the arrows
  move, Space picks up and lets go, and Escape puts back.
- If the page misses a mouse's release, the line goes back when the mouse next moves, and no move is
  made.
- Z undoes, Y redoes, R restarts and H gives a hint. Undo takes back a whole move, with its nudges
  and all that was said. It goes back as far as 1,000 steps, and a Restart is one of them.

### Talk

- After each move, the whole drawer talks once. Utensils touch above, below and beside each other,
  but not at corners or across the two ends of a line.
- Spoons that touch are nestled. A nestled group ends the move knowing exactly the union of what its
  members knew, so nestled spoons don't hear forks.
- Everyone else listens to their neighbors. A spoon tells all that its group knows, and a knife
  tells nothing.
- A fork tells only its newest rumor, as it was when the move began. Of several rumors that it
  learns at once, the last on the plan is the newest. Hearing one again doesn't renew it.
- Nobody forgets a rumor.

### Winning and leaking

- A game is won when everyone on the plan has been told. It's lost to a leak when anyone hears what
  they must never hear, and a move that does both is a leak.
- The count to beat is two more than the fewest possible moves. A win earns one star, beating the
  count earns two, and the fewest moves earn three.
- After a leak, the page names the chain of utensils that carried the secret, and picking a face
  shows the drawer at that moment. Each arrow of a chain has its rumor's color. Arrows between the
  same two utensils run side by side, and all pass behind the names.

### Nudges

A slide of the same row or column as the game's latest move is a nudge, and is joined to that move.
Their distances add up, and the count stays. That goes for any way of sliding, any number of times,
and after an Undo, a Redo or a reopening too.

- A slide that brings the line back to where the latest move found it is a new move.
- A joined move talks only where it ends, yet a nudge has to spread what a new move would. So a
  slide is also a new move if joining it would take back something that was said, put it down to
  another teller, or change what anyone knows after the slide or any fork's newest rumor. None of
  that can happen after a move on which nobody heard anything.
- Stars, bests, chains, dead ends and the menu go by the joined count. Redo brings back the joined
  move whole, and a nudge leaves nothing to redo.
- A nudge's talk shows only what's newly heard. The line under the drawer gives the whole move's
  news, and adds "Still move 2." When the talk alone kept a slide from being joined, it adds "That’s
  a new move, since the stop on the way changed the talk." Either lasts until the game next changes.

### Dead ends

A game that's neither won nor leaked is at a dead end if a goal that isn't met yet is out of reach,
or else if it's **cornered**, which is when every move leaks. A goal is out of reach in two ways,
and only those in the drawer count:

- It's **buried** if no spoon knows its rumor, and no fork has it as its newest.
- It's **tangled** if some spoon knows its rumor, but each one who does also knows something that
  the goal's listener must never hear, while every fork has heard the rumor and none has it as its
  newest.

The spoiling move is the first after which the game was at a dead end. These rules miss a few lost
games. So a game with no card may be lost too, and going back to before the spoiling move doesn't
always give one that can be won.

- Once the move's talk has ended, a card and the line under the drawer tell of the dead end. The
  card takes no focus and scrolls nothing. While a later move's talk is shown, both stay as they
  were, unless it leaks.
- The card gives each goal that's out of reach now, in the plan's order, and why. Goals are grouped
  if they have the same rumor and the very same reason. The plan and the badges mark those goals.
- Picking the spoiling move shows the drawer just after it. The marks are then that moment's, and
  the card is still the present's. Picking it again returns, and so does taking hold of the drawer,
  so a move is never made on an earlier moment.
- "Go back" is the same as the Undos that lead to just before the spoiling move. Just when Undo
  can't go that far, the card offers Restart instead.
- A dead end isn't a loss, and changes no rumor, count, best or star. Play goes on, and a leak
  replaces the card and its marks.

### Hints

- Hints are free, and a win by them earns its stars. Asking again about an unchanged game costs no
  further wait.
- A hint gives the next move of the drawer's solution. Once the player has left that, it gives the
  way that wins at the lowest count, if that adds up to three moves or still earns three stars. A
  way may begin with one nudge, and in a tie the way without one comes first.
- With no such way, it says how far back the solution was left. Just when Undo can't go back that
  far, it says to Restart.
- At a dead end, it says that the game can't be won, and asks for what the card offers.

### Bests and kept games

The browser keeps the sound setting, and each drawer's best result and one game. Bests and games are
saved by a drawer's number or a day's date, so an old drawer must never be dealt afresh.

- A saved best is damaged unless it's a whole number that's at least its drawer's fewest moves. A
  damaged one counts as never won, costs no other, and is replaced by the next win. Of two sound
  entries for one drawer, the better counts.
- If the text of the bests can't be read at all, the page starts from no bests, and the next win
  sets that text aside under "progress.unread".
- A game is kept after every move, Undo, Redo and Restart. A leaked game is kept, with its chains,
  but a won game isn't.
- Opening a drawer by any route shows its game as it stood, at rest and without sound. That never
  joins its moves or earns a best. Undo takes the moves back one at a time, up to the usual limit.
  Redo starts empty, and a Restart from before the opening can't be undone.
- If a kept game can't be read, has a move that the rules refuse, or is a win, its drawer starts
  afresh. That costs no best and no other game.
- If storage is full, play goes on. A game that couldn't be kept next opens afresh, and not as it
  was earlier. Nothing is said, and each change tries again.
- A tab never changes the game on another tab's screen, or what's kept for another drawer. If two
  play the same drawer, the last change is the one kept.

### The menu and the screen

- Every drawer is open from the start. The junk drawer changes at the player's own midnight, and any
  date's opens from an address such as `?day=2027-03-01`.
- The menu shows how each kept game stands as the menu opens, for the 24 drawers and today's: its
  count of moves, "dead end" or "leaked". A drawer that would open afresh shows none of these.
- Picking a drawer opens the game that the menu shows for it, even if that drawer is on the screen,
  or another tab has played on since the menu opened. If it's the very game on the screen, nothing
  changes, and Redo stays. If the menu shows none for the drawer on the screen, a won game starts
  afresh, and any other stays as it is.
- A pick changes nothing that's kept, and a link that's opened in a new tab isn't a pick.
- On a phone on its side, the line under the drawer goes beside it, and the buttons stay in sight as
  the page scrolls. That's for windows from 736 to 960 pixels wide, and up to 480 high.

## What's proved

These hold for every drawer and every move. "The record" is a game's list of who told what to whom,
and on which move. The claims are in site/src/rules, unless another folder is named.

- **Sliding goes by the rules above,** and is allowed just while the game is on. It leaves the other
  lines alone, and nobody is lost or lands on anyone else. (drawer.stet, game.stet)
- **The talk goes by the rules above.** That covers who touches, exactly what each utensil learns,
  and each fork's newest rumor, which starts as the last that the level lists for it. (game.stet,
  nestling.stet, talk.stet, whispers.stet)
- **Nobody forgets.** After any move or nudge, all that was said is still in the record, with its
  teller and its move. (game.stet, sitting.stet)
- **There's no false win.** A game is won just when every goal is met and no secret is out.
  (game.stet)
- **The chain is the actual one.** Every leak has a chain, and there's none without a leak. It runs
  from someone who knew at the start to the one who mustn't hear. Each link is in the record, in
  order of time, was allowed by the rules on its move, and was news to its listener. The record
  holds no other such chain. (chain.stet)
- **A slide is joined just when the rules above say so.** A nudge leaves the same places, knowledge
  and newest rumors as a new move would, though where two neighbors could have told someone, it may
  name the other one. All that's proved of games goes for joined games too. (nudge.stet,
  sitting.stet)
- **Undo leaves no trace.** Two games with the same level and moves are the same in every way, and
  replaying a game's first moves gives it as it stood then. Restart leaves no moves, and a nudge
  leaves nothing to redo. An Undo right after a move, joined or not, or a Restart gives back the
  very game from before it, and so does a Redo right after an Undo. (game.stet, sitting.stet)
- **A game comes back as it was left.** The moves of any game but a win give that very game, with
  nothing to redo, and any other moves give a fresh start. Given the menu's moves, a pick changes
  the game on the screen just as the rules above say. (sitting.stet)
- **A best is a win.** The rule for bests changes one only for a won game, only for the drawer that
  it's given, and never for the worse. No sound saved entry is lost or made worse, and no damaged
  one counts. The page's own code writes to storage only to save a win, keep a game or switch the
  sound. (bests.stet, ../app.stet)
- **The search misses nothing.** If the solver finds no win within some number of moves, the real
  rules have none. A way that it finds wins, and no way is shorter. (solver.stet, sketch.stet)
- **The third star** goes to a win just when no win is shorter, so long as the level's count is
  true, which means that its solution wins and nothing shorter does. (solver.stet, level.stet)
- **A game that can still be won is never called a dead end.** A dead end and its spoiling move are
  found just as the rules above give them, and it lasts through moves and nudges until a leak. No
  level whose count is true starts at one. (dead_end.stet)
- **A dead end's reasons are true and whole.** They cover just the goals that are out of reach, and
  a game is called cornered only if it is. A buried rumor's reason names just the forks that have
  heard it, each with its newest. A tangled one's names just the spoons who know it, each with what
  it would let slip to that listener. (dead_end.stet, reach.stet)
- **A hint passes over no lower count.** There's a hint just while the game is on. Off the solution,
  its slide begins a way that wins at the lowest count, in as many slides as it says, and is a nudge
  only if that beats every way without one. It never sends the player back while there's a win in
  three more moves or for three stars. These claims allow for one nudge first, by its shorter way
  round. (hint.stet)
- **A hint asks for no more Undos than are left,** or than moves were made, and for a Restart only
  when they're too few. It says that a game can't be won just at a dead end, where its Undos, like
  the card's, take back the spoiling move and nothing earlier. (hint.stet, dead_end.stet)
- **Asking again makes no search** while the page has a hint. (../state/session.stet)
- **The talk and the searches end.** That goes for a round of talk, a replay, the tracing of a leak,
  the search for a dead end, the solver and the junk drawer's dealer. It doesn't say how soon, or
  that they never panic.

### What the proofs trust

- A claim says nothing about a call that panics or never ends.
- The claims on dead ends, hints, nudges and Undo trust Stet's model of Maps, which leaves out their
  hash tables.
- The claims about the page, on storage and on asking again, trust Stet's runtime and its
  experimental model of a page's vars.
- The claims share some definitions with the code, and those are only tested. They are who is a
  spoon, a fork or a knife, that a spoon is nestled when it touches another, that to know a rumor is
  to have heard it in the record, and the count to beat.

### What's checked as it runs

- Every deal of a junk drawer checks that its count is true, and is four, by the proved solver and
  the real rules. It's proved that no level gets past without that check. After 2,000 failed tries,
  the dealer gives a spare drawer, which is checked too. (../levels/daily.stet)
- Every slide that might be a nudge is checked to lose nothing from the record, and to leave
  everyone knowing what a new move would. If it fails, it's a new move. (nudge.stet)
- So are indexes, sums and other guards that the compiler hasn't proved.

## What's only tested

- **The levels.** The count of each of the 24 is true, by its solution and the proved solver. They
  and the junk drawers stay the puzzles that bests were saved for, which is pinned for every day of
  2027 and six far or odd days. A junk drawer has no needless goal, and each day gets its own and
  not the spare.
- **Longer runs of nudges, Undo and Redo** come to the same game as a list of whole games does. The
  count of Undos that are left, the limit of 1,000 steps, Undo in a resumed game, and "Go back"
  being that many Undos are only tested too.
- **Hints.** A hint finds where the solution was left, and on the solution gives its next move. Hint
  after hint wins when they say that it will, at the lowest count nearby, and a nudge by its longer
  way round does no better. They put right a first slide that's a spot off, for three stars,
  wherever a nudge can. The page keeps a hint while the game is unchanged, and drops it at any
  change.
- **Saving.** Every win is saved by the rule for bests, and each change of a game is kept, both
  under their own drawer's id. Each best is judged by its own drawer's fewest moves. Keeping a game
  leaves the bests alone, a damaged or unsaved game costs nothing else, and a pick hands over the
  moves that the menu showed.
- **All that the page shows and does,** including that it hands the rules the right moves, that the
  plan lists rumors in their table's order, and the order and grouping of a dead end's reasons. Page
  tests read back the drawing, the line, the cards, the menu and the scores. They try drags,
  fingers, taps, keys, interruptions, held keys, small screens, midnight, full storage, damaged
  saves and two tabs.

A mouse's lost release is simulated, an arrow's color is read from its class, and that names stay
clear of arrows is read from their mask. No test listens to the sound, and nobody has tried the page
with a screen reader.

## The code

    stet run --watch    # serves the page, and follows your edits
    stet test           # needs Chromium too
    stet prove
    stet release        # writes the site to site/dist

| In site/src | |
|-|-|
| rules/ | The game, nudges, Undo, dead ends, hints, bests and the solver, with their claims, and no vars or views |
| rules/proofs/ | The lemmas, which a reader of the claims can skip |
| levels/ | The four chapters, and the dealer of the junk drawer |
| state/ | How a sitting is shown, the hand that moves, the pace of the talk, bests, kept games, picks and sound |
| views/ | The drawing and the panels, with their style sheets, and the line's words in remarks.stet |

A file's tests lie beside it. The page's tests of nudges and hints span several files, so they're in
nudges.tests and hints.tests, and helpers.tests has the steps that all page tests share.

The page uses Stet's look, icons, dialog, shortcuts and undo. It leaves extra/sortable, which moves
one item to a new place and can't rotate a line, and extra/gestures, which is for panning and
zooming with any number of fingers, where a drag here belongs to one finger and one line. Games are
kept with plain Storage, since a slot follows other tabs, and records load only after the page
opens.
