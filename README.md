# Gossip in the Drawer

A sliding puzzle about spoons that can't keep a secret. They're planning a surprise party for Pip,
and you manage the talk: get each rumor to the right ears, and keep Pip in the dark. There are 24
levels, and a new "junk drawer" every day.

Drag a row or a column, or tap a spot and then where it should go. With keys, the arrows move, Space
picks up and lets go, and Escape puts back. Z undoes, Y redoes, R restarts and H gives a hint. When a
secret leaks, the page names who carried it, and picking a face shows the drawer at that moment.
Each of a leak's arrows has its rumor's color, and those between the same two utensils run side by
side. They pass behind the names. If the page misses a mouse's release, the line goes back when the
mouse next moves, and no move is made. At a dead end, a card says what spoiled the plan, and offers
the way back. On a phone on its side, the line under the drawer goes beside it, and the buttons stay
in sight as the page scrolls. That's for windows from 736 to 960 wide, and up to 480 high.

    stet run --watch    # serves the page on port 8080
    stet test           # needs Node 22.15 or later, and Chromium
    stet prove
    stet release        # writes the site to site/dist

It's written in Stet, whose pages are experimental. This one has been tried only in Chromium.

## The rules

The brief leaves some things open. What was decided here is in italics.

- A move slides one row or column, wrapping at the ends. *Any distance is one move, and nobody talks
  on the way. Going all the way round isn't a move.*
- After each move, *the whole drawer talks once. Utensils touch above, below and beside each other,
  but not at corners or across the two ends of a line.*
- Spoons that touch are nestled. A nestled group ends the move knowing exactly the union of what its
  members knew. So that this holds to the letter, nestled spoons don't hear forks.
- Everyone else listens to their neighbors. A spoon tells all that its group knows, and a knife tells
  nothing. A fork tells only its newest rumor, *as it was when the move began. Of several rumors that
  it learns at once, the last on the plan is the newest. Hearing one again doesn't renew it.*
- Nobody forgets a rumor. *Undo takes back the whole move, with all that was said. It goes back as
  far as 1,000 steps, and a Restart is one of them.*
- A level is won when everyone on the plan has been told, and lost when anyone hears what they must
  never hear. *A move that does both is a leak.*
- *The count to beat is two more than the fewest possible moves. A win earns one star, beating the
  count earns two, and the fewest moves earn three. Every level is open.* Hints are free, and a win
  by them earns its stars.
- *A hint gives the next move of the level's solution.* Once the player has left that, it gives the
  way that wins at the lowest count, *if that adds up to three moves or still earns three stars.* A
  way may begin with one nudge, which isn't counted as a move, and in a tie the way without one comes
  first. *With no such way, it says how far back the solution was left.* Just when Undo can't go back
  that far, it says to Restart. At a dead end, it says that the game can't be won, and asks for what
  the dead end's card offers. Asking again about an unchanged game costs no further wait.

Best results and the sound setting are kept in the browser. The junk drawer changes at the player's
own midnight, and any date's opens from the address. *Bests and games are saved by a level's number or
a day's date, so an old level or day must never be dealt afresh.*

A saved best is damaged unless it's a whole number that's at least its drawer's fewest moves. A
damaged one counts as never won, costs no other, and is replaced by the next win. *Of two sound
entries for one drawer, the better counts.* If the text can't be read at all, the page starts from no
bests, and the next win sets that text aside under "progress.unread".

One game is kept for each drawer, numbered or daily, after every move, Undo, Redo and Restart.

- Opening the drawer by any route shows that game as it stood, at rest and without sound. Undo takes
  back its moves one at a time, up to the usual limit. Redo starts empty, and a Restart from before
  the opening can't be undone.
- A leaked game is kept, with its chains. A won game isn't, and opening a drawer never earns a best.
- A tab never changes the game on another tab's screen, or what's kept for another drawer. If two
  play the same drawer, the last change is the one kept.
- If a kept game can't be read, has a move that the rules refuse, or is a win, its drawer starts
  afresh. That costs no best and no other game.
- If storage is full, play goes on. *A game that couldn't be saved next opens afresh, since an
  earlier state of it isn't the game that was left. Nothing is said, and each change tries again.*
- The menu shows how each kept game stands as the menu opens, for the 24 drawers and today's: its
  count of moves, "dead end" or "leaked". A drawer that would open afresh shows none of these.
- Picking a drawer in the menu opens the game that the menu shows for it, even if that drawer is on
  the screen, *or another tab has played on since the menu opened.* If it's the very game on the
  screen, nothing changes, and Redo stays. If the menu shows none for the drawer on the screen, a won
  game starts afresh, and any other stays as it is. *A pick changes nothing that's kept, and a link
  that's opened in a new tab isn't a pick.*

### Nudges

A slide of the same row or column as the game's latest move is a nudge. It's joined to that move:
their distances add up, the count stays, and the line under the drawer adds "Still move 2." That
goes for any way of sliding, any number of times, and after an Undo, a Redo or a reopening too.

- Stars, bests, chains, dead ends and the menu go by the joined count. Undo and Redo take the joined
  move whole, and a nudge leaves nothing to redo. A kept game's moves are never joined as it opens.
- A slide that brings the line back to where the latest move found it is a new move.
- **A nudge spreads what a new move would.** A joined move talks only where it ends, but nobody
  forgets, a chain is the actual one, and a fork passes on only its newest. So a slide is a new move
  if joining it would
  - take back something that was said, or put it down to another teller, or
  - change what anyone knows after the slide, or any fork's newest rumor.

  So after a move on which nobody heard anything, the same line always nudges, short of going back.
- When the talk alone keeps a slide from being joined, the line adds "That’s a new move, since the
  stop on the way changed the talk." It goes where "Still move 2." would, and lasts as long.
- *A nudge's talk shows only what's newly heard, and the line under the drawer gives the whole move's
  news. "Still move 2." lasts until the game next changes.*

### Dead ends

A goal that isn't met yet is out of reach in two ways. *Only those in the drawer count.*

- It's **buried** if no spoon knows its rumor, and no fork has it as its newest.
- It's **tangled** if some spoon knows its rumor, but each one who does also knows something that the
  goal's listener must never hear, while every fork has heard the rumor and none has it as its newest.

A game that's neither won nor leaked is at a dead end if a goal is out of reach, or else if it's
**cornered**, which is when every move leaks. Its spoiling move is the first after which it was at a
dead end. **These rules miss a few lost games.** So a game with no card may be lost too, and going
back to before the spoiling move doesn't always give one that can be won.

- Once the move's talk has ended, a card and the line under the drawer say so. The card takes no
  focus and scrolls nothing. *While a later move's talk is shown, they stay as they were, unless it
  leaks.*
- The card gives each goal that's out of reach now, in the plan's order, and why. *Goals are grouped
  if they have the same rumor and the very same reason.* The plan and the badges mark those goals.
- Picking the spoiling move shows the drawer just after it, and picking it again returns. *The marks
  are then that moment's, and the card is still the present's. Taking hold of the drawer returns too,
  so a move is never made on an earlier moment.*
- A dead end isn't a loss, and changes no rumor, count, best or star. Play goes on, and a leak
  replaces the card and its marks.
- "Go back" is the same as the Undos that lead to just before the spoiling move. Just when Undo can't
  go that far, the card offers Restart instead.

## What's proved

These hold for every drawer and every move, unless the code panics or never ends. Nearly all are about
the rules: what the page shows, and what it saves and reads back, are only tested. "The record" is a
game's list of who told what to whom, and on which move.

The claims are in site/src/rules, unless another folder is named. Those on dead ends, hints, nudges
and Undo trust Stet's model of Maps, which leaves out their hash tables.

- **Sliding.** A move shifts its line by its distance, with wrapping, and leaves the rest alone.
  Nobody is lost, falls out or lands on anyone else. A slide is a move just when the game is on,
  its line is in the drawer, and it doesn't go a whole number of times round. Two utensils touch
  just when they're one step apart. (drawer.stet, game.stet)
- **Nobody forgets.** A move takes no rumor from anyone, and never rewrites the record. After a
  nudge too, all that was said is still in the record, with its teller and its move. (game.stet,
  sitting.stet)
- **A nudge spreads what a new move would.** The places, what everyone knows and each fork's newest
  rumor are the same as after a new move. But where two neighbors could have told someone, a nudge
  may name the other one. A slide is joined just when the rules above say so, and only to the latest
  move, of the same line. All that's said here of games goes for joined games too. (nudge.stet,
  sitting.stet)
- **Exactly the union.** After a move, a nestled spoon knows a rumor if and only if some member of
  its group, of whatever shape, knew it before. (game.stet, nestling.stet)
- **Forks and knives.** Anyone who isn't nestled learns exactly what the spoons beside them knew
  before the move or have just pooled, and the newest rumor of each fork beside them. Nothing comes
  from a knife. (talk.stet)
- **A fork's newest rumor** starts as the last that the level lists for it. After a move, it's the
  last in the table of rumors of those that the fork has just learned. If it has learned none, its
  newest stays, whatever it has heard again. (game.stet, whispers.stet)
- **The chain is the actual one.** Every leak has a chain, and there's none without a leak. It
  starts with someone who knew at the start, and ends with the one who mustn't hear. Each link is in
  the game's record, in order of time, between two utensils that touched on that move, and was news
  to its listener. No link blames a knife, and none blames a fork for a rumor that wasn't its newest
  or for telling a nestled spoon. The record holds no other such chain. (chain.stet)
- **No false win.** A game is won just when every goal is met and no secret is out. (game.stet)
- **Undo leaves no trace.** Two games with the same level and moves are the same in every way, and
  replaying a game's first moves gives it as it stood then. Restart leaves no moves. An Undo right
  after a move or a Restart gives back the very game from before it, and so does a Redo right after
  an Undo. An Undo right after a nudge gives the game from before the joined move, and a nudge leaves
  nothing to redo. (game.stet, sitting.stet)
- **A game comes back as it was left.** Resuming from the moves of any game but a win gives that very
  game, with the same drawers and the same record, and nothing to redo. Any other moves give a fresh
  start, so no win comes back. Reopening the drawer on the screen with the moves of a game that's
  under way gives that very game, and changes nothing if it's there already. With any other moves, it
  changes only a win, to a fresh start. That a pick hands over the moves that the menu showed is only
  tested. (sitting.stet)
- **A best is a win.** The rule for bests changes one only for a won game, only for the drawer that
  it's given, and never for the worse. The page's own code writes to storage only to save a win, keep
  a game or switch the sound. That saving a win goes by the rule, and that keeping a game leaves the
  bests alone, are only tested. (bests.stet, ../app.stet)
- **Damage costs no sound best.** Of the saved entries, no sound one is lost or made worse, and no
  damaged one counts. Looking up each drawer's fewest moves is only tested. (bests.stet)
- **The search misses nothing.** If the solver finds no win within some number of moves, the real
  rules have none. A way that it does find wins by the real rules, and no way is shorter.
  (solver.stet, sketch.stet)
- **The third star** goes to a win just when no win is shorter, so long as the level's count is true.
  That means that its solution wins, and that nothing shorter does. It's tested for the 24 levels,
  and checked as each junk drawer is dealt. (solver.stet, level.stet)
- **A game that can still be won is never called a dead end.** Once a game is at one, it stays there
  until it leaks, whether by moves or by nudges, and no way of playing on wins. So no level whose
  count is true has one at its start or on any way to a win. (dead_end.stet)
- **A dead end is found just when the rules above give one,** after any move. Its spoiling move is the
  first after which there was one, and it's put down to being cornered only if every move leaks.
  (dead_end.stet)
- **A dead end's reasons are true and whole.** They cover just the goals that are out of reach. For a
  buried rumor, they name just the forks that have heard it, each with its newest. For a tangled one,
  they name just the spoons who know it, each with the secrets that it would let slip to that
  listener. Their order and their grouping are only tested. (reach.stet)
- **A hint never sends you back from a perfect game.** There's a hint just while the game is on. It
  never says to undo or Restart while three stars can still be earned, by playing on or by one nudge
  and then playing on. Nor does it while such a way wins in three more moves, and it never asks to
  undo more moves than were made. (hint.stet)
- **A hint passes over no lower count.** Off the solution, the slide that it gives begins a way that
  wins in as many slides as it says. No way wins at a lower count, even after one nudge, and it
  offers a way as a nudge only if that beats every way without one. These claims, and those just
  above, take each nudge by its shorter way round. That the longer way does no better is only tested.
  (hint.stet)
- **A hint asks for no more Undos than are left,** and for a Restart only when they're too few to
  get back to the solution or out of a dead end. It says that a game can't be won just at a dead end,
  and any Undos that it then asks for take back the spoiling move and nothing earlier. The card goes
  by the same rule. Counting the Undos, and finding where the solution was left, are only tested.
  (hint.stet, dead_end.stet)
- **Asking again makes no search** while the page has a hint. That it keeps one while the game is
  unchanged, and drops it at any change, is only tested. The proof trusts Stet's experimental model
  of a page's vars. (../state/session.stet)
- **The talk and the searches end.** That goes for a round of talk, a replay, the tracing of a leak,
  the search for a dead end, the solver and the junk drawer's dealer. It doesn't say how soon, or
  that they never panic.

## What's checked as it runs

- That a junk drawer's count is true, and is four, is checked on every deal, by the proved solver and
  the real rules. It's proved that no level gets past without that check. After 2,000 failed tries,
  the dealer gives a spare drawer, which is checked too. (../levels/daily.stet)
- That a nudge loses nothing from the record, and leaves everyone knowing what a new move would, is
  checked on every slide that might be one. If the check fails, the slide is a new move. (nudge.stet)
- Indexes, sums and other guards that the compiler hasn't proved.

## What's only tested

- That the count of each of the 24 levels is true. The tests play its solution by the real rules, and
  run the proved solver to one move fewer.
- That the 24 levels and the junk drawers stay the puzzles that bests were saved for. Every day of
  2027 is pinned, and six far or odd days.
- Who is a spoon, a fork or a knife, that a spoon is nestled when it touches another, that to know a
  rumor is to have heard it in the record, and the count to beat. Those are definitions that the
  claims share with the code. Also that the plan lists rumors in their table's order.
- Which game a longer run of nudges, Undo and Redo comes to, which is compared with a list of whole
  games, and the limit of 1,000 steps. That goes for Undo in a resumed game too, and for "Go back"
  being the same as that many Undos.
- That each change of a game is kept under its own drawer's name, and that a damaged or unsaved game
  costs nothing else.
- That a hint on the solution gives its next move, and that following one hint after another wins
  when they say that it will, at the lowest count nearby. Also that the hints put right a first slide
  that's a spot off, for three stars, wherever a nudge can.
- That a junk drawer has no needless goal, and that each day gets its own and not the spare.
- All that the page shows and does, including that it hands the rules the right moves, and saves every
  win, under the right level's name. Page tests read back the drawing, the plan, the chain, a dead
  end's card and marks, the menu and the scores, and try drags, fingers, taps, keys, interruptions,
  held keys, small screens, midnight, full storage, damaged saves and two tabs. A mouse's lost release
  is simulated, an arrow's color is read from its class, and that names stay clear of arrows is read
  from their mask. No test listens to the sound, and nobody has tried the page with a screen reader.

## The code

| In site/src | |
|-|-|
| rules/ | The game, nudges, Undo, dead ends, bests and the solver, with their claims, and no vars or views |
| rules/proofs/ | The lemmas, which a reader of the claims can skip |
| levels/ | The four chapters, and the dealer of the junk drawer |
| state/ | How a sitting is shown, the hand that moves, the pace of the talk, progress, kept games and sound |
| views/ | The drawing and the panels, each with its style sheet |

The page uses Stet's look, icons, dialog, shortcuts and undo. It leaves extra/sortable, which moves
one item to a new place and can't rotate a line, and extra/gestures, which is for panning and zooming
with any number of fingers, where a drag here belongs to one finger and one line. Games are kept
with plain Storage, since a slot follows other tabs, and records load only after the page opens.
