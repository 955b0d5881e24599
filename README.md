# Gossip in the Drawer

A sliding puzzle about spoons that can't keep a secret. They're planning a surprise party for Pip,
and you manage the talk: get each rumor to the right ears, and keep Pip in the dark. There are 24
levels, and a new "junk drawer" every day.

Drag a row or a column, or tap a spot and then where it should go. With keys, the arrows move, Space
picks up and lets go, and Escape puts back. Z undoes, Y redoes, R restarts and H gives a hint. When a
secret leaks, the page names who carried it, and picking a face shows the drawer at that moment.

    stet run --watch    # serves the page on port 8080
    stet test           # needs Node 22.15 or later, and Chromium
    stet prove
    stet release        # writes the site to site/dist

It's written in Stet, whose pages are experimental. This one has been tried only in Chromium.

## The rules

The brief leaves some things open. What was decided here is in italics.

- A move slides one row or column, wrapping at the ends. *Any distance is one move, and nobody talks
  on the way. Going all the way round isn't a move.*
- After each move, *the whole drawer talks once. Utensils touch above, below and beside each other,
  but not at corners or across the two ends of a line.*
- Spoons that touch are nestled. A nestled group ends the move knowing exactly the union of what its
  members knew. *So that this holds to the letter, nestled spoons don't listen to forks.*
- Everyone else listens to their neighbors. A spoon tells all that its group knows, and a knife tells
  nothing. A fork tells only its newest rumor, *as it was when the move began. Of several rumors that
  it learns at once, the last on the plan is the newest. Hearing one again doesn't renew it.*
- Nobody forgets a rumor. *Undo takes back the whole move, with all that was said.*
- A level is won when everyone on the plan has been told, and lost when anyone hears what they must
  never hear. *A move that does both is a leak.*
- *The count to beat is two more than the fewest possible moves. A win earns one star, beating the
  count earns two, and the fewest moves earn three. Hints are free, and every level is open.*

Best results and the sound setting are kept in the browser. A game that's under way isn't. The junk
drawer changes at the player's own midnight.

## What's proved

These hold for every drawer and every move, in the calls that return. The claims are in
site/src/rules.

- **Sliding.** A move shifts its line by its distance, with wrapping, and leaves the rest alone.
  Nobody is lost, falls out or lands on anyone else. A slide that's shorter than its line is never
  refused until the game is over. (drawer.stet, game.stet)
- **Nobody forgets.** A move takes no rumor from anyone, and never rewrites the record. (game.stet)
- **Exactly the union.** After a move, a nestled spoon knows a rumor if and only if some member of
  its group, of whatever shape, knew it before. (game.stet, nestling.stet)
- **Forks and knives.** Anyone who isn't nestled learns exactly what the spoons beside them know, and
  the rumor that each fork beside them had learned last. Nothing comes from a knife. (talk.stet)
- **The chain is real.** Every leak has a chain, and there's none without a leak. It starts with
  someone who knew at the start, and ends with the one who mustn't hear. Each link is in the game's
  record, in order of time, between two utensils that touched on that move. (chain.stet)
- **No false win.** A game is won just when every goal is met and no secret is out. (game.stet)

## What's only tested

- What counts as touching, which is a definition that the claims share with the code, and which of
  several rumors becomes a fork's newest. That a round of talk always ends isn't proved either.
- That each level can be won in its number of moves, by the real rules, and in no fewer. The search
  for a shorter way uses a fast copy of the rules, which is compared with them on random games.
- Hints, stars and the junk drawer, of which 90 days are tried. Its search has no limit on tries.
- All that the page shows and does, including that it hands the rules the right moves.
  Page tests read back the drawing, the plan, the chain and the
  scores, and try drags, fingers, taps, keys and interruptions. No test listens to the sound, and
  nobody has tried the page with a screen reader.

## The code

| In site/src | |
|-|-|
| rules/ | The game, its claims and the solver, with no vars or views |
| levels/ | The four chapters, and the dealer of the junk drawer |
| state/ | A sitting at a level, the hand that moves, the pace of the talk, progress and sound |
| views/ | The drawing and the panels, each with its style sheet |

The page uses Stet's look, icons, dialog, shortcuts and undo. It leaves extra/sortable, which moves
one item to a new place and can't rotate a line, and extra/gestures, which is for panning and zooming
with any number of fingers, where a drag here belongs to one finger and one line.
