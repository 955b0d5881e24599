// A nudge is a slide that's joined to the latest move, since it's of the same line. It changes the
// count and nothing else, so a slide that would change the talk if it were joined isn't one.
import ./cutlery { Rumor, Utensil }
import ./drawer { Drawer, Move }
import ./game { Game, same_moves_same_game }
import ./talk { talk }
import ./whispers { Whisper, has_right_newest, knows, newest }

part proofs/nudge

// Whether the slide is of the latest move's line, and doesn't bring it back to where that found it.
pub spec fn goes_on_with_latest(game: Game, slide: Move) -> Bool {
  game.allows(slide)
    and game.moves.last() is some(latest)
    and latest.line == slide.line
    and (latest.distance + slide.distance).floor_mod(game.drawer().length(slide.line.axis)) != 0
}

// The one move that would do the work of the latest move and the slide, whatever the talk.
pub fn joined_move(game: Game, slide: Move) -> Move? {
  spec length = game.drawer().length(slide.line.axis)
  claim (result is not none) == goes_on_with_latest(game, slide)
  claim if result is some(whole) {
    whole.line == slide.line
      and whole.distance.floor_mod(length)
        == (game.moves[game.moves.size - 1].distance + slide.distance).floor_mod(length)
  }

  latest = try game.moves.last()
  if latest.line != slide.line or not game.allows(slide) { return none }

  // Whole turns are left out, since a kept move's distance may be too large to add to.
  turn = game.drawer().length(slide.line.axis)
  proof whole_turns_add_nothing(latest.distance, slide.distance, turn)
  whole = Move { line: slide.line, distance: latest.distance % turn + slide.distance % turn }
  if game.drawer().is_full_turn(whole) { none } else { whole }
}

// Whether everyone knows the same in both logs, and each fork has the same newest rumor.
pub fn come_to_the_same(a: [Whisper], b: [Whisper]) -> Bool {
  claim result
    == ((every utensil: Utensil, rumor: Rumor {
      knows(a, utensil, rumor) == knows(b, utensil, rumor)
    })
      and every fork: Utensil {
        if fork.kind == :fork { newest(a, fork) == newest(b, fork) }
      })

  Utensil.all.all(utensil => {
    Rumor.all.all(rumor => knows(a, utensil, rumor) == knows(b, utensil, rumor))
      and (utensil.kind != :fork or newest(a, utensil) == newest(b, utensil))
  })
}

// The game after the slide, if that's a nudge.
pub fn nudged(game: Game, slide: Move) -> Game? {
  // Only the latest move is joined to, and only by a slide of its own line.
  claim if result is some(joined) {
    goes_on_with_latest(game, slide)
      and identical(joined.level, game.level)
      and joined.moves.size == game.moves.size
      and joined.moves[..game.moves.size - 1] == game.moves[..game.moves.size - 1]
      and joined.moves[game.moves.size - 1].line == slide.line
  }

  // The cutlery lies, and everyone knows, just as they would after a new move.
  claim if result is some(joined) {
    game.drawer().after(slide) returns _
      and identical(joined.drawer(), game.drawer().after(slide))
      and talk(game.drawer().after(slide), game.log, game.moves.size + 1) returns _
      and come_to_the_same(
        joined.log,
        talk(game.drawer().after(slide), game.log, game.moves.size + 1),
      )
  }

  // Nobody forgets, and all that was said stays in the record, with its teller and its move.
  claim if result is some(joined) {
    every whisper in game.log { joined.log.has(whisper) }
  }

  // Nothing but the talk keeps such a slide from being joined.
  claim every joined: Game {
    if joined_move(game, slide) is some(whole)
        and identical(joined.level, game.level)
        and joined.moves == game.moves[..game.moves.size - 1] + [whole]
        and (every whisper in game.log { joined.log.has(whisper) })
        and talk(game.drawer().after(slide), game.log, game.moves.size + 1) returns as_new_move
        and come_to_the_same(joined.log, as_new_move) {
      result is not none
    }
  }

  // After a move on which nobody heard anything, there's no talk to keep a slide from being joined.
  claim if goes_on_with_latest(game, slide)
      and every whisper in game.log { whisper.move_number < game.moves.size } {
    result is not none
  }

  whole = try joined_move(game, slide)
  count = game.moves.size
  at_rest = game.drawer().after(slide)
  as_new_move = talk(at_rest, game.log, count + 1)
  var joined = game.before_latest_move()
  prove joined.allows(whole)
  spec was_silent = every whisper in game.log { whisper.move_number < count }
  prove if was_silent { joined.log == game.log }
  joined.play(whole)
  proof ends_where_the_slide_does(game, slide, joined, at_rest)
  proof numbering_changes_no_talk(at_rest, game.log, count, count + 1)
  prove every other: Game {
    if identical(other.level, game.level) and other.moves == joined.moves {
      identical(other, joined)
    }
  } by {
    same_moves_same_game(other, joined)
  }

  keeps_the_record = game.log.all(whisper => joined.log.has(whisper))
  if keeps_the_record and come_to_the_same(joined.log, as_new_move) { joined } else { none }
}
