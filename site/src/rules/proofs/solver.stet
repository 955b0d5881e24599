// Why a search through sketches finds a win just when the real game has one.
part of solver

// Whether those who aren't in the drawer have no say in how the game ends.
spec fn is_all_inside(game: Game) -> Bool {
  every m in 0..=game.moves.size {
    is_up_to_drawer(game.level, game.drawers[m], as_of(game.log, m))
  }
}

// Whether, in any game that the sketch depicts, this move leads to `next` and to that outcome.
spec fn is_step(sketch: Sketch, move: Move, next: Sketch, outcome: Outcome) -> Bool {
  every game: Game, m: Int {
    if 0 <= m < game.moves.size
        and depicts_game(sketch, game, m)
        and is_all_inside(game)
        and are_alike(game.drawers[m], move, game.moves[m]) {
      depicts_game(next, game, m + 1) and outcome == outcome_of(game.level, as_of(game.log, m + 1))
    }
  }
}

// Whether a game that goes this way from the sketch stays on until the last move, which wins.
spec fn plays_out(sketch: Sketch, way: [Move]) -> Bool {
  every game: Game, m: Int {
    if m < game.moves.size
        and depicts_game(sketch, game, m)
        and is_all_inside(game)
        and goes_by(game, m, way) {
      game.outcome() == if game.moves.size == m + way.size { Outcome.won } else { :playing }
    }
  }
}

spec fn is_made_of(game: Game, moves: [Move]) -> Bool {
  every m in 0..game.moves.size {
    any move in moves { are_alike(game.drawers[m], move, game.moves[m]) }
  }
}

// Whether no game is won within `depth` moves of the sketch, if it goes on by one of the first
// `count` moves.
spec fn has_no_win(sketch: Sketch, moves: [Move], depth: Int, count: Int) -> Bool {
  every game: Game, m: Int {
    if 0 <= m < game.moves.size <= m + depth
        and depicts_game(sketch, game, m)
        and is_all_inside(game)
        and is_made_of(game, moves)
        and game.outcome() == :won {
      every i in 0..min(count, moves.size) {
        not are_alike(game.drawers[m], moves[i], game.moves[m])
      }
    }
  }
}

// A game is on until its last move.
proof fn outcome_at(game: Game, m: Int) {
  require 0 <= m <= game.moves.size
  claim outcome_of(game.level, as_of(game.log, m))
    == if m == game.moves.size { game.outcome() } else { :playing }

  prove as_of(game.log, game.moves.size) == game.log
}

proof fn one_more_ruled_out(
  sketch: Sketch,
  moves: [Move],
  depth: Int,
  tried: Int,
  next: Sketch,
  outcome: Outcome,
) {
  require 0 <= tried < moves.size and has_no_win(sketch, moves, depth, tried)
  require is_step(sketch, moves[tried], next, outcome) and outcome != :won
  require if outcome == :playing and depth > 1 { has_no_win(next, moves, depth - 1, moves.size) }
  claim has_no_win(sketch, moves, depth, tried + 1)

  prove every game: Game, m: Int {
    if 0 <= m < game.moves.size <= m + depth
        and depicts_game(sketch, game, m)
        and is_all_inside(game)
        and is_made_of(game, moves)
        and game.outcome() == :won {
      not are_alike(game.drawers[m], moves[tried], game.moves[m])
    }
  } by {
    outcome_at(game, m + 1)
  }
}

proof fn one_move_earlier(sketch: Sketch, move: Move, next: Sketch, rest: [Move]) {
  require is_step(sketch, move, next, :playing) and rest.size >= 1 and plays_out(next, rest)
  claim plays_out(sketch, [move] + rest)

  prove every game: Game, m: Int {
    if m < game.moves.size
        and depicts_game(sketch, game, m)
        and is_all_inside(game)
        and goes_by(game, m, [move] + rest) {
      game.outcome() == if game.moves.size == m + 1 + rest.size { Outcome.won } else { :playing }
    }
  } by {
    outcome_at(game, m + 1)
    prove goes_by(game, m + 1, rest)
  }
}

proof fn outsiders_hear_nothing(game: Game, m: Int, fact: Fact) {
  require 0 <= m and not game.level.drawer.spots.has(fact.utensil)
  claim knows(as_of(game.log, m), fact.utensil, fact.rumor) == game.level.known.has(fact)
  claim game.holds(fact) == game.level.known.has(fact)

  prove every whisper in game.log {
    if whisper.listener == fact.utensil { whisper.move_number == 0 }
  }
}

// What a game's outcome, and an outsider in its plan, say about every game that it leads to.
proof fn goes_on_from(game: Game) {
  claim every later: Game {
    if leads_to(game, later) {
      (later.moves.size == game.moves.size or game.outcome() == :playing)
        and (later.moves.size > game.moves.size or later.outcome() == game.outcome())
        and (later.outcome() != :won or not needs_an_outsider(game.level))
    }
  } by {
    agree_at(game, later, game.moves.size)
    outcome_at(game, game.moves.size)
    outcome_at(later, game.moves.size)
    prove every fact in game.level.must_learn {
      if not game.level.drawer.spots.has(fact.utensil) {
        later.holds(fact) == game.level.known.has(fact)
      }
    }
  }
}

proof fn search_covers(game: Game, sketch: Sketch, moves: [Move]) {
  require game.outcome() == :playing and not needs_an_outsider(game.level)
  require depicts(sketch, game.level, game.drawer(), game.log)
  require every move: Move {
    if game.drawer().can_slide(move) {
      any listed in moves { are_alike(game.drawer(), listed, move) }
    }
  }

  claim every later: Game {
    if leads_to(game, later) {
      depicts_game(sketch, later, game.moves.size)
        and is_all_inside(later)
        and is_made_of(later, moves)
    }
  } by {
    agree_at(game, later, game.moves.size)
    prove as_of(game.log, game.moves.size) == game.log
    prove every m in 0..=later.moves.size {
      is_up_to_drawer(later.level, later.drawers[m], as_of(later.log, m))
    } by {
      prove every fact: Fact {
        if not game.level.drawer.spots.has(fact.utensil) {
          knows(as_of(later.log, m), fact.utensil, fact.rumor) == game.level.known.has(fact)
            and game.holds(fact) == game.level.known.has(fact)
        }
      } by {
        outsiders_hear_nothing(later, m, fact)
        outsiders_hear_nothing(game, 0, fact)
      }
    }

    prove every m in 0..later.moves.size {
      any move in moves { are_alike(later.drawers[m], move, later.moves[m]) }
    } by {
      prove game.drawer().can_slide(later.moves[m])
      prove every move in moves {
        are_alike(later.drawers[m], move, later.moves[m])
          == are_alike(game.drawer(), move, later.moves[m])
      }

      prove any move in moves { are_alike(game.drawer(), move, later.moves[m]) }
    }
  }
}
