import ./drawer { Move, are_alike }
import ./game { Game, Outcome, agree_at, leads_to, outcome_of }
import ./level { Fact, Level }
import ./sketch { Sketch, depicts, depicts_game, is_up_to_drawer }
import ./whispers { as_of, knows }

part proofs/solver

// Whether every way of playing on from here to a win, by the real rules, takes this many moves or
// more.
pub spec fn needs_at_least(game: Game, count: Int) -> Bool {
  every later: Game {
    if leads_to(game, later) and later.outcome() == :won {
      later.moves.size - game.moves.size >= count
    }
  }
}

// Whether the real rules allow each of these moves in turn, and the game is then won.
pub spec fn is_won_by(game: Game, way: [Move]) -> Bool {
  every later: Game {
    if leads_to(game, later) and goes_by(later, game.moves.size, way) {
      made = later.moves.size - game.moves.size
      if made == way.size { later.outcome() == :won } else { later.allows(way[made]) }
    }
  }
}

// Whether the game's moves from `first` on are the first moves of the way.
pub spec fn goes_by(game: Game, first: Int, way: [Move]) -> Bool {
  0 <= first <= game.moves.size <= first + way.size
    and every m in first..game.moves.size { game.moves[m] == way[m - first] }
}

// One of the shortest ways to win from here, unless they all take more than `limit` moves.
pub fn shortest_win(game: Game, limit: Int) -> List<Move>? {
  claim terminates
  claim if result is some(way) { way.size <= max(limit, 0) and is_won_by(game, way) }

  // The search misses nothing.
  claim needs_at_least(game, if result is some(way) { way.size } else { limit + 1 })

  proof goes_on_from(game)
  if game.outcome() != :playing {
    return if game.outcome() == :won { [] } else { none }
  }

  if needs_an_outsider(game.level) { return none }
  (sketch, moves) = (Sketch.of(game), game.drawer().all_moves())
  proof search_covers(game, sketch, moves)
  for depth in 1..=limit {
    invariant needs_at_least(game, depth)

    if win_within(sketch, moves, depth) is some(way) { return way }
    prove needs_at_least(game, depth + 1)
  }

  none
}

// Whether the level's solution wins, and it can't be done in fewer moves.
pub spec fn has_true_count(level: Level) -> Bool {
  (any game: Game {
    identical(game.level, level) and game.moves == level.solution and game.outcome() == :won
  })
    and every game: Game {
      if identical(game.level, level) and game.outcome() == :won {
        game.moves.size >= level.solution.size
      }
    }
}

pub fn check_count(level: Level) -> Bool {
  claim terminates
  claim if result { has_true_count(level) }

  if shortest_win(Game(level), level.solution.size - 1) is not none { return false }
  solved = Game.replay(level, level.solution)
  solved.outcome() == :won and solved.moves == level.solution
}

// In a level whose count is true, a win gets the third star just when no win is shorter.
pub proof fn third_star_is_for_the_fewest(won: Game) {
  require has_true_count(won.level) and won.outcome() == :won
  claim (won.level.stars(won.moves.size) == 3) == every other: Game {
    if identical(other.level, won.level) and other.outcome() == :won {
      other.moves.size >= won.moves.size
    }
  }
}

// Whether the plan has news for someone who isn't in the drawer, which a sketch would overlook.
fn needs_an_outsider(level: Level) -> Bool {
  level.must_learn.any(
    fact => not level.drawer.spots.has(fact.utensil) and not level.known.has(fact)
  )
}

fn win_within(sketch: Sketch, moves: [Move], depth: Int) -> List<Move>? {
  require depth >= 1
  claim terminates
  claim if result is some(way) {
    1 <= way.size <= depth and plays_out(sketch, way) and every move in way { moves.has(move) }
  }

  claim if result is none { has_no_win(sketch, moves, depth, moves.size) }
  decreases depth

  for tried, move in moves {
    invariant has_no_win(sketch, moves, depth, tried)

    next = sketch.after(move)
    outcome = next.outcome()
    prove is_step(sketch, move, next, outcome)
    match outcome {
      :won => return [move]
      :playing if depth > 1 => {
        if win_within(next, moves, depth - 1) is some(rest) {
          proof one_move_earlier(sketch, move, next, rest)
          return [move] + rest
        }

        proof one_more_ruled_out(sketch, moves, depth, tried, next, outcome)
      }
      else => {
        proof one_more_ruled_out(sketch, moves, depth, tried, next, outcome)
      }
    }
  }

  none
}
