// When a game is at a dead end, and which move spoiled it.
import ./drawer { Drawer, Move, are_alike }
import ./game { Game, agree_at, leads_to, outcome_of }
import ./level { Fact }
import ./nudge { nudged }
import ./reach { Obstacle, is_out_of_reach, lost_goals, obstacles, stays_out_of_reach }
import ./solver { has_true_count }
import ./talk { talk }
import ./way_back { WayBack }
import ./whispers { as_of }

part proofs/dead_end

// It has no obstacles if the game is cornered.
pub data DeadEnd { spoiling_move: Int, obstacles: List<Obstacle> }

// Whether, after that many of the game's moves, every move that could come next would leak.
pub spec fn is_cornered(game: Game, m: Int) -> Bool {
  every move: Move {
    if game.drawers[m].can_slide(move)
        and game.drawers[m].after(move) returns at_rest
        and talk(at_rest, as_of(game.log, m), m + 1) returns log {
      outcome_of(game.level, log) == :leaked
    }
  }
}

pub spec fn has_lost_goal(game: Game, m: Int) -> Bool {
  any goal in game.level.must_learn { is_out_of_reach(game.level, as_of(game.log, m), goal) }
}

// Whether the game was at a dead end after that many moves.
pub spec fn was_dead_end(game: Game, m: Int) -> Bool {
  outcome_of(game.level, as_of(game.log, m)) == :playing
    and (has_lost_goal(game, m) or is_cornered(game, m))
}

fn is_dead_end(game: Game, move_number: Int) -> Bool {
  require 0 <= move_number <= game.moves.size
  claim result == was_dead_end(game, move_number)

  (level, drawer, log) = (game.level, game.drawers[move_number], as_of(game.log, move_number))
  if outcome_of(level, log) != :playing { return false }
  if not lost_goals(level, log).is_empty() { return true }
  prove every a: Move, b: Move {
    if are_alike(drawer, a, b) and drawer.after(a) returns one and drawer.after(b) returns other {
      identical(one, other)
    }
  } by {
    alike_moves_agree(drawer, a, b)
  }

  drawer.all_moves()
    .all(move => outcome_of(level, talk(drawer.after(move), log, move_number + 1)) == :leaked)
}

// A game that can still be won is never at a dead end, nor has it ever been.
pub proof fn no_win_after_dead_end(game: Game, m: Int) {
  require 0 <= m <= game.moves.size and was_dead_end(game, m)
  claim every later: Game {
    if leads_to(game, later) { later.outcome() != :won }
  } by {
    if leads_to(game, later) {
      same_dead_ends(game, later, m)
      dead_end_lasts(later, m, later.moves.size)
      prove as_of(later.log, later.moves.size) == later.log
    }
  }
}

// Nor is a nudge a way out, even of the spoiling move.
pub proof fn no_way_out_by_nudge(game: Game, slide: Move) {
  require was_dead_end(game, game.moves.size)
  claim if nudged(game, slide) returns some(joined) {
    was_dead_end(joined, joined.moves.size) or joined.outcome() == :leaked
  }

  count = game.moves.size
  if nudged(game, slide) returns some(joined) {
    prove as_of(game.log, count) == game.log
    prove as_of(joined.log, count) == joined.log
    at_rest = game.drawer().after(slide)
    prove talk(at_rest, game.log, count + 1) returns _
    as_new_move = talk(at_rest, game.log, count + 1)
    prove outcome_of(game.level, joined.log) == outcome_of(game.level, as_new_move)
    prove every goal: Fact {
      is_out_of_reach(game.level, joined.log, goal)
        == is_out_of_reach(game.level, as_new_move, goal)
    }

    prove every goal in game.level.must_learn {
      if is_out_of_reach(game.level, game.log, goal) {
        is_out_of_reach(game.level, joined.log, goal) or joined.outcome() == :leaked
      }
    } by {
      if is_out_of_reach(game.level, game.log, goal) {
        stays_out_of_reach(game.level, at_rest, game.log, as_new_move, count + 1, goal)
      }
    }
  }
}

// No level with a true count starts at a dead end, so there's none just before a first move.
pub proof fn no_dead_end_at_start(game: Game) {
  require has_true_count(game.level)
  claim not was_dead_end(game, 0)

  prove every won: Game {
    if identical(won.level, game.level) and won.outcome() == :won { not was_dead_end(game, 0) }
  } by {
    if identical(won.level, game.level) {
      prove was_dead_end(won, 0) == was_dead_end(game, 0)
      dead_end_lasts(won, 0, won.moves.size)
      prove as_of(won.log, won.moves.size) == won.log
    }
  }
}

// The dead end that the game was at after that move. Before the first move there's none, since no
// level that can be won starts at one.
pub fn dead_end_after(game: Game, move_number: Int) -> DeadEnd? {
  require 0 <= move_number <= game.moves.size
  claim terminates
  claim (result is not none) == (move_number >= 1 and was_dead_end(game, move_number))
  claim if result is some(found) {
    1 <= found.spoiling_move <= move_number
      and was_dead_end(game, found.spoiling_move)
      and every m in 1..found.spoiling_move { not was_dead_end(game, m) }
  }

  // The reasons are those of that moment, and there are none only if every move leaks.
  claim if result is some(found) and found.obstacles.is_empty() { is_cornered(game, move_number) }
  claim if result is some(found) {
    identical(found.obstacles, obstacles(game.level, as_of(game.log, move_number)))
  }

  if move_number == 0 or not is_dead_end(game, move_number) { return none }

  // A dead end lasts, so its start can be found by halving, however long the game is.
  var alive = 0, spoiled = move_number
  while spoiled - alive > 1 {
    invariant 0 <= alive < spoiled <= move_number and was_dead_end(game, spoiled)
    invariant alive == 0 or not was_dead_end(game, alive)
    decreases spoiled - alive

    middle = alive + (spoiled - alive) / 2
    if is_dead_end(game, middle) { spoiled = middle } else { alive = middle }
  }

  prove every m in 1..spoiled { not was_dead_end(game, m) } by { dead_end_lasts(game, m, alive) }
  DeadEnd { spoiling_move: spoiled, obstacles: obstacles(game.level, as_of(game.log, move_number)) }
}

pub fn dead_end_of(game: Game) -> DeadEnd? { dead_end_after(game, game.moves.size) }

// How to get to just before the spoiling move, from a game of that many moves.
pub fn DeadEnd.way_back(self, move_count: Int, undos_left: Int) -> WayBack {
  claim if result is :undo(count) {
    move_count - count == @spoiling_move - 1 and count <= undos_left
  }

  claim (result is :start_over) == (move_count - undos_left >= @spoiling_move)

  WayBack.over(move_count - @spoiling_move + 1, undos_left)
}
