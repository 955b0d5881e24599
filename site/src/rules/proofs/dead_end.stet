// Why a dead end lasts until the game leaks.
part of dead_end

proof fn alike_moves_agree(drawer: Drawer, a: Move, b: Move) {
  claim if are_alike(drawer, a, b)
      and drawer.after(a) returns one
      and drawer.after(b) returns other {
    identical(one, other)
  }

  maps_go_by_entries()
  if are_alike(drawer, a, b) and drawer.after(a) returns one and drawer.after(b) returns other {
    prove every _, spot in drawer.spots {
      place = if a.line.axis == :row { spot.column } else { spot.row }
      length = drawer.length(a.line.axis)
      (place + a.distance).floor_mod(length) == (place + b.distance).floor_mod(length)
    }

    prove one.spots.keys() == other.spots.keys()
    prove every i in 0..one.spots.size { one.spots.entry_list()[i] == other.spots.entry_list()[i] }
    prove one.spots.entry_list() == other.spots.entry_list()
  }
}

proof fn lasts_one_move(game: Game, m: Int) {
  require 0 <= m < game.moves.size and was_dead_end(game, m)
  claim was_dead_end(game, m + 1) or outcome_of(game.level, as_of(game.log, m + 1)) == :leaked

  (before, after) = (as_of(game.log, m), as_of(game.log, m + 1))
  if has_lost_goal(game, m) {
    prove every goal in game.level.must_learn {
      if is_out_of_reach(game.level, before, goal) {
        is_out_of_reach(game.level, after, goal) or outcome_of(game.level, after) == :leaked
      }
    } by {
      if is_out_of_reach(game.level, before, goal) {
        stays_out_of_reach(game.level, game.drawers[m + 1], before, after, m + 1, goal)
      }
    }
  }
}

proof fn dead_end_lasts(game: Game, from: Int, to: Int) {
  require 0 <= from <= to <= game.moves.size
  claim if was_dead_end(game, from) {
    was_dead_end(game, to)
      or (to == game.moves.size and outcome_of(game.level, as_of(game.log, to)) == :leaked)
  }

  decreases to

  if from < to and was_dead_end(game, from) {
    dead_end_lasts(game, from, to - 1)
    lasts_one_move(game, to - 1)
  }
}

proof fn same_dead_ends(game: Game, later: Game, m: Int) {
  require leads_to(game, later) and 0 <= m <= game.moves.size
  claim was_dead_end(game, m) == was_dead_end(later, m)

  agree_at(game, later, m)
}
