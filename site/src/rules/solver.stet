import ./drawer { Move }
import ./game { Game }
import ./sketch { Sketch }

// One of the shortest ways to win from here, unless they all take more than `limit` moves.
pub fn shortest_win(game: Game, limit: Int) -> List<Move>? {
  if game.outcome() != :playing {
    return if game.outcome() == :won { [] } else { none }
  }

  (sketch, moves) = (Sketch.of(game), game.drawer().all_moves())
  for depth in 1..=limit {
    if win_within(sketch, moves, depth) is some(way) { return way }
  }

  none
}

fn win_within(sketch: Sketch, moves: [Move], depth: Int) -> List<Move>? {
  for move in moves {
    next = sketch.after(move)
    match next.outcome() {
      :won => return [move]
      :playing if depth > 1 => {
        if win_within(next, moves, depth - 1) is some(rest) { return [move] + rest }
      }
      else => continue
    }
  }

  none
}
