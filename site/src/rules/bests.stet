import ./game { Game }

// Keeps the game's number of moves under `id`, if it's a win, and none before it was as short.
pub fn record(edit fewest_moves: Map<Text, Int>, id: Str, game: Game) {
  claim if game.outcome() != :won { identical(fewest_moves, old fewest_moves) }
  claim if game.outcome() == :won {
    fewest_moves.get(id)
      == if (old fewest_moves).get(id) is some(best) and best <= game.moves.size {
        best
      } else {
        game.moves.size
      }
  }

  claim every other: Text {
    other == id or fewest_moves.get(other) == (old fewest_moves).get(other)
  }

  // No best is ever lost or made worse.
  claim every level_id, best in old fewest_moves {
    fewest_moves.get(level_id) is some(now) and now <= best
  }

  if game.outcome() != :won { return }
  count = game.moves.size
  fewest_moves[id] = min(fewest_moves.get(id) else count, count)
}
