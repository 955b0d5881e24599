import ./game { Game }

// What was saved for a drawer. `count` is none if that isn't a whole number.
pub data Entry { id: Text, count: Int?, fewest_possible: Int }

// The bests among the entries, leaving out any that no game could have earned.
pub fn sound_ones(entries: [Entry]) -> Map<Text, Int> {
  claim every id, best in result {
    any entry in entries {
      entry.id == id and entry.count == best and best >= entry.fewest_possible
    }
  }

  // No sound best is lost or made worse, whatever the other entries hold.
  claim every entry in entries {
    if entry.count is some(count) and count >= entry.fewest_possible {
      result.get(entry.id) is some(best) and best <= count
    }
  }

  var fewest_moves = Map<Text, Int>()
  for entry in entries {
    count = entry.count else continue
    if count >= entry.fewest_possible { keep_lower(edit fewest_moves, entry.id, count) }
  }

  fewest_moves
}

// Keeps the game's number of moves under `id`, if it's a win, and none before it was as short.
pub fn record(edit fewest_moves: Map<Text, Int>, id: Str, game: Game) {
  claim if game.outcome() != :won { identical(fewest_moves, old fewest_moves) }
  claim if game.outcome() == :won {
    fewest_moves.get(id)
      == if (old fewest_moves).get(id) is some(best) and best <= game.moves.size {
        best
      } else {
        game.moves.size
      }
  }

  claim every other: Text {
    other == id or fewest_moves.get(other) == (old fewest_moves).get(other)
  }

  // No best is ever lost or made worse.
  claim every level_id, best in old fewest_moves {
    fewest_moves.get(level_id) is some(now) and now <= best
  }

  if game.outcome() == :won { keep_lower(edit fewest_moves, id, game.moves.size) }
}

fn keep_lower(edit fewest_moves: Map<Text, Int>, id: Str, count: Int) {
  fewest_moves[id] = min(fewest_moves.get(id) else count, count)
}
