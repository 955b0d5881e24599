// The best result at each level, which is kept in the browser.
import json { Json }
import storage
import time
import ../levels/chapters { levels }
import ../rules/bests
import ../rules/game { Game }

data Progress { fewest_moves: Map<Text, Int> = Map() }
Progress is Json

live saved = storage.slot("progress", Progress {})

pub fn level_id(number: Int) -> Text { "level-{number}" }

pub fn day_id(day: time.Date) -> Text { "day-{day}" }

pub fn best(id: Str) -> Int? { @saved.value.fewest_moves.get(id) }

pub fn record_win(id: Str, game: Game) {
  @saved.change(it => bests.record(edit it.fewest_moves, id, game))
}

// For each level in order, which is 0 if it hasn't been won.
pub live stars = List.filled_by(
  levels.size,
  i => best(level_id(i + 1)).map(count => levels[i].stars(count)) else 0,
)

pub live first_unsolved = (@stars.find(0) else 0) + 1
