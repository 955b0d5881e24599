import ../rules/game { Game }
import ../rules/solver { shortest_win }
import ../rules/talk { talk }
import ./helpers { fingerprint }

test "every level is in one chapter" {
  expect chapters.sum(chapter => chapter.last - chapter.first + 1) == levels.size
  expect chapter_of(each(1..=levels.size)) is not none
}

test "each level's solution wins, by the real rules" {
  level = levels[each(0..levels.size)]
  game = Game.replay(level, level.solution)
  expect game.outcome() == :won and game.moves == level.solution
}

test "no level can be won in fewer moves than its solution" {
  set_time_limit(120s)
  level = levels[each(0..levels.size)]
  expect shortest_win(Game(level), level.solution.size - 1) is none
}

test "each level starts with nothing left to say between neighbors" {
  game = Game(levels[each(0..levels.size)])
  expect talk(game.drawer(), game.log, 1) == game.log
}

test "each level names only utensils that are in it, and keeps a secret from Pip" {
  level = levels[each(0..levels.size)]
  named = level.known + level.must_learn + level.must_never_hear
  expect named.all(fact => level.drawer.spots.has(fact.utensil) and level.rumors().has(fact.rumor))
  expect level.must_never_hear.any(fact => fact.utensil == :pip)
  expect not level.must_learn.any(fact => level.known.has(fact))
}

// Bests are saved by a level's number. So add new levels at the end, and if an old one has to
// change, give it a new id in drawer_ids.stet.
test "the first 24 levels stay the puzzles that their bests were saved for" {
  expect fingerprint(levels[..24]) == "11e2fbfd6710"
}
