fn new_year_plus(days: Int) -> time.Date {
  time.Date.parse("2027-01-01")?.plus_days(days) else panic("that's a date")
}

test "each day of a season has a level that's won in four moves" {
  set_time_limit(120s)
  level = level_for(new_year_plus(each(0..90)))
  game = Game.replay(level, level.solution)
  expect game.outcome() == :won and game.moves.size == 4
  expect shortest_win(Game(level), 3) is none
  expect level.must_learn.all(fact => level.rumors().has(fact.rumor))
}

test "a day always has the same level, and the next day has another" {
  expect level_for(new_year_plus(7)) == level_for(new_year_plus(7))
  expect level_for(new_year_plus(7)) != level_for(new_year_plus(8))
}

test "no goal of a day's level could be left out" {
  level = level_for(new_year_plus(each(0..14)))
  for goal in level.must_learn {
    expect has_shortcut(Level {
      ..level,
      must_learn: level.must_learn.filter(other => other != goal),
    })
  }
}
