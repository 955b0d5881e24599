import ../rules/solver { shortest_win }
import ./helpers { fingerprint, puzzle_of }

fn new_year_plus(days: Int) -> time.Date {
  time.Date.parse("2027-01-01")?.plus_days(days) else panic("that's a date")
}

test "each day of a season has a level that's won in four moves" {
  set_time_limit(120s)
  level = level_for(new_year_plus(each(0..90)))
  game = Game.replay(level, level.solution)
  expect game.outcome() == :won and game.moves.size == 4
  expect shortest_win(Game(level), 3) is none
  expect level.must_learn.all(fact => level.rumors().has(fact.rumor))
}

test "a day always has the same level, and the next day has another" {
  expect level_for(new_year_plus(7)) == level_for(new_year_plus(7))
  expect level_for(new_year_plus(7)) != level_for(new_year_plus(8))
}

test "a day on which every try fails gets the spare drawer" {
  level = level_for(new_year_plus(7), tries: 1)
  expect level == spare and Game.replay(level, level.solution).outcome() == :won
  expect not has_shortcut(level)
}

fn has_shortcut(level: Level) -> Bool { shortest_win(Game(level), 3) is not none }

test "no goal of a day's level could be left out" {
  level = level_for(new_year_plus(each(0..14)))
  for goal in level.must_learn {
    expect has_shortcut(Level {
      ..level,
      must_learn: level.must_learn.filter(other => other != goal),
    })
  }
}

// Bests are saved by date. If one of the next three tests fails, a change has dealt old days
// afresh: keep their deal, and begin the new one on a day that's still to come.
test "the drawer of 8 January 2027 stays as it was dealt" {
  expect puzzle_of(level_for(new_year_plus(7))) == [
    "kit . . cleo / . ada . . / edie . pip . / flo kay . bea",
    "ada party, bea cake, cleo gift",
    "kay cake, flo gift, kay gift, cleo party, kay party",
    "pip party, pip cake, pip gift",
    "4 moves",
  ]
}

const months_of_2027: List<Text> = [
  "53ee281e87c9", "6a784d6e6c4f", "5c5aead33366", "af72ff6c791d", "2eff5f8ad688", "ba77484e7d50",
  "92912a87635c", "cfe35f9f505b", "4a184762b9c9", "79688e636036", "6d460ed7852d", "0f3e27f1ec4e",
]

test "every drawer of 2027 stays as it was dealt" {
  set_time_limit(120s)
  month = each(1..=12)
  first = time.Date.of(2027, month, 1) else panic("that's a date")
  days = first.through(first.with_day(31))
  expect fingerprint(days.map(day => level_for(day))) == months_of_2027[month - 1]
}

test "the drawers of far and odd days stay as they were dealt" {
  days = ["0001-01-01", "1969-12-31", "2026-12-31", "2028-02-29", "2100-03-01", "9999-12-31"]
  expect fingerprint(days.map(day => level_for(time.Date.parse(day) else panic("a date"))))
    == "505e624837e9"
}
