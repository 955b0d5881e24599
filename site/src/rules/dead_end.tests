import random
import time
import ../levels/chapters { levels }
import ../levels/daily
import ./drawer { column, row }
import ./helpers { level_of, random_level }
import ./level { Fact, Level, facts }
import ./solver { shortest_win }
import ./whispers { newest }

fn spoiling_move(number: Int, moves: [Move]) -> Int? {
  game = Game.replay(levels[number - 1], moves)
  expect game.moves == moves
  dead_end_of(game)?.spoiling_move
}

test "the spoiling move stays the first, until a leak ends the game" {
  wandering: List<Move> = [row(1, 1), column(2, 1), column(2, 1)]
  expect spoiling_move(5, wandering[..each(1, 2, 3)]) == 1
  expect spoiling_move(5, wandering + [row(0, 1)]) is none
}

test "the spoiling move may come well after the solution was left" {
  expect spoiling_move(5, [row(1, 2), column(0, 1)]) is none
  expect spoiling_move(5, [row(1, 2), column(0, 1), column(3, 1)]) == 3
  expect spoiling_move(20, [row(1, 1)]) is none and spoiling_move(20, [row(1, 1), row(1, -2)]) == 2
}

test "a game in which every move leaks is cornered" {
  moves = [row(0, 1), row(2, -1), column(1, 2)]
  expect dead_end_of(Game.replay(levels[20], moves)) == DeadEnd { spoiling_move: 3, obstacles: [] }
  expect spoiling_move(21, moves[..2]) is none
}

test "a goal that's out of reach is given, even if every move leaks too" {
  // This is the same drawer, but only a knife knows the fib.
  level = Level { ..levels[20], known: facts("ada party, bea cake, cleo gift, kit fib") }
  game = Game.replay(level, [row(0, 1), row(2, -1), column(1, 2)])
  expect dead_end_of(game)?.obstacles.size == 1
}

fn expect_no_dead_end_on_solution(level: Level) {
  game = Game.replay(level, level.solution)
  for count in 0..=game.moves.size { expect not is_dead_end(game, count) }
}

test "no numbered drawer is at a dead end at its start, or along its solution" {
  expect_no_dead_end_on_solution(levels[each(0..levels.size)])
}

test "no junk drawer of a month is at a dead end along its solution, and nor is the spare" {
  set_time_limit(120s)
  first = time.Date.of(2027, 1, 1) else panic("that's a date")
  for day in first.through(first.with_day(31)) {
    expect_no_dead_end_on_solution(daily.level_for(day))
  }

  expect_no_dead_end_on_solution(daily.level_for(first, tries: 0))
}

// The rules for a dead end as the README words them, on whole games and with no shortcuts.
fn is_dead_by_the_book(game: Game) -> Bool {
  if game.outcome() != :playing { return false }
  if game.level.must_learn.any(goal => is_lost_by_the_book(game, goal)) { return true }
  for index in 0..5 {
    for distance in 1..5 {
      for move in [row(index, distance), column(index, distance)] {
        var next = copy game
        next.play(move)
        if game.allows(move) and next.outcome() != :leaked { return false }
      }
    }
  }

  true
}

fn is_lost_by_the_book(game: Game, goal: Fact) -> Bool {
  cast = game.drawer().spots.keys()
  forks = cast.filter(it => it.kind == :fork)
  tellers = cast.filter(it => it.kind == :spoon and game.holds(Fact { ..goal, utensil: it }))
  banned = game.level.must_never_hear.filter(ban => ban.utensil == goal.utensil)
  is_newest = forks.any(fork => newest(game.log, fork) == goal.rumor)
  is_buried = tellers.is_empty() and not is_newest
  is_tangled = not tellers.is_empty()
    and tellers.all(spoon => banned.any(ban => game.holds(Fact { ..ban, utensil: spoon })))
    and forks.all(fork => game.holds(Fact { ..goal, utensil: fork }))
    and not is_newest
  not game.holds(goal) and (is_buried or is_tangled)
}

test "after any safe moves, the spoiling move is the first that the book gives" (seed: u32) {
  set_time_limit(120s)
  var rng = random.new(seed)
  var game =
    Game(if rng.below(4) == 0 { random_level(edit rng) } else { levels[rng.below(levels.size)] })
  var first: Int? = none
  for move in rng.sample(game.drawer().all_moves(), 12) {
    var next = copy game
    next.play(move)
    if next.outcome() != :playing { continue }
    game = next
    if first is none and is_dead_by_the_book(game) { first = game.moves.size }
    expect dead_end_of(game)?.spoiling_move == first
  }

  if first is not none { expect shortest_win(game, 2) is none }
}
