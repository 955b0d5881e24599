import ./drawer { column, row }
import ./helpers { level_of }

fn sample() -> Level {
  level_of(["ada . . . . .", ". . pip . bea ."], "ada party", "bea party", "pip party")
}

test "a spoon tells only those beside whom it comes to rest" {
  game = Game.replay(sample(), [row(0, 4)])
  expect game.outcome() == :won
  expect not game.holds(Fact { utensil: :pip, rumor: :party })
}

test "a move that wins and leaks at once is a leak" {
  expect Game.replay(sample(), [row(0, 3)]).outcome() == :playing
  expect Game.replay(sample(), [row(0, 3), column(3, 1)]).outcome() == :leaked
}

test "nothing moves once the game is over" {
  first = each(2, 4)
  expect Game.replay(sample(), [row(0, first), row(0, 1)]).moves == [row(0, first)]
}

test "sliding a line all the way round isn't a move" {
  expect Game.replay(sample(), [row(0, 6), column(0, -2), row(1, 0)]).moves.is_empty()
}

test "a line that isn't in the drawer can't be slid to let the talk go on for free" {
  level = level_of(["ada fern bea", "kit knox kay"], "ada party", "bea party", "")
  move = each(row(2, 1), row(-1, 1), column(3, 1), column(-1, 1))
  expect Game.replay(level, [move, move]).moves.is_empty()
}

test "stars go by the number of moves" {
  level = Level { ..sample(), solution: [row(0, 1), row(0, 3)] }
  expect level.count_to_beat() == 4
  expect [2, 3, 4, 50].map(count => level.stars(count)) == [3, 2, 1, 1]
}
