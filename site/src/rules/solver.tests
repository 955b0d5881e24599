import ./drawer { row }
import ./helpers { level_of }

test "the solver finds a way round Pip, and none that's too short" {
  level = level_of(["ada . .", ". . .", "bea pip ."], "ada party", "bea party", "pip party")
  expect shortest_win(Game(level), 0) is none
  way = shortest_win(Game(level), 3) else panic("no way")
  expect Game.replay(level, way).outcome() == :won
  expect way.size == 1
}

test "there's no way if the only teller is a knife" {
  level = level_of(["kit . .", ". . bea"], "kit party", "bea party", "")
  expect shortest_win(Game(level), 4) is none
}

test "there's no way back from a leak" {
  level = level_of(["ada . . .", ". pip . bea"], "ada party", "bea party", "pip party")
  expect shortest_win(Game.replay(level, [row(0, 1)]), 3) is none
}
