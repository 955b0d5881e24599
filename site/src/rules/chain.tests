import ./drawer { column, row }
import ./helpers { level_of }

fn named(chain: [Whisper]) -> Text {
  chain.map(link => "{link.listener.name}@{link.move_number}").join(" ")
}

test "a chain follows the rumor over several moves, and leaves out bystanders" {
  plan = [". . . . ada", "dot bea . . .", ". . . fern .", ". . . . pip"]
  level = level_of(plan, "ada party", "gus party", "pip party")
  game = Game.replay(level, [row(0, 2), row(2, -2), row(2, 3)])
  expect game.holds(Fact { utensil: :dot, rumor: :party })
  expect leaks(game).map(chain => named(chain)) == ["ada@0 bea@1 fern@2 pip@3"]
}

test "a chain names the spoons in the middle of a group" {
  level = level_of(["ada . cleo pip", ". bea . ."], "ada party", "gus party", "pip party")
  game = Game.replay(level, [column(1, 1)])
  expect leaks(game).map(chain => named(chain)) == ["ada@0 bea@1 cleo@1 pip@1"]
}

test "of two who knew, a chain names the one who told" {
  level = level_of(["ada . . bea", ". . pip ."], "ada party, bea party", "gus party", "pip party")
  expect leaks(Game.replay(level, [row(1, 1)])).map(chain => named(chain)) == ["bea@0 pip@1"]
}

test "each secret that leaks has its own chain" {
  level =
    level_of(["ada . bea", ". pip ."], "ada party, bea cake", "gus party", "pip party cake gift")
  expect leaks(Game(level)).is_empty()
  expect leaks(Game.replay(level, [column(1, 1)])).map(chain => named(chain))
    == ["ada@0 pip@1", "bea@0 pip@1"]
}

test "a fork isn't blamed for a rumor that's no longer its newest" {
  level =
    level_of(["fern . fitz", ". pip ."], "fern party cake, fitz party", "dot party", "pip party")
  expect leaks(Game.replay(level, [column(1, 1)])).map(chain => named(chain)) == ["fitz@0 pip@1"]
}

test "a fork isn't blamed for what a nestled spoon heard" {
  level = level_of(["fern . gus", ". pip ."], "fern party, gus party", "dot party", "pip party")
  expect leaks(Game.replay(level, [column(1, 1)])).map(chain => named(chain)) == ["gus@0 pip@1"]
}
