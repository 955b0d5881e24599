import random
import ./drawer { column, row }
import ./helpers { level_of, random_level }

test "the solver finds a way round Pip, and none that's too short" {
  level = level_of(["ada . .", ". . .", "bea pip ."], "ada party", "bea party", "pip party")
  expect shortest_win(Game(level), 0) is none
  way = shortest_win(Game(level), 3) else panic("no way")
  expect Game.replay(level, way).outcome() == :won
  expect way.size == 1
}

test "there's no way if the only teller is a knife" {
  level = level_of(["kit . .", ". . bea"], "kit party", "bea party", "")
  expect shortest_win(Game(level), 4) is none
}

test "there's no way back from a leak" {
  level = level_of(["ada . . .", ". pip . bea"], "ada party", "bea party", "pip party")
  expect shortest_win(Game.replay(level, [row(0, 1)]), 3) is none
}

test "there's no way to tell someone who isn't in the drawer" {
  level = level_of(["ada . .", ". . bea"], "ada party", "bea party, gus party", "")
  expect shortest_win(Game(level), 2) is none
}

// Tries every slide of every line, and of one beyond each edge, on the real game.
fn fewest_by_the_rules(game: Game, limit: Int) -> Int? {
  if game.outcome() == :won { return 0 }
  if limit == 0 { return none }
  var counts = List<Int>()
  for index in -1..=5 {
    for distance in 1..5 {
      for move in [row(index, distance), column(index, distance)] {
        if not game.allows(move) { continue }
        var next = copy game
        next.play(move)
        if fewest_by_the_rules(next, limit - 1) is some(count) { counts.push(count + 1) }
      }
    }
  }

  counts.min()
}

test "the solver needs just as many moves as a search by the real rules does" (seed: u32) {
  set_time_limit(120s)
  var rng = random.new(seed)
  dealt = random_level(edit rng)

  // A random plan can seldom be met, so this one asks for what two random moves achieve.
  var wandering = Game(Level { ..dealt, must_never_hear: [] })
  for move in rng.sample(dealt.drawer.all_moves(), 2) { wandering.play(move) }
  learned = wandering.log.map(whisper => Fact { utensil: whisper.listener, rumor: whisper.rumor })
  game = Game(Level { ..dealt, must_learn: learned })
  expect shortest_win(game, 2).map(way => Int(way.size)) == fewest_by_the_rules(game, 2)
}
