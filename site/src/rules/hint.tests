import random
import ../levels/chapters { levels }
import ./drawer { column, row }
import ./sitting { Sitting }

// Makes the hinted slides as the page does, nudges and all.
fn after_hints(game: Game, promised: Int) -> Game {
  var sitting = Sitting.resume(game.level, game.moves)
  for left in reverse 1..=promised {
    hint = hint_for(sitting.game, sitting.undos_left)
    some(:go_on(way)) = hint else panic("the hints ran out")
    expect way.slide_count == left
    _ = sitting.play(way.first)
  }

  sitting.game
}

test "the solution still counts if its line goes the other way round" {
  level = levels[23]
  expect level.solution[0] == row(0, 2)
  expect hint_for(Game.replay(level, [row(0, -3)]), 1)
    == :go_on(WayOn { first: column(2, -1), slide_count: 4 })
}

test "there's no hint once the game is over" {
  expect hint_for(Game.replay(levels[0], [each(row(0, 2), row(1, 1))]), 1) is none
}

test "after any wandering, following the hints wins when they say that it will" (seed: u32) {
  var rng = random.new(seed)
  level = levels[rng.below(levels.size)]
  var game = Game(level)
  for move in rng.sample(level.drawer.all_moves(), rng.below(4)) { game.play(move) }
  if game.outcome() != :playing { return }
  if hint_for(game, game.moves.size) is some(:go_back(:dead_end, :undo(count))) {
    game = Game.replay(level, game.moves[..game.moves.size - count])
  }

  if hint_for(game, game.moves.size) is some(:go_back(:no_quick_way, :undo(count))) {
    game = Game.replay(level, game.moves[..game.moves.size - count])
  }

  some(:go_on(way)) = hint_for(game, game.moves.size) else panic("going back didn't help")
  expect after_hints(game, way.slide_count).outcome() == :won
}

// The lowest count of a win that adds up to three moves. Any slide may come first, of any distance,
// and is made as the page makes it.
fn lowest_count_nearby(game: Game) -> Int? {
  var counts = List<Int>()
  for distance in -4..=4 {
    for index in 0..5 {
      for slide in [row(index, distance), column(index, distance)] {
        var sitting = Sitting.resume(game.level, game.moves)
        _ = sitting.play(slide)
        count = sitting.game.moves.size
        if sitting.game.moves == game.moves { continue }
        way = shortest_win(sitting.game, game.moves.size + 3 - count) else continue
        counts.push(count + way.size)
      }
    }
  }

  counts.min()
}

test "after any wandering, no nearby win has a lower count than the hints lead to" (seed: u32) {
  set_time_limit(120s)
  var rng = random.new(seed)
  level = levels[rng.below(levels.size)]
  game = Game.replay(level, rng.sample(level.drawer.all_moves(), rng.between(1, 3)))
  if game.outcome() != :playing { return }
  lowest = lowest_count_nearby(game) else return
  some(:go_on(way)) = hint_for(game, game.moves.size) else panic("it was sent back")
  won = after_hints(game, way.slide_count)
  expect won.outcome() == :won and won.moves.size == lowest
}

test "a first slide that's a spot off is put right by the hints, for three stars" {
  set_time_limit(120s)
  level = levels[each(0..levels.size)]
  first = level.solution[0]
  off = each(-1, 1)
  game = Game.replay(level, [Move { ..first, distance: first.distance + off }])
  if nudged(game, Move { ..first, distance: -off }) is none { return }
  some(:go_on(way)) = hint_for(game, 1) else panic("it was sent back")
  won = after_hints(game, way.slide_count)
  expect won.outcome() == :won and level.stars(won.moves.size) == 3
}

test "a first move that's as good as the solution's is followed up, in a five-move level" {
  level = levels[21]
  expect level.solution.size == 5 and level.solution[0] != row(0, -1)
  expect hint_for(Game.replay(level, [row(0, -1)]), 1) is some(:go_on(WayOn { slide_count: 4, .. }))
}

test "Undo has only to reach where the solution was left" {
  game = Game.replay(levels[4], [row(2, 2), row(1, 1), row(1, -1)])
  expect lowest_count_nearby(game) is none
  expect hint_for(game, 2) == :go_back(:no_quick_way, :undo(2))
  expect hint_for(game, 1) == :go_back(:no_quick_way, :start_over)
}

test "a way on needs no Undo" {
  expect hint_for(Game.replay(levels[0], [row(0, 1)]), 0)
    is some(:go_on(WayOn { slide_count: 1, .. }))
}

test "a way on that begins with a nudge is given, even if Undo could reach the solution" {
  game = Game.replay(levels[4], [row(2, 2), column(3, 1), column(3, -1)])
  expect hint_for(game, each(0, 2)) == :go_on(WayOn { first: column(3, -1), slide_count: 4 })
}

test "at a dead end, Undo has only to take back the spoiling move" {
  game = Game.replay(levels[4], [row(2, 2), column(3, 1), row(2, 1)])
  expect hint_for(game, each(1, 2, 3)) == :go_back(:dead_end, :undo(1))
  expect hint_for(game, 0) == :go_back(:dead_end, :start_over)
  cornered = Game.replay(levels[20], [row(0, 1), row(2, -1), column(1, 2)])
  expect hint_for(cornered, 3) == :go_back(:dead_end, :undo(1))
}
