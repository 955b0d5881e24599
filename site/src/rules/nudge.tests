import random
import ../levels/chapters { levels }
import ./dead_end { dead_end_of }
import ./drawer { column, row }
import ./helpers { random_level }
import ./level { Fact }

fn played(number: Int, moves: [Move]) -> Game {
  game = Game.replay(levels[number - 1], moves)
  expect game.moves == moves
  game
}

test "a slide of the latest move's line adds to its distance, in either direction" {
  game = played(4, [column(3, 2), row(0, 3)])
  (slide, sum) = each((-1, 2), (-2, 1), (2, 5), (3, 6))
  expect nudged(game, row(0, slide)) == played(4, [column(3, 2), row(0, sum)])
}

test "no other line is joined, and nor is an earlier move's" {
  expect nudged(played(1, []), row(0, 1)) is none
  expect nudged(played(1, [row(0, 1)]), each(row(2, 1), column(0, 1))) is none
  expect nudged(played(1, [row(0, 1), row(2, 1)]), row(0, 1)) is none
}

test "a slide back to where the latest move found the line isn't a nudge, by either way round" {
  expect nudged(played(1, [row(0, 1)]), row(0, each(-1, 2, 5))) is none
}

test "a full turn isn't a nudge, and a game that's over takes none" {
  expect nudged(played(1, [row(0, 1)]), row(0, each(0, 3, -3))) is none
  expect nudged(played(1, [row(0, 2)]), row(0, -1)) is none
  expect nudged(played(1, [row(1, 1)]), row(1, 1)) is none
}

test "a move of any distance can be nudged" {
  game = played(1, [row(0, each(Int.max_value(), Int.min_value()))])
  expect nudged(game, row(0, each(1, -2, Int.max_value(), Int.min_value())))?.outcome() == :won
}

test "a slide isn't joined if someone would forget" {
  game = played(5, [row(2, -1)])
  cleo_knows = Fact { utensil: :cleo, rumor: :party }
  expect game.holds(cleo_knows) and not played(5, [row(2, -2)]).holds(cleo_knows)
  expect nudged(game, row(2, -1)) is none
}

test "a slide isn't joined if the record would name another teller" {
  (game, joined) = (played(5, [column(3, 1)]), played(5, [column(3, 2)]))
  expect come_to_the_same(game.log, joined.log)
  expect game.log.first_where(it => it.tells(:cleo, :cake))?.teller == Utensil.bea
  expect joined.log.first_where(it => it.tells(:cleo, :cake))?.teller == Utensil.ada
  expect nudged(game, column(3, 1)) is none
}

test "a slide isn't joined if a fork would pass on an old rumor, or hold back its newest" {
  (number, first, slide) = each((23, column(3, 1), column(3, 1)), (18, row(3, 2), row(3, 1)))
  game = played(number, [first])
  joined = played(number, [Move { ..first, distance: first.distance + slide.distance }])
  expect game.log.all(whisper => joined.log.has(whisper))
  expect nudged(game, slide) is none
}

test "a slide isn't joined if that would lead out of a dead end" {
  game = played(23, [row(1, 1), column(0, 1)])
  expect dead_end_of(game) is not none
  expect dead_end_of(played(23, [row(1, 1), column(0, 2)])) is none
  expect nudged(game, column(0, 1)) is none
}

test "a move with talk is nudged if all of that is said again" {
  game = played(4, [column(1, 1)])
  expect game.holds(Fact { utensil: :dot, rumor: :party })
  expect nudged(game, column(1, 1)) == played(4, [column(1, 2)])
}

test "however slides are joined, the game goes just as it would with each a move of its own" (
  seed: u32,
) {
  var rng = random.new(seed)
  level = if seed % 2 == 0 { random_level(edit rng) } else { levels[rng.below(levels.size)] }
  var game = Game(level), apart = Game(level)
  for move in rng.sample(level.drawer.all_moves(), 4) {
    for _ in 0..3 {
      slide = Move { ..move, distance: rng.between(-5, 5) }
      apart.play(slide)
      if nudged(game, slide) is some(joined) {
        expect game.log.all(whisper => joined.log.has(whisper))
        expect joined == Game.replay(level, joined.moves)
        game = joined
      } else {
        game.play(slide)
      }

      expect game.drawer() == apart.drawer() and game.outcome() == apart.outcome()
      expect come_to_the_same(game.log, apart.log)
    }
  }
}
