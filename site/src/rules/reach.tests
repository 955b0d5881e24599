import ../levels/chapters { levels }
import ./drawer { Move, row }
import ./game { Game }
import ./helpers { level_of }
import ./level { facts }

fn after(number: Int, moves: [Move]) -> List<Obstacle> {
  game = Game.replay(levels[number - 1], moves)
  obstacles(game.level, game.log)
}

fn at_start(cast: Str, known: Str, learn: Str, never_hear: Str) -> List<Obstacle> {
  game = Game(level_of([cast], known, learn, never_hear))
  obstacles(game.level, game.log)
}

fn tangled(rumor: Rumor, listeners: [Utensil], slips: [Slip]) -> Obstacle {
  Obstacle { rumor, listeners, reason: :tangled(slips) }
}

fn buried(rumor: Rumor, listeners: [Utensil], covers: [Cover]) -> Obstacle {
  Obstacle { rumor, listeners, reason: :buried(covers) }
}

fn slips(spoons: [Utensil], rumors: [Rumor]) -> List<Slip> {
  spoons.map(spoon => Slip { spoon, rumors })
}

test "a rumor is tangled once all who know it would let something slip" {
  expect after(5, []).is_empty()
  expect after(5, [row(1, 1)]) == [tangled(:party, [:gus], slips([:ada, :bea, :cleo], [:cake]))]
}

test "a rumor is buried once its only fork has a newer one" {
  party = buried(:party, [:bea, :cleo, :dot], [Cover { fork: :fern, newest: :fib }])
  gift = buried(:gift, [:bea, :cleo, :dot], [Cover { fork: :flo, newest: :fib }])
  expect after(23, [row(2, 1)]) == [party]
  expect after(23, [row(2, 1), row(0, 2)]) == [party, gift]
}

test "a fork that has yet to hear a rumor, or has it as its newest, keeps it in reach" {
  expect after(20, [row(1, 1)]).is_empty()
  expect after(20, [row(1, 1), row(1, -2)])
    == [tangled(:cake, [:gus], slips([:ada, :bea], [:party]))]
}

test "a goal that's met is never out of reach" {
  expect at_start("fern kit", "fern party cake, kit party", "kit party", "").is_empty()
}

test "a knife keeps nothing in reach, and only the forks that have heard are named" {
  expect at_start("ada kit", "kit party", "ada party", "") == [buried(:party, [:ada], [])]
  covers = [Cover { fork: :fern, newest: :cake }, Cover { fork: :flo, newest: :fib }]
  expect at_start("ada fern fitz flo", "fern party cake, fitz gift, flo party fib", "ada party", "")
    == [buried(:party, [:ada], covers)]
}

test "goals are in the plan's order, and are grouped only where the whole reason is the same" {
  found = at_start(
    "ada bea gus kit knox kay",
    "ada party cake gift, bea party gift fib",
    "kay cake, knox party, gus party, kit party",
    "kay gift, knox gift, gus cake fib gift, kit gift",
  )
  expect found == [
    tangled(:party, [:knox, :kit], slips([:ada, :bea], [:gift])),
    tangled(:party, [:gus], slips([:ada], [:cake, :gift]) + slips([:bea], [:gift, :fib])),
    tangled(:cake, [:kay], slips([:ada], [:gift])),
  ]
}

test "one spoon who can be trusted with the listener is enough" {
  game = Game(
    level_of(
      ["ada bea gus kit"],
      "ada party cake, bea party gift",
      "gus party, kit party",
      "gus cake, kit cake gift",
    )
  )
  expect lost_goals(game.level, game.log) == facts("kit party")
}
