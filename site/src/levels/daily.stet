// A fresh level for each day, the same for everyone.
import random
import time
import ../rules/cutlery { Kind, Rumor, Utensil }
import ../rules/drawer { Drawer, Spot }
import ../rules/game { Game }
import ../rules/level { Fact, Level, facts }
import ../rules/solver { shortest_win }

const side = 4
const move_count = 4

// Plays a few moves in a random drawer, and asks for what they achieved. So there's always a way
// to win, and the level is kept only if the solver finds no shorter one.
pub fn level_for(day: time.Date) -> Level {
  var rng = random.new(day.year * 10_000 + day.month * 100 + day.day)
  loop {
    game = wander(edit rng) else continue
    learned = game.log
      .filter(whisper => whisper.teller is not none)
      .map(whisper => Fact { utensil: whisper.listener, rumor: whisper.rumor })
    level = Level { ..game.level, must_learn: learned, solution: game.moves }

    if not has_shortcut(level) { return pared_down(level) }
  }
}

fn has_shortcut(level: Level) -> Bool { shortest_win(Game(level), move_count - 1) is not none }

// Drops every goal that the puzzle is just as long without, so that the plan is short enough to
// read.
fn pared_down(full: Level) -> Level {
  var level = copy full
  for goal in full.must_learn {
    leaner = Level { ..level, must_learn: level.must_learn.filter(other => other != goal) }
    if not has_shortcut(leaner) { level = leaner }
  }

  level
}

// The three spoons who know something start apart from everyone. It's none if that leaves no room.
fn deal(edit rng: random.Rng) -> Level? {
  spoons = some_of(:spoon, 4, edit rng)
  others = some_of(:fork, 1, edit rng) + some_of(:knife, 2, edit rng)
  known = List.filled_by(3, i => Fact { utensil: spoons[i], rumor: Rumor.all[i] })
  var free = List.filled_by(side * side, i => Spot { row: i / side, column: i % side })
  rng.shuffle(edit free)
  var drawer = Drawer(side, side)
  for i, utensil in spoons + [Utensil.pip] + others {
    spot = try free.pop()

    // allow(slow-guard): there are only eight of them.
    drawer.put(utensil, spot)
    if i < known.size { free.retain(other => not spot.is_beside(other)) }
  }

  Level {
    title: "The Junk Drawer",
    tip: "It’s shaken up every midnight, and everyone gets the same jumble.",
    drawer,
    known,
    // Nobody has the fib, so this keeps the game going until the real goals are set.
    must_learn: facts("pip fib"),
    must_never_hear: facts("pip party cake gift"),
    solution: [],
  }
}

fn some_of(kind: Kind, count: Size, edit rng: random.Rng) -> List<Utensil> {
  rng.sample(Utensil.all.filter(utensil => utensil.kind == kind and utensil != :pip), count)
}

// It's none at a dead end.
fn wander(edit rng: random.Rng) -> Game? {
  var game = Game(try deal(edit rng))
  for _ in 0..move_count { game = try spread_something(game, edit rng) }
  game
}

// Makes a random move that tells someone something, and keeps Pip out of it.
fn spread_something(game: Game, edit rng: random.Rng) -> Game? {
  var moves = game.drawer().all_moves()
  rng.shuffle(edit moves)
  for move in moves {
    var next = copy game
    next.play(move)
    if next.outcome() == :playing and next.log.size > game.log.size { return next }
  }

  none
}
