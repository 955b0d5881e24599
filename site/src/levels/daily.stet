// A fresh level for each day, the same for everyone.
import random
import time
import ../rules/cutlery { Kind, Rumor, Utensil }
import ../rules/drawer { Drawer, Spot, column, row }
import ../rules/game { Game }
import ../rules/level { Fact, Level, facts }
import ../rules/solver { check_count, has_true_count }

const side = 4
pub const move_count = 4

// Of 1,500 days that were dealt, none needed more than 218.
const most_tries = 2000

// For a day on which every try fails. The others take their title, tip and secrets from it.
const spare = Level {
  title: "The Junk Drawer",
  tip: "It’s shaken up every midnight, and everyone gets the same jumble.",
  drawer: Drawer.from_plan([
    ".    bea  .    kit ",
    "gus  .    .    pip ",
    ".    .    ada  .   ",
    "edie fern .    knox",
  ]),
  known: facts("ada party, gus cake, bea gift"),
  must_learn: facts("kit party, bea cake, edie cake, knox party gift, fern gift"),
  must_never_hear: facts("pip party cake gift"),
  solution: [column(3, 2), row(3, 1), column(1, 1), column(2, -1)],
}

// Bests are saved by date, so a change here mustn't deal an old day afresh. The tests pin them.
pub fn level_for(day: time.Date, tries: Int = most_tries) -> Level {
  claim terminates
  claim result.solution.size == move_count and has_true_count(result)

  var rng = random.new(day.year * 10_000 + day.month * 100 + day.day)
  for _ in 0..tries {
    level = propose(edit rng) else continue
    if level.solution.size == move_count and check_count(level) { return pared_down(level) }
  }

  if not check_count(spare) { panic("the spare drawer's count is wrong") }
  spare
}

// Plays a few moves in a random drawer, and asks for what they achieved.
fn propose(edit rng: random.Rng) -> Level? {
  game = try wander(edit rng)
  learned = game.log
    .filter(whisper => whisper.teller is not none)
    .map(whisper => Fact { utensil: whisper.listener, rumor: whisper.rumor })
  Level { ..game.level, must_learn: learned, solution: game.moves }
}

// Drops every goal that the puzzle is just as long without, so that the plan is short enough to
// read.
fn pared_down(full: Level) -> Level {
  proved require has_true_count(full)
  claim has_true_count(result) and result.solution == full.solution

  var level = copy full
  for goal in full.must_learn {
    leaner = Level { ..level, must_learn: level.must_learn.filter(other => other != goal) }
    if check_count(leaner) { level = leaner }
  }

  level
}

// The three spoons who know something start apart from everyone. It's none if that leaves no room.
fn deal(edit rng: random.Rng) -> Level? {
  spoons = some_of(:spoon, 4, edit rng)
  others = some_of(:fork, 1, edit rng) + some_of(:knife, 2, edit rng)
  known = List.filled_by(3, i => Fact { utensil: spoons[i], rumor: Rumor.all[i] })
  var free = List.filled_by(side * side, i => Spot { row: i / side, column: i % side })
  rng.shuffle(edit free)
  var drawer = Drawer(side, side)
  for i, utensil in spoons + [Utensil.pip] + others {
    spot = try free.pop()

    // allow(slow-guard): there are only eight of them.
    drawer.put(utensil, spot)
    if i < known.size { free.retain(other => not spot.is_beside(other)) }
  }

  // Nobody has the fib, so this keeps the game going until the real goals are set.
  Level { ..spare, drawer, known, must_learn: facts("pip fib"), solution: [] }
}

fn some_of(kind: Kind, count: Size, edit rng: random.Rng) -> List<Utensil> {
  rng.sample(Utensil.all.filter(utensil => utensil.kind == kind and utensil != :pip), count)
}

// It's none if the talk runs dry.
fn wander(edit rng: random.Rng) -> Game? {
  var game = Game(try deal(edit rng))
  for _ in 0..move_count { game = try spread_something(game, edit rng) }
  game
}

// Makes a random move that tells someone something, and keeps Pip out of it.
fn spread_something(game: Game, edit rng: random.Rng) -> Game? {
  var moves = game.drawer().all_moves()
  rng.shuffle(edit moves)
  for move in moves {
    var next = copy game
    next.play(move)
    if next.outcome() == :playing and next.log.size > game.log.size { return next }
  }

  none
}
