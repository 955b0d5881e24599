// One attempt at a level, with the record of everything that has happened in it.
import ./cutlery { Rumor, Utensil }
import ./drawer { Drawer, Move }
import ./level { Fact, Level }
import ./nestling { group_knows }
import ./talk { has_to_tell, is_by_the_rules, talk }
import ./whispers { Whisper, as_of, has_right_newest, is_genuine, is_news, knows, newest }

part proofs/game

pub type Outcome = playing | won | leaked

pub type Game {
  pub readonly level: Level,
  pub readonly moves: List<Move>,
  // The drawer at the start, and after each move.
  pub readonly drawers: List<Drawer>,
  pub readonly log: List<Whisper>,
}
  claim @drawers.size == @moves.size + 1
  claim every drawer in @drawers {
    drawer.rows == @level.drawer.rows
      and drawer.columns == @level.drawer.columns
      and every utensil: Utensil {
        drawer.spots.has(utensil) == @level.drawer.spots.has(utensil)
      }
  }

  // The log is in order of time, and holds nothing that didn't happen.
  claim every i in 0..@log.size { 0 <= @log[i].move_number < @drawers.size }
  claim every later in 0..@log.size {
    every earlier in 0..later { @log[earlier].move_number <= @log[later].move_number }
  }
  claim every i in 0..@log.size {
    if @log[i].teller is none {
      @level.known.has(Fact { utensil: @log[i].listener, rumor: @log[i].rumor })
    } else {
      is_genuine(@drawers[@log[i].move_number], @log, i) and is_news(@log, i)
    }
  }

  claim every whisper in @log { (whisper.teller is none) == (whisper.move_number == 0) }
  claim every whisper in @log {
    if whisper.move_number > 0 {
      is_by_the_rules(@drawers[whisper.move_number], as_of(@log, whisper.move_number - 1), whisper)
    }
  }

  // A game is just what its moves make of its level, so nothing else can leave a mark on it.
  claim identical(@drawers[0], @level.drawer) and as_of(@log, 0) == opening(@level)
  claim every m in 0..@moves.size {
    is_turn(
      @level,
      @drawers[m],
      as_of(@log, m),
      @moves[m],
      m + 1,
      @drawers[m + 1],
      as_of(@log, m + 1),
    )
  }

// Whether the game was still on, and the move's slide and talk led from one drawer and log to the
// next.
pub spec fn is_turn(
  level: Level,
  drawer: Drawer,
  log: [Whisper],
  move: Move,
  move_number: Int,
  next_drawer: Drawer,
  next_log: [Whisper],
) -> Bool {
  outcome_of(level, log) == :playing
    and drawer.can_slide(move)
    and drawer.after(move) returns _
    and identical(drawer.after(move), next_drawer)
    and talk(next_drawer, log, move_number) returns _
    and talk(next_drawer, log, move_number) == next_log
}

fn opening(level: Level) -> List<Whisper> {
  level.known.map(fact => Whisper {
    rumor: fact.rumor,
    teller: none,
    listener: fact.utensil,
    move_number: 0,
  })
}

pub fn Game.new(level: Level) -> Game {
  claim identical(result.level, level)
  claim result.moves.is_empty() and identical(result.drawer(), level.drawer)
  claim every fact: Fact { result.holds(fact) == level.known.has(fact) }

  // A fork starts with the last rumor that's listed for it as its newest.
  claim every fork: Utensil {
    newest(result.log, fork) == level.known.last_where(fact => fact.utensil == fork)?.rumor
  }

  Game { level: copy level, moves: [], drawers: [copy level.drawer], log: opening(level) }
}

// Whether `later` is the same game, with perhaps some more moves.
pub spec fn leads_to(game: Game, later: Game) -> Bool {
  identical(game.level, later.level) and begins_with(later.moves, game.moves)
}

pub spec fn begins_with(moves: [Move], first: [Move]) -> Bool {
  first.size <= moves.size and every i in 0..first.size { moves[i] == first[i] }
}

// So a game holds no trace of any move but its own, however it was come to.
pub proof fn same_moves_same_game(a: Game, b: Game) {
  claim if identical(a.level, b.level) and a.moves == b.moves { identical(a, b) }

  if identical(a.level, b.level) and a.moves == b.moves {
    prove every m in 0..a.drawers.size { identical(a.drawers[m], b.drawers[m]) } by {
      agree_at(a, b, m)
    }

    agree_at(a, b, a.moves.size)
    prove as_of(a.log, a.moves.size) == a.log
    prove as_of(b.log, b.moves.size) == b.log
  }
}

// Any move that isn't allowed is skipped.
pub fn Game.replay(level: Level, moves: [Move]) -> Game {
  claim terminates
  claim identical(result.level, level)

  // Replaying the first moves of any game gives that game just as it stood then.
  claim every whole: Game {
    if identical(whole.level, level) and begins_with(whole.moves, moves) {
      result.moves == moves
        and identical(result.drawer(), whole.drawers[moves.size])
        and result.log == as_of(whole.log, moves.size)
    }
  } by {
    if leads_to(result, whole) { agree_at(result, whole, result.moves.size) }
  }

  var game = Game(level)
  for done, move in moves {
    invariant every whole: Game {
      if identical(whole.level, level) and begins_with(whole.moves, moves) {
        game.moves == moves[..done]
      }
    }

    prove every whole: Game {
      if identical(whole.level, level) and begins_with(whole.moves, moves) { game.allows(move) }
    } by {
      agree_at(game, whole, done)
    }

    game.play(move)
  }

  game
}

// It's the same as replaying the other moves, but needs no talk, however long the game is.
pub fn Game.before_latest_move(self) -> Game {
  require not @moves.is_empty()
  claim identical(result.level, @level) and result.moves == @moves[..@moves.size - 1]
  claim result.outcome() == :playing and result.log == as_of(@log, @moves.size - 1)
  claim identical(result.drawer(), @drawers[@moves.size - 1])

  count = @moves.size - 1
  prove every m in 0..=count { as_of(as_of(@log, count), m) == as_of(@log, m) } by {
    earlier_talk_is_kept(@log, m, count)
  }

  Game {
    level: copy @level,
    moves: @moves[..count],
    drawers: @drawers[..count + 1],
    log: as_of(@log, count),
  }
}

pub fn Game.drawer(self) -> read Drawer { @drawers[@drawers.size - 1] }

pub fn Game.holds(self, fact: Fact) -> Bool { knows(@log, fact.utensil, fact.rumor) }

// A move that finishes the job and also lets a secret out is a leak.
pub fn Game.outcome(self) -> Outcome {
  claim (result == :leaked) == any fact in @level.must_never_hear { @holds(fact) }
  claim (result == :won)
    == ((every fact in @level.must_learn { @holds(fact) })
      and every fact in @level.must_never_hear { not @holds(fact) })

  outcome_of(@level, @log)
}

pub fn outcome_of(level: Level, log: [Whisper]) -> Outcome {
  if level.must_never_hear.any(fact => knows(log, fact.utensil, fact.rumor)) { return :leaked }
  if level.must_learn.all(fact => knows(log, fact.utensil, fact.rumor)) { :won } else { :playing }
}

pub fn Game.allows(self, move: Move) -> Bool {
  spec is_in_drawer = 0
    <= move.line.index
    < if move.line.axis == :row { @drawer().rows } else { @drawer().columns }

  spec length = if move.line.axis == :row { @drawer().columns } else { @drawer().rows }

  // While the game is on, a slide of any distance is a move, unless it goes a whole number of times
  // round.
  claim result == (@outcome() == :playing and is_in_drawer and move.distance.floor_mod(length) != 0)

  @outcome() == :playing and @drawer().can_slide(move)
}

// Slides a line and lets everyone talk. It does nothing once the game is over.
pub fn Game.play(edit self, move: Move) {
  claim terminates
  claim if old @allows(move) { @moves == old @moves + [move] } else { identical(self, old self) }
  claim if old @allows(move) { identical(@drawer(), old @drawer().after(move)) }
  claim if old @allows(move) {
    talk(@drawer(), old @log, @moves.size) returns _
      and @log == talk(@drawer(), old @log, @moves.size)
  }

  // Nobody forgets a rumor.
  claim every utensil: Utensil, rumor: Rumor {
    if knows(old @log, utensil, rumor) { knows(@log, utensil, rumor) }
  }

  // Each group, as it comes to rest, knows exactly the union of what its members knew.
  claim every spoon: Utensil, rumor: Rumor {
    if old @allows(move) and @drawer().is_nestled(spoon) {
      knows(@log, spoon, rumor) == group_knows(@drawer(), old @log, spoon, rumor)
    }
  }

  // Everyone else learns exactly what its neighbors have to tell.
  claim every listener: Utensil, rumor: Rumor {
    if old @allows(move) and not @drawer().is_nestled(listener) {
      knows(@log, listener, rumor)
        == (knows(old @log, listener, rumor) or any teller: Utensil {
          @drawer().touches(teller, listener) and has_to_tell(@drawer(), old @log, teller, rumor)
        })
    }
  }

  claim every fork: Utensil {
    if fork.kind == :fork { has_right_newest(old @log, @log, fork) }
  }

  // The record of earlier moves is never rewritten.
  claim identical(@level, old @level)
  claim every i, earlier in old @drawers { identical(@drawers[i], earlier) }
  claim every i, earlier in old @log { @log[i] == earlier }

  if not @allows(move) { return }
  at_rest = @drawer().after(move)
  @log = talk(at_rest, @log, @drawers.size)
  prove as_of(@log, @drawers.size) == @log
  prove as_of(old @log, @moves.size) == old @log
  prove every m in 0..@drawers.size { as_of(@log, m) == as_of(old @log, m) } by {
    later_talk_is_left_out(old @log, @log, m)
  }

  @drawers.push(at_rest)
  @moves.push(move)
}
