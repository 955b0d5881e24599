import ./cutlery { Utensil }
import ./drawer { column, row }
import ./helpers { level_of }
import ./whispers { newest }

// Few enough slides that games are often won, lost and refused. `round` is a full turn.
type Step = right | back | left | down | round | undo | undo_three | redo | restart | resume
type Steps = List<Step> where it.size <= 40

table slide_of(step: Step) -> Move? {
  :right => row(0, 1)
  :back  => row(0, -1)
  :left  => row(1, -1)
  :down  => column(0, 1)
  :round => row(0, 4)
  else   => none
}

// A slow model of a nudge, from the README's words. `apart` has the slide as a move of its own.
fn joined_game(game: Game, apart: Game) -> Game? {
  count = game.moves.size
  if count == 0 or apart.moves.size != count + 1 { return none }
  (latest, slide) = (apart.moves[count - 1], apart.moves[count])
  if latest.line != slide.line { return none }
  length = game.drawer().length(slide.line.axis)
  whole = Move { ..latest, distance: latest.distance % length + slide.distance }
  joined = Game.replay(game.level, game.moves[..count - 1] + [whole])
  is_same_talk = game.log.all(whisper => joined.log.has(whisper))
    and joined.log.size == apart.log.size
    and joined.log.all(said => apart.log.any(other => other.tells(said.listener, said.rumor)))
    and newest(joined.log, Utensil.fern) == newest(apart.log, Utensil.fern)
  if joined.moves.size == count and is_same_talk { joined } else { none }
}

test "any mix of slides, Undo, Redo and Restart leaves the game that a list of whole games has" (
  steps: Steps,
) {
  level =
    level_of(["ada . . .", ". . fern .", ". bea . pip"], "ada party", "bea party", "pip party")
  var sitting = Sitting(level), games: List<Game> = [Game(level)], at = 0
  for step in steps {
    var next = copy games[at]
    if slide_of(step) is some(move) {
      _ = sitting.play(move)
      next.play(move)
    } else if step == :restart {
      _ = sitting.start_over()
      next = Game(level)
    }

    if joined_game(games[at], next) is some(joined) {
      games = games[..at] + [joined]
    } else if next != games[at] {
      games = games[..at + 1] + [next]
      at += 1
    } else if step == :undo {
      expect (sitting.step_back() is not none) == (at > 0)
      at = max(at - 1, 0)
    } else if step == :undo_three {
      expect (sitting.step_back(count: 3) is not none) == (at > 0)
      at = max(at - 3, 0)
    } else if step == :redo {
      expect (sitting.step_forward() is not none) == (at < games.size - 1)
      at = min(at + 1, games.size - 1)
    } else if step == :resume {
      sitting = Sitting.resume(level, next.moves)
      at = if next.outcome() == :won { 0 } else { next.moves.size }
      games = List.filled_by(at + 1, count => Game.replay(level, next.moves[..count]))
    }

    expect sitting.game == games[at] and sitting.undos_left == at
    expect sitting.can_undo() == (at > 0) and sitting.can_redo() == (at < games.size - 1)
  }
}

test "each step says whether it slid a line, slid one back or jumped" {
  level = level_of(["ada . . .", ". . . ."], "ada party", "bea party", "")
  var sitting = Sitting(level)
  first = Slide { move: row(0, 1), taken: :new_move, game_before: Game(level) }
  expect sitting.start_over() is none and sitting.play(row(0, 4)) is none
  expect sitting.play(row(0, 1)) == first
  expect sitting.step_back() == :slid_back(row(0, 1)) and sitting.step_forward() == :slid(first)
  expect sitting.start_over() == :slid_back(row(0, 1)) and sitting.step_back() == :slid(first)
  expect sitting.play(row(0, 1))?.taken == Taken.nudge
  expect sitting.play(row(1, 1))?.taken == Taken.new_move
  expect sitting.start_over() == Change.jumped and sitting.step_back() == Change.jumped
}

test "Undo goes back 1,000 steps, and Redo comes all the way forward again" {
  set_time_limit(120s)
  var sitting = Sitting(level_of(["ada . . .", ". . . ."], "ada party", "bea party", ""))

  // Every tenth step is a Restart, which keeps the games short to replay.
  for step in 1..=1005 {
    if step % 10 == 0 {
      _ = sitting.start_over()
    } else {
      _ = sitting.play(row(step % 2, step % 3 + 1))
    }
  }

  latest = copy sitting.game
  expect sitting.undos_left == 1000
  for _ in 0..1000 { expect sitting.step_back() is not none }
  expect not sitting.can_undo() and sitting.undos_left == 0
  expect sitting.game.moves == [row(1, 2), row(0, 3), row(1, 1), row(0, 2), row(1, 3)]
  for _ in 0..1000 { expect sitting.step_forward() is not none }
  expect not sitting.can_redo() and sitting.game == latest and sitting.undos_left == 1000
}

test "a long game comes back whole, and Undo takes back its last 1,000 moves" {
  count = each(999, 1000, 1001, 1200)
  moves = List.filled_by(count, i => row(0, i % 3 + 1))
  var sitting = Sitting.resume(level_of(["ada . . ."], "ada party", "bea party", ""), moves)
  expect sitting.game.moves == moves and sitting.undos_left == min(count, 1000)
  expect sitting.step_back() is not none and sitting.game.moves == moves[..count - 1]
}

test "a nudge uses up no Undo, and can be undone even if its move was too far back for that" {
  moves = List.filled_by(1001, _ => row(0, 1))
  var sitting = Sitting.resume(level_of(["ada . . ."], "ada party", "bea party", ""), moves)
  (undone, undos_left) = each((1, 999), (1000, 1))
  _ = sitting.step_back(count: undone)
  _ = sitting.play(row(0, 1))
  expect sitting.game.moves == moves[..1000 - undone] + [row(0, 2)]
  expect sitting.undos_left == undos_left and not sitting.can_redo()
  expect sitting.step_back() is not none and sitting.game.moves == moves[..1000 - undone]
}

test "many steps back at once leave the very sitting that as many Undos do" {
  moves = List.filled_by(30, i => row(0, i % 3 + 1))
  var at_once = Sitting.resume(level_of(["ada . . ."], "ada party", "bea party", ""), moves)
  var one_by_one = copy at_once
  count = each(1, 2, 29, 30, 31)
  _ = at_once.step_back(count: count)
  for _ in 0..count { _ = one_by_one.step_back() }
  expect at_once == one_by_one
}

test "moves that the rules refuse, or that win, start afresh" {
  level = level_of(["ada . .", ". . bea", "pip . ."], "ada party", "bea party", "pip party")
  (quiet, win, leak) = (column(1, 1), row(0, 2), row(1, 1))
  (second, third) =
    each((row(8, 1), quiet), (row(0, 3), quiet), (quiet, win), (win, quiet), (leak, quiet))
  sitting = Sitting.resume(level, [quiet, second, third])
  expect sitting.game == Game(level) and not sitting.can_undo()
}
