// A game with Undo, Redo and Restart. The history holds only moves, and the game is replayed from
// them, so Undo can't leave a rumor behind.
import extra/undo
import ./drawer { Move }
import ./game { Game, same_moves_same_game }
import ./level { Level }
import ./nudge { goes_on_with_latest, joined_move, nudged }

pub type Sitting {
  pub readonly game: Game,
  history: undo.History<List<Move>>,
  // How many times in a row Undo would work, which the history doesn't say.
  pub readonly undos_left: Int = 0,
}
  claim @history.max_steps >= 1

// How a slide was taken. One that's parted by the talk is a new move that would have been a nudge,
// if joining it hadn't changed what was said.
pub type Taken = new_move | nudge | parted_by_talk

pub data Slide { move: Move, taken: Taken, game_before: Game }

// What a step did to the game, for the page to show.
pub type Change = slid(Slide) | slid_back(Move) | jumped

pub fn Sitting.new(level: Level) -> Sitting {
  claim identical(result.game, Game(level)) and not result.can_undo() and not result.can_redo()

  Sitting { game: Game(level), history: undo.History<List<Move>>.new() }
}

// The game that these moves make. It's none if the rules refuse one, or if they win.
pub fn game_to_resume(level: Level, moves: [Move]) -> Game? {
  game = Game.replay(level, moves)
  if game.moves != moves or game.outcome() == :won { none } else { game }
}

// Takes up the game that these moves make, or else starts afresh.
pub fn Sitting.resume(level: Level, moves: [Move]) -> Sitting {
  claim identical(result.game.level, level) and not result.can_redo()

  // Any game but a win comes back as the very game that was left.
  claim every left: Game {
    if identical(left.level, level) and left.moves == moves and left.outcome() != :won {
      identical(result.game, left)
    }
  } by {
    same_moves_same_game(result.game, left)
  }

  // Nothing else does: no win, and no game with some of its moves left out.
  claim identical(result, Sitting(level))
    or (result.game.moves == moves and result.game.outcome() != :won)

  game = game_to_resume(level, moves) else return Sitting(level)
  var history = undo.History<List<Move>>.new()
  for count in max(moves.size - history.max_steps, 0)..moves.size { history.record(moves[..count]) }
  Sitting { game, history, undos_left: min(moves.size, history.max_steps) }
}

// Changes to the game that these moves make, if that's another one that's under way. If they make
// none, only a win is left, for a fresh start. Returns false if nothing changes.
pub fn Sitting.reopen(edit self, moves: [Move]) -> Bool {
  spec is_under_way = not moves.is_empty() and game_to_resume(old @game.level, moves) is not none
  claim result == if is_under_way { moves != old @game.moves } else { old @game.outcome() == :won }
  claim if not result { identical(self, old self) }
  claim if result and not is_under_way { identical(self, Sitting(old @game.level)) }

  // Any game that's under way is the very game that it then has.
  claim every offered: Game {
    if identical(offered.level, old @game.level)
        and offered.moves == moves
        and not moves.is_empty()
        and offered.outcome() != :won {
      identical(@game, offered)
    }
  } by {
    same_moves_same_game(@game, offered)
  }

  is_won = @game.outcome() == :won
  prove if moves == @game.moves and is_under_way { not is_won } by {
    if game_to_resume(@game.level, moves) returns some(same) { same_moves_same_game(same, @game) }
  }

  if moves == @game.moves and not is_won { return false }
  resumed = Sitting.resume(@game.level, moves)
  if resumed.game.moves.is_empty() and not is_won { return false }
  self = resumed
  true
}

pub fn Sitting.can_undo(self) -> Bool { @history.can_undo() }

pub fn Sitting.can_redo(self) -> Bool { @history.can_redo() }

fn Sitting.record_step(edit self, take before: List<Move>) {
  @history.record(before)
  @undos_left = min(@undos_left + 1, @history.max_steps)
}

// It's none if the rules refuse the slide.
pub fn Sitting.play(edit self, slide: Move) -> Slide? {
  claim identical(@game.level, old @game.level)
  claim if old @game.allows(slide) { not @can_redo() } else { identical(self, old self) }
  claim if nudged(old @game, slide) is some(joined) {
    identical(@game, joined)
  } else if old @game.allows(slide) {
    @game.moves == old @game.moves + [slide]
  }

  // Joined or not, the slide moves the cutlery by its own distance, and nobody forgets.
  claim if old @game.allows(slide) { @game.drawer() == old @game.drawer().after(slide) }
  claim every whisper in old @game.log { @game.log.has(whisper) }

  // It says truly how the slide was taken.
  claim (result is not none) == old @game.allows(slide)
  claim if result is some(made) {
    made.move == slide
      and identical(made.game_before, old @game)
      and (made.taken == :nudge) == (nudged(old @game, slide) is not none)
      and (made.taken == :new_move) == not goes_on_with_latest(old @game, slide)
  }

  if not @game.allows(slide) { return none }
  if nudged(@game, slide) is some(joined) {
    // The joined move's step takes the place of the latest move's, which leaves nothing to redo.
    var moves = copy @game.moves
    if @history.undo(edit moves) { @undos_left -= 1 }
    @record_step(@game.moves[..@game.moves.size - 1])
    return Slide { move: slide, taken: :nudge, game_before: replace(edit @game, joined) }
  }

  taken: Taken = if joined_move(@game, slide) is none { :new_move } else { :parted_by_talk }
  made = Slide { move: slide, taken, game_before: copy @game }
  @record_step(@game.moves)
  @game.play(slide)
  made
}

// For Undo, Redo and Restart alike, a game that's one move on or back is a slide away, and any
// other is a jump. So undoing the Restart of a one-move game makes that move again.
fn Sitting.change_to(edit self, take game: Game) -> Change {
  before = replace(edit @game, game)
  (count, count_before) = (@game.moves.size, before.moves.size)
  if count == count_before + 1 {
    :slid(Slide { move: @game.moves[count_before], taken: :new_move, game_before: before })
  } else if count == count_before - 1 {
    :slid_back(before.moves[count])
  } else {
    :jumped
  }
}

// Starting over is a step like any other, so Undo takes it back. It's none if there are no moves.
pub fn Sitting.start_over(edit self) -> Change? {
  claim identical(@game.level, old @game.level) and @game.moves.is_empty()
  claim if old @game.moves.is_empty() { identical(self, old self) }
  claim (result is none) == old @game.moves.is_empty()

  if @game.moves.is_empty() { return none }
  @record_step(@game.moves)
  @change_to(Game(@game.level))
}

// It's the same as that many Undos, but replays the game only once. It's none if there's
// nothing to undo.
pub fn Sitting.step_back(edit self, count: Int = 1) -> Change? {
  require count >= 1
  claim identical(@game.level, old @game.level)
  claim (result is not none) == old @can_undo()
  claim if result is none { identical(@game, old @game) }

  var moves = copy @game.moves
  if not @history.undo(edit moves) { return none }
  var undone = 1
  while undone < count and @history.undo(edit moves) { undone += 1 }
  @undos_left -= undone
  @change_to(Game.replay(@game.level, moves))
}

// It's none if there's nothing to redo.
pub fn Sitting.step_forward(edit self) -> Change? {
  claim identical(@game.level, old @game.level)
  claim (result is not none) == old @can_redo()
  claim if result is none { identical(@game, old @game) }

  var moves = copy @game.moves
  if not @history.redo(edit moves) { return none }
  @undos_left += 1
  @change_to(Game.replay(@game.level, moves))
}

// The rules below are about several calls, so each makes them on a copy. The page calls none of
// them.

pub fn undo_takes_back_a_move(before: Sitting, move: Move) -> ProofOnly<Bool> {
  require before.game.allows(move) and nudged(before.game, move) is none
  claim result

  var sitting = copy before
  _ = sitting.play(move)
  did_undo = sitting.step_back() is not none
  proof same_moves_same_game(sitting.game, before.game)
  proof_only(did_undo and identical(sitting.game, before.game))
}

pub fn undo_takes_back_a_joined_move_whole(before: Sitting, slide: Move) -> ProofOnly<Bool> {
  require nudged(before.game, slide) is not none
  claim result

  var sitting = copy before
  _ = sitting.play(slide)
  did_undo = sitting.step_back() is not none
  earlier = before.game.before_latest_move()
  proof same_moves_same_game(sitting.game, earlier)
  proof_only(did_undo and identical(sitting.game, earlier))
}

pub fn undo_takes_back_a_restart(before: Sitting) -> ProofOnly<Bool> {
  require not before.game.moves.is_empty()
  claim result

  var sitting = copy before
  _ = sitting.start_over()
  did_undo = sitting.step_back() is not none
  proof same_moves_same_game(sitting.game, before.game)
  proof_only(did_undo and identical(sitting.game, before.game))
}

pub fn redo_takes_back_an_undo(before: Sitting) -> ProofOnly<Bool> {
  require before.can_undo()
  claim result

  var sitting = copy before
  _ = sitting.step_back()
  did_redo = sitting.step_forward() is not none
  proof same_moves_same_game(sitting.game, before.game)
  proof_only(did_redo and identical(sitting.game, before.game))
}
