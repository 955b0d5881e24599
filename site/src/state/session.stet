// One sitting at a level. Only the moves are kept, and the game is replayed from them, so Undo
// can't leave a rumor behind.
import extra/undo
import ../rules/drawer { Move }
import ../rules/game { Game }
import ../rules/hint { Hint, hint_for }
import ../rules/level { Level }
import ../rules/whispers { Whisper }
import ../views/scene { Scene }
import ./playback { playback }
import ./gliding { slip }

pub helper session(level: Level, motion: slip, on.win: Int) {
  var moves: List<Move> = []
  var history = undo.History<List<Move>>.new()

  pub live game = Game.replay(level, @moves)
  live talk = playback(@game)

  // A link of a leak's chain, whose move is shown in place of the latest.
  pub var recalled: Whisper? = none

  pub var hint: Hint? = none

  pub live scene = if @talk.is_over {
    Scene.at_rest(@game, @recalled?.move_number else @moves.size)
  } else {
    Scene.talking(@game, @talk.heard, @talk.in_flight)
  }

  pub live can_undo = @history.can_undo()
  pub live can_redo = @history.can_redo()

  pub fn play(move: Move) {
    if @game.drawer().is_full_turn(move) { return motion.absorb(move) }
    if not @game.allows(move) { return motion.let_go() }
    before = copy @moves
    @history.change(edit @moves, it => it.push(move))
    show_change(before)
    if @game.outcome() == :won { on.win(@moves.size) }
  }

  pub fn step_back() {
    before = copy @moves
    if @history.undo(edit @moves) { show_change(before) }
  }

  pub fn step_forward() {
    before = copy @moves
    if @history.redo(edit @moves) { show_change(before) }
  }

  // Starting over is a step like any other, so Undo takes it back.
  pub fn start_over() {
    before = copy @moves
    @history.change(edit @moves, it => it.clear())
    show_change(before)
  }

  // Asking for the same link again goes back to the present.
  pub fn recall(link: Whisper) {
    @recalled = if @recalled == link { none } else { link }
  }

  pub fn ask_for_hint() { @hint = hint_for(@game) }

  fn show_change(before: [Move]) {
    @recalled = none
    @hint = none
    @talk.skip_to_end()
    if @moves.size == before.size + 1 {
      motion.absorb(@moves[before.size])
      @talk.start()
    } else if before.size == @moves.size + 1 {
      motion.absorb(before[@moves.size].reversed())
    }
  }
}
