// One sitting at a level, and how its changes are shown.
import ../rules/dead_end { dead_end_after }
import ../rules/drawer { Move }
import ../rules/game { Game }
import ../rules/hint { Hint, hint_for }
import ../rules/level { Level }
import ../rules/sitting { Sitting }
import ../rules/whispers { Whisper }
import ../views/scene { Scene }
import ./playback { playback }
import ./gliding { slip }

// A link of a leak's chain, or the move that led to a dead end.
pub type Memory = link(Whisper) | spoiling(move_number: Int)

fn Memory.move_number(self) -> Int {
  match self {
    :link(whisper) => whisper.move_number
    :spoiling(move_number) => move_number
  }
}

pub helper session(level: Level, kept_moves: [Move], motion: slip, on.change: Game, on.win: Game) {
  var sitting = Sitting.resume(level, kept_moves)

  pub live game = @sitting.game
  live moves = @game.moves
  live talk = playback(@game)

  // Its move is shown in place of the latest.
  pub var recalled: Memory? = none

  pub var hint: Hint? = none

  // What comes of a move is held back until its talk has been shown.
  live moves_shown = if @talk.is_over { @moves.size } else { @moves.size - 1 }

  pub live dead_end = if @game.outcome() == :playing {
    dead_end_after(@game, @moves_shown)
  } else {
    none
  }

  pub live way_back = @dead_end?.way_back(@moves.size, @sitting.undos_left)

  pub live scene = if @talk.is_over {
    Scene.at_rest(@game, @recalled?.move_number() else @moves.size)
  } else {
    Scene.talking(@game, @talk.heard, @talk.in_flight)
  }

  pub live can_undo = @sitting.can_undo()
  pub live can_redo = @sitting.can_redo()

  pub fn play(move: Move) {
    if @game.drawer().is_full_turn(move) { return motion.absorb(move) }
    if not @game.allows(move) { return motion.let_go() }
    before = copy @moves
    @sitting.play(move)
    after_step(before)
    if @moves.size == before.size { show_slide(move) }
    if @game.outcome() == :won { on.win(@game) }
  }

  pub fn step_back(count: Int = 1) {
    before = copy @moves
    if @sitting.step_back(count: count) { after_step(before) }
  }

  pub fn step_forward() {
    before = copy @moves
    if @sitting.step_forward() { after_step(before) }
  }

  pub fn start_over() {
    before = copy @moves
    @sitting.start_over()
    after_step(before)
  }

  // Asking for the same one again goes back to the present.
  pub fn recall(memory: Memory) {
    @talk.skip_to_end()
    @hint = none
    @recalled = if @recalled == memory { none } else { memory }
  }

  pub fn return_to_present() { @recalled = none }

  pub fn ask_for_hint() { @hint = hint_for(@game, @sitting.undos_left) }

  fn after_step(before: [Move]) {
    if @moves != before { on.change(@game) }
    show_change(before)
  }

  fn show_change(before: [Move]) {
    @recalled = none
    @hint = none
    @talk.skip_to_end()
    if @moves.size == before.size + 1 {
      show_slide(@moves[before.size])
    } else if before.size == @moves.size + 1 {
      motion.absorb(before[@moves.size], is_undone: true)
    }
  }

  fn show_slide(slide: Move) {
    motion.absorb(slide)
    @talk.start()
  }
}
