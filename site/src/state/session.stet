// One sitting at a level, and how its changes are shown.
import ../rules/dead_end { dead_end_after, dead_end_of }
import ../rules/drawer { Move }
import ../rules/game { Game }
import ../rules/hint { Hint, hint_for }
import ../rules/level { Level }
import ../rules/nudge { joined_move }
import ../rules/sitting { Sitting }
import ../rules/whispers { Whisper, as_of }
import ../views/scene { Scene }
import ./playback { playback }
import ./gliding { slip }

// A link of a leak's chain, or the move that led to a dead end.
pub type Memory = link(Whisper) | spoiling(move_number: Int)

fn Memory.move_number(self) -> Int {
  match self {
    :link(whisper) => whisper.move_number
    :spoiling(move_number) => move_number
  }
}

pub helper session(level: Level, kept_moves: [Move], motion: slip, on.change: Game, on.win: Game) {
  var sitting = Sitting.resume(level, kept_moves)

  pub live game = @sitting.game
  live moves = @game.moves

  // The game as the latest slide found it, if that was a nudge and nothing has changed since.
  var before_nudge: Game? = none
  pub live is_nudged = @before_nudge is not none

  // Whether only the talk kept the latest slide from being a nudge, and nothing has changed since.
  pub var is_parted_by_talk = false

  live said_before = @before_nudge?.log else as_of(@game.log, @moves.size - 1)
  live talk = playback(@game, @said_before)

  // Its move is shown in place of the latest.
  pub var recalled: Memory? = none

  pub var hint: Hint? = none

  // What comes of a slide is held back until its talk has been shown.
  pub live dead_end = if @game.outcome() != :playing {
    none
  } else if @talk.is_over {
    dead_end_of(@game)
  } else if @before_nudge is some(before) {
    dead_end_of(before)
  } else {
    dead_end_after(@game, @moves.size - 1)
  }

  pub live way_back = @dead_end?.way_back(@moves.size, @sitting.undos_left)

  pub live scene = if @talk.is_over {
    Scene.at_rest(@game, @recalled?.move_number() else @moves.size)
  } else {
    Scene.talking(@game, @said_before, @talk.heard, @talk.in_flight)
  }

  pub live can_undo = @sitting.can_undo()
  pub live can_redo = @sitting.can_redo()

  pub fn play(move: Move) {
    if @game.drawer().is_full_turn(move) { return motion.absorb(move) }
    if not @game.allows(move) { return motion.let_go() }
    before = copy @game
    @sitting.play(move)
    after_step(before.moves)
    if @moves.size == before.moves.size {
      @before_nudge = before
      show_slide(move)
    } else {
      @is_parted_by_talk = joined_move(before, move) is not none
    }

    if @game.outcome() == :won { on.win(@game) }
  }

  pub fn step_back(count: Int = 1) {
    before = copy @moves
    if @sitting.step_back(count: count) { after_step(before) }
  }

  pub fn step_forward() {
    before = copy @moves
    if @sitting.step_forward() { after_step(before) }
  }

  pub fn start_over() {
    before = copy @moves
    @sitting.start_over()
    after_step(before)
  }

  // Like any opening, this shows the game at rest, and changes nothing that's kept.
  pub fn reopen(offered: [Move]) {
    if @sitting.reopen(offered) { come_to_rest() }
  }

  // Asking for the same one again goes back to the present.
  pub fn recall(memory: Memory) {
    @talk.skip_to_end()
    @hint = none
    @recalled = if @recalled == memory { none } else { memory }
  }

  pub fn return_to_present() { @recalled = none }

  pub fn ask_for_hint() {
    // A search may take a second, so none is made while there's a hint. Any change drops that.
    claim if old @hint is not none { hint_for never called }

    if @hint is none { @hint = hint_for(@game, @sitting.undos_left) }
  }

  fn after_step(before: [Move]) {
    if @moves != before { on.change(@game) }
    show_change(before)
  }

  fn come_to_rest() {
    @recalled = none
    @hint = none
    @before_nudge = none
    @is_parted_by_talk = false
    @talk.skip_to_end()
  }

  fn show_change(before: [Move]) {
    come_to_rest()
    if @moves.size == before.size + 1 {
      show_slide(@moves[before.size])
    } else if before.size == @moves.size + 1 {
      motion.absorb(before[@moves.size], is_undone: true)
    }
  }

  fn show_slide(slide: Move) {
    motion.absorb(slide)
    @talk.start()
  }
}
