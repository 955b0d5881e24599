// One sitting at a level, and how its changes are shown.
import ../rules/dead_end { DeadEnd, dead_end_of }
import ../rules/drawer { Move }
import ../rules/game { Game }
import ../rules/hint { Hint, hint_for }
import ../rules/level { Level }
import ../rules/sitting { Change, Sitting, Slide, Taken }
import ../rules/whispers { Whisper }
import ../views/scene { Scene }
import ./playback { playback }
import ./gliding { slip }

// A link of a leak's chain, or the move that led to a dead end.
pub type Memory = link(Whisper) | spoiling(move_number: Int)

fn Memory.move_number(self) -> Int {
  match self {
    :link(whisper) => whisper.move_number
    :spoiling(move_number) => move_number
  }
}

// All that the page needs of a slide. To hold the game before it would slow down a long game.
data LatestSlide { taken: Taken, said_before: List<Whisper>, dead_end_before: DeadEnd? }

fn LatestSlide.new(slide: Slide) -> LatestSlide {
  LatestSlide {
    taken: slide.taken,
    said_before: slide.game_before.log,
    dead_end_before: dead_end_of(slide.game_before),
  }
}

pub helper session(level: Level, kept_moves: [Move], motion: slip, on.change: Game, on.win: Game) {
  var sitting = Sitting.resume(level, kept_moves)

  pub live game = @sitting.game
  live moves = @game.moves

  // It's none if the game has changed in some other way since.
  var latest_slide: LatestSlide? = none
  pub live taken = @latest_slide?.taken
  live said_before = @latest_slide?.said_before else @game.log
  live talk = playback(@game, @said_before)

  // Its move is shown in place of the latest.
  pub var recalled: Memory? = none

  pub var hint: Hint? = none

  // What comes of a slide is held back until its talk has been shown.
  pub live dead_end = if @game.outcome() != :playing {
    none
  } else if @talk.is_over {
    dead_end_of(@game)
  } else {
    @latest_slide?.dead_end_before
  }

  pub live way_back = @dead_end?.way_back(@moves.size, @sitting.undos_left)

  pub live scene = if @talk.is_over {
    Scene.at_rest(@game, @recalled?.move_number() else @moves.size)
  } else {
    Scene.talking(@game, @said_before, @talk.heard, @talk.in_flight)
  }

  pub live can_undo = @sitting.can_undo()
  pub live can_redo = @sitting.can_redo()

  pub fn play(move: Move) {
    if @game.drawer().is_full_turn(move) { return motion.absorb(move) }
    slide = @sitting.play(move) else return motion.let_go()
    follow(:slid(slide))
    if @game.outcome() == :won { on.win(@game) }
  }

  pub fn step_back(count: Int = 1) {
    if @sitting.step_back(count: count) is some(change) { follow(change) }
  }

  pub fn step_forward() {
    if @sitting.step_forward() is some(change) { follow(change) }
  }

  // With no moves to take back, it only puts away the hint.
  pub fn start_over() {
    if @sitting.start_over() is some(change) { follow(change) } else { @hint = none }
  }

  // Like any opening, this shows the game at rest, and changes nothing that's kept.
  pub fn reopen(offered: [Move]) {
    if @sitting.reopen(offered) { come_to_rest() }
  }

  // Asking for the same one again goes back to the present.
  pub fn recall(memory: Memory) {
    @talk.skip_to_end()
    @hint = none
    @recalled = if @recalled == memory { none } else { memory }
  }

  pub fn return_to_present() { @recalled = none }

  pub fn ask_for_hint() {
    // A search may take a second, so none is made while there's a hint. Any change drops that.
    claim if old @hint is not none { hint_for never called }

    if @hint is none { @hint = hint_for(@game, @sitting.undos_left) }
  }

  // Reports the game, which has just changed, and shows how.
  fn follow(change: Change) {
    on.change(@game)
    come_to_rest()
    match change {
      :slid(slide) => {
        motion.absorb(slide.move)
        @latest_slide = LatestSlide(slide)
        @talk.start()
      }

      :slid_back(move) => motion.absorb(move, is_undone: true)
      :jumped => {}
    }
  }

  fn come_to_rest() {
    @recalled = none
    @hint = none
    @latest_slide = none
    @talk.skip_to_end()
  }
}
