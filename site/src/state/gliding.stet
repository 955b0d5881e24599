import ../rules/drawer { Line, Move }

// The time in which a gliding line covers about two thirds of the way that it has left.
const glide_ms = 55.0

// How far one line is drawn from where it rests, in spots. The rules never see this.
pub helper slip() {
  pub var line: Line? = none
  pub var offset = 0.0
  var target = 0.0

  pub fn follow(held: Line, distance: F64) {
    @line = held
    @offset = distance
    @target = distance
  }

  pub fn glide_to(move: Move) {
    if @line != move.line { follow(move.line, 0.0) }
    @target = F64(move.distance)
  }

  pub fn let_go() { @target = 0.0 }

  // The move has been made or undone, so the line glides from where it was drawn to where it rests.
  pub fn absorb(move: Move, is_undone: Bool = false) {
    glide_to(move)
    @offset += if is_undone { F64(move.distance) } else { -F64(move.distance) }
    let_go()
  }

  task glide {
    run while @offset != @target

    var last_frame = await Window.next_frame()
    loop {
      now = await Window.next_frame()
      left = (@offset - @target) * ((last_frame - now) / glide_ms).exp()
      is_done = left.abs() < 0.01 or Window.matches_media("(prefers-reduced-motion: reduce)")
      @offset = if is_done { @target } else { @target + left }
      last_frame = now
    }
  }
}
