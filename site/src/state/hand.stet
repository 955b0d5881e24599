// Turns the pointer into moves.
import ../rules/drawer { Axis, Line, Move, Spot }
import ../views/geometry { Point, point_of, spot_at, spot_height, spot_width }
import ./session { session }
import ./slip { slip }

// A press that goes no further than this, in spots, is a tap. A drag that comes back this close
// may turn from a row to a column.
const slack = 0.15

data Press { pointer: Int, from: Point, spot: Spot }

pub helper hand(play: session, motion: slip) {
  var press: Press? = none

  // The move that would be made by letting go now.
  pub var pending: Move? = none

  pub fn put_down() {
    @press = none
    @pending = none
    motion.let_go()
  }

  // Undo, or anything else that changes the game, takes the line out of the hand.
  task follow_game {
    restart on play.game.moves
    put_down()
  }

  pub fn pointer_down(event: PointerEvent) {
    if event.button != 0 or @press is not none or play.game.outcome() != :playing { return }
    from = point_of(event, play.game.drawer())
    @press = Press { pointer: event.id, from, spot: spot_at(from, play.game.drawer()) }
  }

  pub fn pointer_move(event: PointerEvent) {
    start = @press else return
    if event.id != start.pointer { return }
    to = point_of(event, play.game.drawer())
    (across, down) = ((to.x - start.from.x) / spot_width, (to.y - start.from.y) / spot_height)
    axis = axis_for(across, down) else return
    distance = if axis == :row { across } else { down }
    @pending = Move {
      line: start.spot.line(axis),
      distance: distance.round().to_int_clamped(-999, 999),
    }

    motion.follow(start.spot.line(axis), distance)
  }

  fn axis_for(across: F64, down: F64) -> Axis? {
    held = @pending?.line.axis
    if held == :row and across.abs() > slack { return :row }
    if held == :column and down.abs() > slack { return :column }
    if max(across.abs(), down.abs()) <= slack { return held }
    if across.abs() >= down.abs() { :row } else { :column }
  }

  pub fn pointer_up(event: PointerEvent) {
    if @press?.pointer != event.id { return }
    pointer_move(event)
    move = @pending
    put_down()
    if move is some(made) { play.play(made) }
  }

  pub fn pointer_cancel(event: PointerEvent) {
    if @press?.pointer == event.id { put_down() }
  }
}
