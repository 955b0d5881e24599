// Turns drags, taps and keys into moves.
import browser
import ../rules/drawer { Axis, Line, Move, Spot }
import ../views/geometry { Point, point_of, spot_at, spot_height, spot_width }
import ./session { session }
import ./gliding { slip }

// A press that goes no further than this, in spots, is a tap. A drag that comes back this close
// may turn from a row to a column.
const slack = 0.15

table arrow(key: Str) -> (Axis, Int)? {
  "ArrowLeft"  => (:row, -1)
  "ArrowRight" => (:row, 1)
  "ArrowUp"    => (:column, -1)
  "ArrowDown"  => (:column, 1)
  else         => none
}

data Press { pointer: Int, is_mouse: Bool, from: Point, spot: Spot }

// Only the browser's own event says which buttons are down.
fn has_no_button_down(event: PointerEvent) -> Bool {
  browser.event_of(event.handle)?.as<MouseEvent>()?.buttons == 0
}

pub helper hand(play: session, motion: slip) {
  var press: Press? = none

  // The move that would be made by letting go now.
  pub var pending: Move? = none

  // The spot that was picked up by a tap or a key.
  pub var picked: Spot? = none

  // The spot that the keys act on.
  pub var cursor = Spot { row: 0, column: 0 }

  fn put_down() {
    @press = none
    @picked = none
    @pending = none
    motion.let_go()
  }

  // Undo, or anything else that changes the game, takes the line out of the hand.
  task follow_game {
    restart on play.game.moves
    put_down()
  }

  fn is_from_held_mouse(event: PointerEvent) -> Bool {
    @press is some(held) and held.is_mouse and held.pointer == event.id
  }

  pub fn pointer_down(event: PointerEvent) {
    // A release can be lost without a word, but a mouse can't be pressed twice without one.
    if is_from_held_mouse(event) { put_down() }
    if event.button != 0 or @press is not none or play.game.outcome() != :playing { return }
    if @pending is not none { put_down() }

    // Play goes on at a dead end, so the hand mustn't seem to hold an earlier moment's line.
    play.return_to_present()
    from = point_of(event, play.game.drawer())
    @press = Press {
      pointer: event.id,
      is_mouse: not event.touch and not event.pen,
      from,
      spot: spot_at(from, play.game.drawer()),
    }
  }

  pub fn pointer_move(event: PointerEvent) {
    if is_from_held_mouse(event) and has_no_button_down(event) {
      put_down()
    } else {
      drag_to(event)
    }
  }

  fn drag_to(event: PointerEvent) {
    start = @press else return
    if event.id != start.pointer { return }
    to = point_of(event, play.game.drawer())
    (across, down) = ((to.x - start.from.x) / spot_width, (to.y - start.from.y) / spot_height)
    axis = axis_for(across, down) else return
    distance = if axis == :row { across } else { down }
    @picked = none
    @pending = Move {
      line: start.spot.line(axis),
      distance: distance.round().to_int_clamped(-999, 999),
    }

    motion.follow(start.spot.line(axis), distance)
  }

  fn axis_for(across: F64, down: F64) -> Axis? {
    held = @pending?.line.axis
    if held == :row and across.abs() > slack { return :row }
    if held == :column and down.abs() > slack { return :column }
    if max(across.abs(), down.abs()) <= slack { return held }
    if across.abs() >= down.abs() { :row } else { :column }
  }

  pub fn pointer_up(event: PointerEvent) {
    start = @press else return
    if event.id != start.pointer { return }
    drag_to(event)
    @press = none
    if @pending is some(move) { make(move) } else { tap(start.spot) }
  }

  pub fn pointer_cancel(event: PointerEvent) {
    if @press?.pointer == event.id { put_down() }
  }

  // The browser's menu swallows a mouse's release. A finger asks for one just by resting.
  pub fn menu_opened() {
    if @press is some(held) and held.is_mouse { put_down() }
  }

  fn make(move: Move) {
    put_down()
    play.play(move)
  }

  // The first tap picks a spot, and a second in the same line says where it should go.
  fn tap(spot: Spot) {
    @cursor = spot
    if @picked?.move_to(spot) is some(move) { make(move) } else { @picked = spot }
  }

  pub fn key_down(event: KeyEvent) {
    if event.ctrl or event.alt or event.meta or @press is not none { return }
    if arrow(event.key) is some((axis, step)) {
      follow_arrow(axis, step)
    } else if event.key == " " or event.key == "Enter" {
      if not event.repeat { pick_up_or_drop() }
    } else {
      return
    }

    event.prevent_default()
  }

  fn follow_arrow(axis: Axis, step: Int) {
    from = @picked else @cursor
    so_far = if @pending is some(held) and held.line.axis == axis { held.distance } else { 0 }
    move = Move { line: from.line(axis), distance: so_far + step }
    @cursor = play.game.drawer().destination(from, move)
    if @picked is none { return }
    @pending = move
    motion.glide_to(move)
  }

  fn pick_up_or_drop() {
    if play.game.outcome() != :playing { return }
    play.return_to_present()
    if @pending is some(move) { make(move) } else { tap(@cursor) }
  }

  // Escape, or leaving the board, puts the line back where it was.
  pub fn give_up() {
    if @picked is some(spot) { @cursor = spot }
    put_down()
  }
}
