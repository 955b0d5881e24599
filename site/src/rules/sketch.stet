// A game boiled down to bits, so that the solver can try a million moves. It keeps no record of who
// told whom. Its tests hold it to the real rules, which are the only ones that a player meets.
import ./cutlery { Kind, Rumor, Utensil }
import ./drawer { Drawer, Move, Spot }
import ./game { Game, Outcome }
import ./level { Fact }
import ./whispers { knows, newest }

// A set of rumors, with a bit for each.
type Rumors = u8

data Cell {
  kind: Kind? = none,
  known: Rumors = 0,
  newest: Rumors = 0,
  needed: Rumors = 0,
  forbidden: Rumors = 0,
}

// The cells are in reading order.
pub type Sketch { rows: Int, columns: Int, cells: List<Cell> }

pub fn Sketch.of(game: Game) -> Sketch {
  drawer = game.drawer()
  var cells = List.filled(drawer.rows * drawer.columns, Cell {})
  for utensil, spot in drawer.spots {
    cells[spot.row * drawer.columns + spot.column] = Cell {
      kind: utensil.kind,
      known: rumors_where(rumor => knows(game.log, utensil, rumor)),
      newest: rumors_where(rumor => utensil.kind == :fork and newest(game.log, utensil) == rumor),
      needed: rumors_where(rumor => game.level.must_learn.has(Fact { utensil, rumor })),
      forbidden: rumors_where(rumor => game.level.must_never_hear.has(Fact { utensil, rumor })),
    }
  }

  Sketch { rows: drawer.rows, columns: drawer.columns, cells }
}

fn rumors_where(is_in: fn(Rumor) -> Bool) -> Rumors {
  var rumors: Rumors = 0
  for rumor in Rumor.all {
    if is_in(rumor) { rumors |= u8(1) << Int(rumor) }
  }

  rumors
}

pub fn Sketch.outcome(self) -> Outcome {
  if @cells.any(cell => (cell.known & cell.forbidden) != 0) { return :leaked }
  if @cells.all(cell => (cell.needed & ~cell.known) == 0) { :won } else { :playing }
}

pub fn Sketch.after(self, move: Move) -> Sketch {
  var next = copy self
  (first, stride, length) = match move.line.axis {
    :row => (move.line.index * @columns, 1, @columns)
    :column => (move.line.index, @columns, @rows)
  }

  for place in 0..length {
    next.cells[first + stride * (place + move.distance).floor_mod(length)] =
      @cells[first + stride * place]
  }

  next.talk()
  next
}

fn Sketch.talk(edit self) {
  pairs = @touching_pairs()
  nestled = @pool(pairs)
  var heard = List.filled(@cells.size, u8(0))
  for (a, b) in pairs {
    heard[a] |= @cells[b].tells()
    heard[b] |= @cells[a].tells()
  }

  for at, edit cell in @cells {
    news = heard[at] & ~cell.known
    if news == 0 or nestled[at] { continue }
    cell.known |= news
    if cell.kind == :fork { cell.newest = u8(128) >> news.leading_zeros() }
  }
}

fn Cell.tells(self) -> Rumors {
  if @kind == :spoon { @known } else { @newest }
}

fn Sketch.touching_pairs(self) -> List<(Int, Int)> {
  var pairs = List<(Int, Int)>()
  for at, cell in @cells {
    if cell.kind is none { continue }
    if at % @columns > 0 and @cells[at - 1].kind is not none { pairs.push((at - 1, at)) }
    if at >= @columns and @cells[at - @columns].kind is not none { pairs.push((at - @columns, at)) }
  }

  pairs
}

// Returns which cells are nestled.
fn Sketch.pool(edit self, pairs: [(Int, Int)]) -> List<Bool> {
  var nestled = List.filled(@cells.size, false), is_settled = false
  while not is_settled {
    is_settled = true
    for (a, b) in pairs {
      if @cells[a].kind != :spoon or @cells[b].kind != :spoon { continue }
      nestled[a] = true
      nestled[b] = true
      if @cells[a].known == @cells[b].known { continue }
      @cells[a].known |= @cells[b].known
      @cells[b].known = @cells[a].known
      is_settled = false
    }
  }

  nestled
}
