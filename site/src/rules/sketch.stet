// A game boiled down to bits, so that the solver can try a million moves. It keeps no record of who
// told whom. It's proved to go just as the real rules do, which are the only ones that a player
// meets.
import ./cutlery { Kind, Rumor, Utensil }
import ./drawer { Drawer, Length, Move, Spot, are_alike }
import ./game { Game, Outcome, is_turn, outcome_of }
import ./level { Fact, Level }
import ./nestling { Steps, group_knows, is_within, shares_group }
import ./talk { has_to_tell }
import ./whispers { Whisper, as_of, has_right_newest, knows, learns, newest }

part proofs/sketch_layout
part proofs/sketch_talk

// A set of rumors, with a bit for each.
type Rumors = u8 where it < 1 << Rumor.all.size

spec fn has(rumors: Rumors, rumor: Rumor) -> Bool { rumors & (u8(1) << Int(rumor)) != 0 }

data Cell {
  who: ProofOnly<Utensil?> = proof_only(none),
  kind: Kind? = none,
  known: Rumors = 0,
  newest: Rumors = 0,
  needed: Rumors = 0,
  forbidden: Rumors = 0,
}

// The cells are in reading order.
pub type Sketch { rows: Length, columns: Length, cells: List<Cell> }

// Whether the cell says just what the level and the log do about whoever lies in it.
spec fn describes(cell: Cell, level: Level, log: [Whisper]) -> Bool {
  utensil = cell.who
    else return cell.kind is none
      and cell.known == 0
      and cell.newest == 0
      and cell.needed == 0
      and cell.forbidden == 0
  cell.kind == utensil.kind and every rumor: Rumor {
    has(cell.known, rumor) == knows(log, utensil, rumor)
      and has(cell.newest, rumor) == (utensil.kind == :fork and newest(log, utensil) == rumor)
      and has(cell.needed, rumor) == level.must_learn.has(Fact { utensil, rumor })
      and has(cell.forbidden, rumor) == level.must_never_hear.has(Fact { utensil, rumor })
  }
}

// Whether the sketch is a true picture of this moment in a game.
pub spec fn depicts(sketch: Sketch, level: Level, drawer: Drawer, log: [Whisper]) -> Bool {
  sketch.rows == drawer.rows
    and sketch.columns == drawer.columns
    and is_laid_out(sketch.cells, drawer)
    and every cell in sketch.cells { describes(cell, level, log) }
}

// Whether it's a true picture of the game after that many moves.
pub spec fn depicts_game(sketch: Sketch, game: Game, move_count: Int) -> Bool {
  0 <= move_count <= game.moves.size
    and depicts(sketch, game.level, game.drawers[move_count], as_of(game.log, move_count))
}

pub fn Sketch.of(game: Game) -> Sketch {
  claim terminates
  claim depicts(result, game.level, game.drawer(), game.log)

  drawer = game.drawer()
  var cells = List.filled(drawer.rows * drawer.columns, Cell {})
  for utensil, spot in drawer.spots {
    invariant cells.size == drawer.rows * drawer.columns

    prove index_of(drawer.rows, drawer.columns, spot) == spot.row * drawer.columns + spot.column
    cells[spot.row * drawer.columns + spot.column] = Cell {
      who: proof_only(utensil),
      kind: utensil.kind,
      known: rumors_where(rumor => knows(game.log, utensil, rumor)),
      newest: rumors_where(rumor => utensil.kind == :fork and newest(game.log, utensil) == rumor),
      needed: rumors_where(rumor => game.level.must_learn.has(Fact { utensil, rumor })),
      forbidden: rumors_where(rumor => game.level.must_never_hear.has(Fact { utensil, rumor })),
    }
  }

  Sketch { rows: drawer.rows, columns: drawer.columns, cells }
}

fn rumors_where(is_in: fn(Rumor) -> Bool) -> Rumors {
  claim every rumor: Rumor { has(result, rumor) == is_in(rumor) }

  var rumors: Rumors = 0
  for done, rumor in Rumor.all {
    invariant every other: Rumor { has(rumors, other) == (Int(other) < done and is_in(other)) }

    if is_in(rumor) { rumors |= u8(1) << Int(rumor) }
  }

  rumors
}

// Whether those who aren't in the drawer, and so aren't in a sketch, have all been told what they
// must learn, and nothing that they mustn't.
pub spec fn is_up_to_drawer(level: Level, drawer: Drawer, log: [Whisper]) -> Bool {
  (every fact in level.must_learn {
    drawer.spots.has(fact.utensil) or knows(log, fact.utensil, fact.rumor)
  })
    and every fact in level.must_never_hear {
      drawer.spots.has(fact.utensil) or not knows(log, fact.utensil, fact.rumor)
    }
}

pub fn Sketch.outcome(self) -> Outcome {
  claim every level: Level, drawer: Drawer, log: List<Whisper> {
    if depicts(self, level, drawer, log) and is_up_to_drawer(level, drawer, log) {
      result == outcome_of(level, log)
    }
  } by {
    same_outcome(self, level, drawer, log)
  }

  if @cells.any(cell => (cell.known & cell.forbidden) != 0) { return :leaked }
  if @cells.all(cell => (cell.needed & ~cell.known) == 0) { :won } else { :playing }
}

pub fn Sketch.after(self, move: Move) -> Sketch {
  claim terminates

  // It goes just as a real game does on that move, by either way round.
  claim every game: Game, m: Int {
    if 0 <= m < game.moves.size
        and depicts_game(self, game, m)
        and are_alike(game.drawers[m], move, game.moves[m]) {
      depicts_game(result, game, m + 1)
    }
  } by {
    turn_is_slide_and_round(game, m, move)
  }

  var next = @slid(move)
  next.talk()
  next
}

fn Sketch.slid(self, move: Move) -> Sketch {
  claim terminates
  claim every level: Level, drawer: Drawer, log: List<Whisper>, next_drawer: Drawer {
    if depicts(self, level, drawer, log)
        and drawer.can_slide(move)
        and slides_to(drawer, move, next_drawer) {
      depicts(result, level, next_drawer, log)
    }
  } by {
    slide_is_depicted(self, result, move, level, drawer, next_drawer, log)
  }

  spec fits = @cells.size == @rows * @columns
    and 0 <= move.line.index < if move.line.axis == :row { @rows } else { @columns }
  var next = copy self
  (first, stride, length) = match move.line.axis {
    :row => (move.line.index * @columns, 1, @columns)
    :column => (move.line.index, @columns, @rows)
  }

  for place in 0..length {
    // The line's first cells have gone where they belong, and the other lines are as they were.
    invariant if fits { is_slid_up_to(self, next.cells, move, place) }

    from = first + stride * place
    to = first + stride * (place + move.distance).floor_mod(length)
    prove if fits {
      is_slid_up_to(self, next.cells.with_item_at(to, @cells[from]), move, place + 1)
    } by {
      slide_one_more(self, next.cells, move, place, from, to)
    }

    next.cells[to] = @cells[from]
  }

  next
}

fn Sketch.talk(edit self) {
  claim terminates
  claim every level: Level, drawer: Drawer, before: List<Whisper>, after: List<Whisper> {
    if depicts(old self, level, drawer, before) and is_round(drawer, before, after) {
      depicts(self, level, drawer, after)
    }
  }

  pairs = @touching_pairs()
  nestled = @pool(pairs)
  heard = @overheard(pairs)
  spec pooled = @cells
  for at, edit cell in @cells {
    // The cells so far have listened, and the rest are as the pooling left them.
    invariant every i in 0..at {
      has_listened(pooled[i], @cells[i], if nestled[i] { 0 } else { heard[i] })
    }

    invariant every i in at..pooled.size { identical(@cells[i], pooled[i]) }

    if not nestled[at] { cell.listen(heard[at]) }
  }

  prove every level: Level, drawer: Drawer, before: List<Whisper>, after: List<Whisper> {
    if depicts(old self, level, drawer, before) and is_round(drawer, before, after) {
      depicts(self, level, drawer, after)
    }
  } by {
    pairs_touch(old @cells, pairs, drawer, level, before)
    pool_is_union(old @cells, pooled, pairs, drawer, level, before)
    round_is_depicted(
      old @cells,
      pooled,
      @cells,
      pairs,
      nestled,
      heard,
      drawer,
      level,
      before,
      after,
    )
  }
}

// All that each cell's neighbors have to tell.
fn Sketch.overheard(self, pairs: [(Int, Int)]) -> List<Rumors> {
  proved require are_within(pairs, @cells.size)
  claim is_overheard(@cells, pairs, pairs.size, result)

  var heard = List.filled(@cells.size, Rumors(0))
  for (a, b) in pairs {
    heard[a] = joined(heard[a], @cells[b].tells())
    heard[b] = joined(heard[b], @cells[a].tells())
  }

  heard
}

fn joined(a: Rumors, b: Rumors) -> Rumors {
  claim every rumor: Rumor { has(result, rumor) == (has(a, rumor) or has(b, rumor)) }

  a | b
}

fn Cell.tells(self) -> Rumors {
  if @kind == :spoon { @known } else { @newest }
}

fn Cell.listen(edit self, heard: Rumors) {
  claim has_listened(old self, self, heard)

  news = heard & ~@known
  if news == 0 { return }
  @known |= news
  if @kind == :fork { @newest = u8(128) >> news.leading_zeros() }
}

fn Sketch.touching_pairs(self) -> List<(Int, Int)> {
  claim are_within(result, @cells.size)
  claim lists_neighbors(@cells, @columns, result, @cells.size)

  var pairs = List<(Int, Int)>()
  for at, cell in @cells {
    if cell.kind is none { continue }
    if at % @columns > 0 and @cells[at - 1].kind is not none { pairs.push((at - 1, at)) }
    if at >= @columns and @cells[at - @columns].kind is not none { pairs.push((at - @columns, at)) }
  }

  pairs
}

// Returns which cells are nestled.
fn Sketch.pool(edit self, pairs: [(Int, Int)]) -> List<Bool> {
  proved require are_within(pairs, @cells.size)
  claim terminates
  claim @rows == old @rows and @columns == old @columns
  claim only_learns(old @cells, @cells) and adds_nothing_needless(old @cells, @cells, pairs)
  claim are_level(@cells, pairs, pairs.size)
  claim result.size == @cells.size
  claim every at in 0..result.size { result[at] == is_in_nest(old @cells, pairs, pairs.size, at) }

  var nestled = List.filled(@cells.size, false), is_settled = false
  while not is_settled {
    invariant only_learns(old @cells, @cells) and adds_nothing_needless(old @cells, @cells, pairs)
    invariant every at in 0..nestled.size {
      if nestled[at] { is_in_nest(old @cells, pairs, pairs.size, at) }
    }

    // A pass that changes nothing is the last, and any other has taught someone something.
    decreases room_to_learn(@cells) + Int(not is_settled)

    is_settled = true
    spec room = room_to_learn(@cells)
    for done, (a, b) in pairs {
      invariant only_learns(old @cells, @cells) and adds_nothing_needless(old @cells, @cells, pairs)

      invariant every at in 0..nestled.size {
        if is_in_nest(old @cells, pairs, done, at) { nestled[at] }
      }

      invariant if is_settled { are_level(@cells, pairs, done) }
      invariant room_to_learn(@cells) + Int(not is_settled) <= room

      if @cells[a].kind != :spoon or @cells[b].kind != :spoon { continue }
      nestled[a] = true
      nestled[b] = true
      if @cells[a].known == @cells[b].known { continue }
      @cells[a].known = joined(@cells[a].known, @cells[b].known)
      @cells[b].known = @cells[a].known
      is_settled = false
    }
  }

  nestled
}
