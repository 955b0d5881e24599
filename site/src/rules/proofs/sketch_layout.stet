// Why a sketch's cells, in reading order, lie and slide as the drawer's utensils do.
part of sketch

spec fn is_inside(rows: Int, columns: Int, spot: Spot) -> Bool {
  0 <= spot.row < rows and 0 <= spot.column < columns
}

spec fn index_of(rows: Int, columns: Int, spot: Spot) -> Int {
  opaque

  claim if is_inside(rows, columns, spot) { 0 <= result < rows * columns }

  spot.row * columns + spot.column
}

proof fn indexes_differ(rows: Int, columns: Int, a: Spot, b: Spot) {
  about index_of(rows, columns, a), index_of(rows, columns, b)
  claim if is_inside(rows, columns, a) and is_inside(rows, columns, b) and a != b {
    index_of(rows, columns, a) != index_of(rows, columns, b)
  }
}

spec fn is_in_place(drawer: Drawer, cell: Cell, at: Int) -> Bool {
  if cell.who is some(utensil) {
    drawer.spots.has(utensil) and index_of(drawer.rows, drawer.columns, drawer.spots[utensil]) == at
  } else {
    true
  }
}

spec fn is_laid_out(cells: [Cell], drawer: Drawer) -> Bool {
  cells.size == drawer.rows * drawer.columns
    and (every at, cell in cells { is_in_place(drawer, cell, at) })
    and every utensil, spot in drawer.spots {
      cells[index_of(drawer.rows, drawer.columns, spot)].who == utensil
    }
}

proof fn same_outcome(sketch: Sketch, level: Level, drawer: Drawer, log: [Whisper]) {
  require depicts(sketch, level, drawer, log) and is_up_to_drawer(level, drawer, log)
  claim sketch.cells.any(cell => (cell.known & cell.forbidden) != 0)
    == any fact in level.must_never_hear { knows(log, fact.utensil, fact.rumor) }
  claim sketch.cells.all(cell => (cell.needed & ~cell.known) == 0)
    == every fact in level.must_learn { knows(log, fact.utensil, fact.rumor) }

  prove every cell in sketch.cells {
    ((cell.known & cell.forbidden) != 0)
      == any rumor: Rumor { has(cell.known, rumor) and has(cell.forbidden, rumor) }
  } by {
    overlap(cell.known, cell.forbidden)
  }

  prove every cell in sketch.cells {
    ((cell.needed & ~cell.known) == 0)
      == every rumor: Rumor { has(cell.known, rumor) or not has(cell.needed, rumor) }
  } by {
    overlap(cell.needed, cell.known)
  }
}

proof fn overlap(a: Rumors, b: Rumors) {
  claim ((a & b) != 0) == any rumor: Rumor { has(a, rumor) and has(b, rumor) }
  claim ((a & ~b) != 0) == any rumor: Rumor { has(a, rumor) and not has(b, rumor) }
}

spec fn shifted(rows: Length, columns: Length, spot: Spot, move: Move) -> Spot {
  claim if is_inside(rows, columns, spot) { is_inside(rows, columns, result) }
  claim move.line.holds(result) == move.line.holds(spot)

  if not move.line.holds(spot) { return spot }
  match move.line.axis {
    :row => Spot { ..spot, column: (spot.column + move.distance).floor_mod(columns) }
    :column => Spot { ..spot, row: (spot.row + move.distance).floor_mod(rows) }
  }
}

proof fn shifts_differ(rows: Length, columns: Length, a: Spot, b: Spot, move: Move) {
  require is_inside(rows, columns, a) and is_inside(rows, columns, b)
  claim if a != b {
    shifted(rows, columns, a, move) != shifted(rows, columns, b, move)
  }
}

spec fn slides_to(drawer: Drawer, move: Move, next: Drawer) -> Bool {
  next.rows == drawer.rows
    and next.columns == drawer.columns
    and (every utensil: Utensil { next.spots.has(utensil) == drawer.spots.has(utensil) })
    and every utensil, spot in drawer.spots {
      next.spots[utensil] == shifted(drawer.rows, drawer.columns, spot, move)
    }
}

// Whether every cell has gone where the move takes it, apart from those of the line from `count`
// on.
spec fn is_slid_up_to(sketch: Sketch, cells: [Cell], move: Move, count: Int) -> Bool {
  (rows, columns) = (sketch.rows, sketch.columns)
  cells.size == rows * columns and sketch.cells.size == cells.size and every spot: Spot {
    if is_inside(rows, columns, spot) and (not move.line.holds(spot) or along(move, spot) < count) {
      cells[index_of(rows, columns, shifted(rows, columns, spot, move))]
        == sketch.cells[index_of(rows, columns, spot)]
    }
  }
}

spec fn along(move: Move, spot: Spot) -> Int {
  if move.line.axis == :row { spot.column } else { spot.row }
}

spec fn on_line(move: Move, place: Int) -> Spot {
  require 0 <= place <= Int.max_value()

  if move.line.axis == :row {
    Spot { row: move.line.index, column: place }
  } else {
    Spot { row: place, column: move.line.index }
  }
}

proof fn slide_one_more(sketch: Sketch, cells: [Cell], move: Move, place: Int, from: Int, to: Int) {
  require 0 <= place <= Int.max_value()
    and is_inside(sketch.rows, sketch.columns, on_line(move, place))
  require is_slid_up_to(sketch, cells, move, place)
  require from == index_of(sketch.rows, sketch.columns, on_line(move, place))
  require to == index_of(
    sketch.rows,
    sketch.columns,
    shifted(sketch.rows, sketch.columns, on_line(move, place), move),
  )
  claim is_slid_up_to(sketch, cells.with_item_at(to, sketch.cells[from]), move, place + 1)

  (rows, columns) = (sketch.rows, sketch.columns)
  prove every spot: Spot {
    if is_inside(rows, columns, spot) and spot != on_line(move, place) {
      index_of(rows, columns, shifted(rows, columns, spot, move)) != to
    }
  } by {
    shifts_differ(rows, columns, spot, on_line(move, place), move)
  }
}

// The spot whose cell the move takes to this index.
spec fn source_of(rows: Length, columns: Length, at: Int, move: Move) -> Spot {
  require 0 <= at < rows * columns
  claim is_inside(rows, columns, result)
  claim index_of(rows, columns, shifted(rows, columns, result, move)) == at

  spot = Spot { row: at / columns, column: at % columns }
  prove index_of(rows, columns, spot) == at
  if not move.line.holds(spot) { return spot }
  match move.line.axis {
    :row => Spot { ..spot, column: (spot.column - move.distance).floor_mod(columns) }
    :column => Spot { ..spot, row: (spot.row - move.distance).floor_mod(rows) }
  }
}

proof fn slide_is_depicted(
  sketch: Sketch,
  next: Sketch,
  move: Move,
  level: Level,
  drawer: Drawer,
  next_drawer: Drawer,
  log: [Whisper],
) {
  require depicts(sketch, level, drawer, log) and slides_to(drawer, move, next_drawer)
  require next.rows == sketch.rows and next.columns == sketch.columns
  require is_slid_up_to(sketch, next.cells, move, drawer.length(move.line.axis))
  claim depicts(next, level, next_drawer, log)

  prove every at, cell in next.cells {
    describes(cell, level, log) and is_in_place(next_drawer, cell, at)
  } by {
    source = source_of(drawer.rows, drawer.columns, at, move)
    prove cell == sketch.cells[index_of(drawer.rows, drawer.columns, source)]
  }
}
