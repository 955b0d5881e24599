// Why a sketch's bits end a round of talk saying what the real log does.
part of sketch

// All that a real round of talk settles, apart from who told whom.
spec fn is_round(drawer: Drawer, before: [Whisper], after: [Whisper]) -> Bool {
  (every utensil: Utensil, rumor: Rumor {
    knows(after, utensil, rumor)
      == if drawer.is_nestled(utensil) {
        group_knows(drawer, before, utensil, rumor)
      } else {
        knows(before, utensil, rumor) or is_told(drawer, before, utensil, rumor)
      }
  })
    and every fork: Utensil {
      if fork.kind == :fork { has_right_newest(before, after, fork) }
    }
}

spec fn is_told(drawer: Drawer, before: [Whisper], listener: Utensil, rumor: Rumor) -> Bool {
  any teller: Utensil {
    drawer.touches(teller, listener) and has_to_tell(drawer, before, teller, rumor)
  }
}

proof fn turn_is_slide_and_round(game: Game, m: Int, move: Move) {
  require 0 <= m < game.moves.size and are_alike(game.drawers[m], move, game.moves[m])
  claim game.drawers[m].can_slide(move) and slides_to(game.drawers[m], move, game.drawers[m + 1])
  claim is_round(game.drawers[m + 1], as_of(game.log, m), as_of(game.log, m + 1))

  drawer = game.drawers[m]
  prove is_turn(
    game.level,
    drawer,
    as_of(game.log, m),
    game.moves[m],
    m + 1,
    game.drawers[m + 1],
    as_of(game.log, m + 1),
  )
  prove every _, spot in drawer.spots {
    shifted(drawer.rows, drawer.columns, spot, move)
      == shifted(drawer.rows, drawer.columns, spot, game.moves[m])
  } by {
    either_way_round(
      along(move, spot),
      move.distance,
      game.moves[m].distance,
      drawer.length(move.line.axis),
    )
  }
}

proof fn either_way_round(place: Int, a: Int, b: Int, length: Length) {
  require a.floor_mod(length) == b.floor_mod(length)
  claim (place + a).floor_mod(length) == (place + b).floor_mod(length)
}

// Which cells are neighbors.

spec fn are_within(pairs: [(Int, Int)], size: Int) -> Bool {
  every pair in pairs { 0 <= pair.0 < pair.1 < size }
}

// Whether cell `b` is just right of cell `a`, or just below it.
spec fn is_next(columns: Length, a: Int, b: Int) -> Bool {
  (a == b - 1 and b % columns > 0) or a == b - columns
}

spec fn lists_neighbors(cells: [Cell], columns: Length, pairs: [(Int, Int)], count: Int) -> Bool {
  every a: Int, b: Int {
    pairs.has((a, b))
      == (0 <= a < b < count
        and b < cells.size
        and is_next(columns, a, b)
        and cells[a].kind is not none
        and cells[b].kind is not none)
  }
}

proof fn next_is_beside(rows: Length, columns: Length, a: Spot, b: Spot) {
  require is_inside(rows, columns, a) and is_inside(rows, columns, b)
  claim is_next(columns, index_of(rows, columns, a), index_of(rows, columns, b))
    == ((a.row == b.row and a.column + 1 == b.column)
      or (a.column == b.column and a.row + 1 == b.row))
}

// Whether the pairs are just the cells of the utensils that touch.
spec fn are_touching(cells: [Cell], pairs: [(Int, Int)], drawer: Drawer) -> Bool {
  are_within(pairs, cells.size)
    and (every pair in pairs {
      cells[pair.0].who is some(a)
        and cells[pair.1].who is some(b)
        and drawer.touches(a, b)
        and drawer.touches(b, a)
    })
    and every a: Utensil, b: Utensil {
      if drawer.touches(a, b) {
        any pair in pairs {
          (cells[pair.0].who == a and cells[pair.1].who == b)
            or (cells[pair.0].who == b and cells[pair.1].who == a)
        }
      }
    }
}

proof fn pairs_touch(
  cells: [Cell],
  pairs: [(Int, Int)],
  drawer: Drawer,
  level: Level,
  log: [Whisper],
) {
  require is_laid_out(cells, drawer) and every cell in cells { describes(cell, level, log) }
  require are_within(pairs, cells.size)
    and lists_neighbors(cells, drawer.columns, pairs, cells.size)
  claim are_touching(cells, pairs, drawer)

  (rows, columns) = (drawer.rows, drawer.columns)
  prove every pair in pairs {
    cells[pair.0].who is some(a)
      and cells[pair.1].who is some(b)
      and drawer.touches(a, b)
      and drawer.touches(b, a)
  } by {
    // Each cell of a pair holds someone, and their spots are side by side as their cells are.
    prove is_in_place(drawer, cells[pair.0], pair.0) and is_in_place(drawer, cells[pair.1], pair.1)
    if cells[pair.0].who is some(a) and cells[pair.1].who is some(b) {
      next_is_beside(rows, columns, drawer.spots[a], drawer.spots[b])
    }
  }

  prove every a: Utensil, b: Utensil {
    if drawer.touches(a, b) {
      any pair in pairs {
        (cells[pair.0].who == a and cells[pair.1].who == b)
          or (cells[pair.0].who == b and cells[pair.1].who == a)
      }
    }
  } by {
    next_is_beside(rows, columns, drawer.spots[a], drawer.spots[b])
    (here, there) =
      (index_of(rows, columns, drawer.spots[a]), index_of(rows, columns, drawer.spots[b]))
    prove pairs.has((here, there)) or pairs.has((there, here))
  }
}

// Pooling.

spec fn is_nest(cells: [Cell], pair: (Int, Int)) -> Bool {
  0 <= pair.0 < pair.1 < cells.size
    and cells[pair.0].kind == :spoon
    and cells[pair.1].kind == :spoon
}

// Whether one of the first `count` pairs nestles this cell with another.
spec fn is_in_nest(cells: [Cell], pairs: [(Int, Int)], count: Int, at: Int) -> Bool {
  any i in 0..min(count, pairs.size) {
    is_nest(cells, pairs[i]) and (pairs[i].0 == at or pairs[i].1 == at)
  }
}

spec fn are_level(cells: [Cell], pairs: [(Int, Int)], count: Int) -> Bool {
  every i in 0..min(count, pairs.size) {
    if is_nest(cells, pairs[i]) { cells[pairs[i].0].known == cells[pairs[i].1].known }
  }
}

spec fn only_learns(before: [Cell], after: [Cell]) -> Bool {
  after.size == before.size and every at in 0..before.size {
    identical(after[at], Cell { ..before[at], known: after[at].known }) and every rumor: Rumor {
      if has(before[at].known, rumor) { has(after[at].known, rumor) }
    }
  }
}

// Whether the rumor is only in cells that are marked.
spec fn keeps_to(cells: [Cell], rumor: Rumor, marks: [Bool]) -> Bool {
  marks.size == cells.size and every at in 0..cells.size {
    if has(cells[at].known, rumor) { marks[at] }
  }
}

spec fn splits_no_nest(cells: [Cell], pairs: [(Int, Int)], marks: [Bool]) -> Bool {
  marks.size == cells.size and every pair in pairs {
    if is_nest(cells, pair) { marks[pair.0] == marks[pair.1] }
  }
}

// Whether each rumor has stayed within any set of whole groups that held it.
spec fn adds_nothing_needless(before: [Cell], after: [Cell], pairs: [(Int, Int)]) -> Bool {
  every rumor: Rumor, marks: List<Bool> {
    if splits_no_nest(before, pairs, marks) and keeps_to(before, rumor, marks) {
      keeps_to(after, rumor, marks)
    }
  }
}

spec fn room_to_learn(cells: [Cell]) -> Int {
  claim result >= 0

  cells.sum(cell => 255 - Int(cell.known))
}

// Whether each cell has just the union of what its group knew.
spec fn is_pooled(cells: [Cell], drawer: Drawer, log: [Whisper]) -> Bool {
  every cell in cells {
    if cell.who is some(utensil) {
      every rumor: Rumor {
        has(cell.known, rumor) == group_knows(drawer, log, utensil, rumor)
      }
    } else {
      cell.known == 0
    }
  }
}

proof fn pool_is_union(
  cells: List<Cell>,
  pooled: [Cell],
  pairs: [(Int, Int)],
  drawer: Drawer,
  level: Level,
  log: [Whisper],
) {
  require is_laid_out(cells, drawer) and every cell in cells { describes(cell, level, log) }
  require are_touching(cells, pairs, drawer)
  require only_learns(cells, pooled)
    and adds_nothing_needless(cells, pooled, pairs)
    and are_level(pooled, pairs, pairs.size)
  claim is_pooled(pooled, drawer, log)

  prove every at in 0..pooled.size {
    every rumor: Rumor {
      if has(pooled[at].known, rumor) {
        cells[at].who is some(utensil) and group_knows(drawer, log, utensil, rumor)
      }
    }
  } by {
    marks =
      cells.map(cell => cell.who is some(utensil) and group_knows(drawer, log, utensil, rumor))
    prove every a: Utensil, b: Utensil {
      if drawer.nestles(a, b) and group_knows(drawer, log, a, rumor) {
        group_knows(drawer, log, b, rumor)
      }
    } by {
      shares_group(drawer, log, a, b, rumor)
    }

    prove every a: Utensil {
      if knows(log, a, rumor) { group_knows(drawer, log, a, rumor) }
    } by {
      alone_or_not(drawer, log, a, rumor)
    }

    prove splits_no_nest(cells, pairs, marks)
    prove keeps_to(cells, rumor, marks)
    marked: List<Bool> = marks
    prove keeps_to(pooled, rumor, marked)
  }

  prove every a: Utensil, b: Utensil {
    if drawer.nestles(a, b) { known_by(pooled, drawer, a) == known_by(pooled, drawer, b) }
  }

  prove every member: Utensil, spoon: Utensil, steps: Steps {
    if is_within(drawer, member, spoon, steps.count) {
      known_by(pooled, drawer, member) == known_by(pooled, drawer, spoon)
        and drawer.spots.has(member) == drawer.spots.has(spoon)
    }
  } by {
    group_is_level(pooled, drawer, member, spoon, steps.count)
  }

  prove every utensil, _ in drawer.spots {
    every rumor: Rumor {
      if knows(log, utensil, rumor) { has(known_by(pooled, drawer, utensil), rumor) }
    }
  }

  prove every utensil, _ in drawer.spots {
    every rumor: Rumor {
      if group_knows(drawer, log, utensil, rumor) { has(known_by(pooled, drawer, utensil), rumor) }
    }
  }

  prove every at in 0..pooled.size {
    if cells[at].who is none { pooled[at].known == 0 }
  } by {
    overlap(pooled[at].known, pooled[at].known)
  }
}

spec fn known_by(cells: [Cell], drawer: Drawer, utensil: Utensil) -> Rumors {
  spot = drawer.spots.get(utensil) else return 0
  cells.get(index_of(drawer.rows, drawer.columns, spot))?.known else 0
}

proof fn group_is_level(cells: [Cell], drawer: Drawer, from: Utensil, to: Utensil, steps: Int) {
  require every a: Utensil, b: Utensil {
    if drawer.nestles(a, b) { known_by(cells, drawer, a) == known_by(cells, drawer, b) }
  }

  claim if is_within(drawer, from, to, steps) {
    known_by(cells, drawer, from) == known_by(cells, drawer, to)
      and drawer.spots.has(from) == drawer.spots.has(to)
  }

  decreases max(steps, 0)

  if steps > 0 {
    prove every via: Utensil {
      if is_within(drawer, from, via, steps - 1) {
        known_by(cells, drawer, from) == known_by(cells, drawer, via)
          and drawer.spots.has(from) == drawer.spots.has(via)
      }
    } by {
      group_is_level(cells, drawer, from, via, steps - 1)
    }
  }
}

// Everyone is in their own group, and whoever isn't nestled is all of it.
proof fn alone_or_not(drawer: Drawer, log: [Whisper], utensil: Utensil, rumor: Rumor) {
  claim if knows(log, utensil, rumor) { group_knows(drawer, log, utensil, rumor) }
  claim if not drawer.is_nestled(utensil) and group_knows(drawer, log, utensil, rumor) {
    knows(log, utensil, rumor)
  }
}

// Listening.

spec fn is_overheard(cells: [Cell], pairs: [(Int, Int)], count: Int, heard: [Rumors]) -> Bool {
  heard.size == cells.size and are_within(pairs, cells.size) and every at in 0..cells.size {
    every rumor: Rumor {
      has(heard[at], rumor) == any i in 0..min(count, pairs.size) {
        (pairs[i].0 == at and has(cells[pairs[i].1].tells(), rumor))
          or (pairs[i].1 == at and has(cells[pairs[i].0].tells(), rumor))
      }
    }
  }
}

spec fn has_listened(before: Cell, after: Cell, heard: Rumors) -> Bool {
  news = heard & ~before.known
  identical(after, Cell { ..before, known: before.known | heard, newest: after.newest })
    and if before.kind == :fork and news != 0 {
      after.newest != 0
        and after.newest & (after.newest - 1) == 0
        and after.newest <= news
        and Int(news) < 2 * Int(after.newest)
    } else {
      after.newest == before.newest
    }
}

proof fn listener_is_described(
  cell: Cell,
  pooled: Cell,
  last: Cell,
  heard: Rumors,
  level: Level,
  before: [Whisper],
  after: [Whisper],
  utensil: Utensil,
) {
  require cell.who == utensil and describes(cell, level, before)
  require identical(pooled, Cell { ..cell, known: pooled.known })
    and has_listened(pooled, last, heard)
  require every rumor: Rumor {
    knows(after, utensil, rumor) == (has(pooled.known, rumor) or has(heard, rumor))
  }

  require if utensil.kind == :fork {
    has_right_newest(before, after, utensil)
      and every rumor: Rumor { has(pooled.known, rumor) == knows(before, utensil, rumor) }
  }

  claim describes(last, level, after)

  prove every rumor: Rumor { has(last.known, rumor) == knows(after, utensil, rumor) }

  if utensil.kind == :fork {
    news = heard & ~pooled.known
    overlap(heard, pooled.known)
    prove every rumor: Rumor { has(news, rumor) == learns(before, after, utensil, rumor) }
    if news != 0 and newest(after, utensil) is some(latest) { top_bit(news, last.newest, latest) }
  }
}

proof fn top_bit(news: Rumors, top: Rumors, latest: Rumor) {
  require top != 0 and top & (top - 1) == 0 and top <= news and Int(news) < 2 * Int(top)
  require has(news, latest) and every rumor: Rumor {
    if has(news, rumor) { Int(rumor) <= Int(latest) }
  }

  claim every rumor: Rumor { has(top, rumor) == (rumor == latest) }
}

proof fn hears_neighbors(
  cells: [Cell],
  pooled: [Cell],
  pairs: [(Int, Int)],
  heard: [Rumors],
  drawer: Drawer,
  log: [Whisper],
  at: Int,
  listener: Utensil,
  rumor: Rumor,
) {
  require pooled.size == cells.size and are_touching(cells, pairs, drawer)
  require is_overheard(pooled, pairs, pairs.size, heard)
  require 0 <= at < cells.size
    and every other in 0..cells.size { (cells[other].who == listener) == (other == at) }
  require every other in 0..cells.size {
    if cells[other].who is some(teller) {
      has(pooled[other].tells(), rumor) == has_to_tell(drawer, log, teller, rumor)
    }
  }

  claim has(heard[at], rumor) == is_told(drawer, log, listener, rumor)

  prove every pair in pairs {
    if (pair.0 == at and has(pooled[pair.1].tells(), rumor))
        or (pair.1 == at and has(pooled[pair.0].tells(), rumor)) {
      is_told(drawer, log, listener, rumor)
    }
  }

  prove every teller: Utensil {
    if drawer.touches(teller, listener) and has_to_tell(drawer, log, teller, rumor) {
      has(heard[at], rumor)
    }
  }
}

proof fn round_is_depicted(
  cells: [Cell],
  pooled: [Cell],
  last: [Cell],
  pairs: [(Int, Int)],
  nestled: [Bool],
  heard: [Rumors],
  drawer: Drawer,
  level: Level,
  before: [Whisper],
  after: [Whisper],
) {
  require is_laid_out(cells, drawer) and every cell in cells { describes(cell, level, before) }
  require are_touching(cells, pairs, drawer) and is_round(drawer, before, after)
  require only_learns(cells, pooled) and is_pooled(pooled, drawer, before)
  require nestled.size == cells.size
    and every at in 0..cells.size { nestled[at] == is_in_nest(cells, pairs, pairs.size, at) }
  require is_overheard(pooled, pairs, pairs.size, heard)
  require last.size == cells.size and every at in 0..cells.size {
    has_listened(pooled[at], last[at], if nestled[at] { 0 } else { heard[at] })
  }

  claim is_laid_out(last, drawer) and every cell in last { describes(cell, level, after) }

  prove every at in 0..cells.size { last[at].who == cells[at].who }

  prove every at in 0..cells.size { describes(last[at], level, after) } by {
    if cells[at].who is some(utensil) {
      prove every other in 0..cells.size {
        if cells[other].who == utensil { other == at }
      }

      prove nestled[at] == drawer.is_nestled(utensil)
      prove every rumor: Rumor {
        has(heard[at], rumor) == is_told(drawer, before, utensil, rumor)
      } by {
        hears_neighbors(cells, pooled, pairs, heard, drawer, before, at, utensil, rumor)
      }

      prove every rumor: Rumor {
        if not nestled[at] {
          has(pooled[at].known, rumor) == knows(before, utensil, rumor)
        }
      } by {
        alone_or_not(drawer, before, utensil, rumor)
      }

      listener_is_described(
        cells[at],
        pooled[at],
        last[at],
        if nestled[at] { 0 } else { heard[at] },
        level,
        before,
        after,
        utensil,
      )
    } else {
      prove every rumor: Rumor { not has(heard[at], rumor) }
    }
  }
}
