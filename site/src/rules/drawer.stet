// Where everyone lies, and how a move shifts them. Nothing here knows about rumors.
import json { Json }
import ./cutlery { Utensil }

pub data Spot { row: Int, column: Int }

pub type Axis = row | column

// A row or a column, counted from 0 at the top left.
pub data Line { axis: Axis, index: Int }

// A positive distance slides a row to the right, or a column down.
pub data Move { line: Line, distance: Int }
pub Move is Json

pub fn row(index: Int, distance: Int) -> Move {
  Move { line: Line { axis: :row, index }, distance }
}

pub fn column(index: Int, distance: Int) -> Move {
  Move { line: Line { axis: :column, index }, distance }
}

pub type Length = Int where it >= 1

pub type Drawer {
  pub readonly rows: Length,
  pub readonly columns: Length,
  pub readonly spots: Map<Utensil, Spot>,
}
  // Nobody falls out of the drawer, and nobody lands on anyone else.
  claim every _, spot in @spots { 0 <= spot.row < @rows and 0 <= spot.column < @columns }
  claim every a, here in @spots {
    every b, there in @spots { a == b or here != there }
  }

pub fn Drawer.new(rows: Length, columns: Length) -> Drawer {
  Drawer { rows, columns, spots: Map() }
}

// Reads a plan such as ["ada . pip", ". fern ."], in which a dot is an empty spot.
pub fn Drawer.from_plan(plan: [Str]) -> Drawer {
  var drawer = Drawer(plan.size, plan[0].words().list().size)
  for row, names in plan {
    for column, name in names.words().list() {
      if name == "." { continue }
      utensil = Utensil.from_name(name) else panic("nobody is called {name}")

      // allow(slow-guard): a plan has a dozen names at most.
      drawer.put(utensil, Spot { row, column })
    }
  }

  drawer
}

pub fn Drawer.put(edit self, utensil: Utensil, spot: Spot) {
  require 0 <= spot.row < @rows and 0 <= spot.column < @columns
  require not @spots.has(utensil) and @spots.all((_, taken) => taken != spot)

  @spots[utensil] = spot
}

pub fn Drawer.utensil_at(self, spot: Spot) -> Utensil? {
  for utensil, taken in @spots {
    if taken == spot { return utensil }
  }

  none
}

// How many spots there are along a row, or along a column.
pub fn Drawer.length(self, axis: Axis) -> Length {
  if axis == :row { @columns } else { @rows }
}

// How many rows there are, or how many columns.
pub fn Drawer.line_count(self, axis: Axis) -> Length {
  if axis == :row { @rows } else { @columns }
}

pub fn Spot.line(self, axis: Axis) -> Line {
  Line { axis, index: if axis == :row { @row } else { @column } }
}

// The move that takes this spot to the other, if they share a line.
pub fn Spot.move_to(self, other: Spot) -> Move? {
  if other.row == @row { return row(@row, other.column - @column) }
  if other.column == @column { column(@column, other.row - @row) } else { none }
}

pub fn Line.holds(self, spot: Spot) -> Bool { spot.line(@axis) == self }

// Whether the move takes its line all the way round, or nowhere.
pub fn Drawer.is_full_turn(self, move: Move) -> Bool {
  move.distance.floor_mod(@length(move.line.axis)) == 0
}

// Whether the move slides one of this drawer's own lines to somewhere new.
pub fn Drawer.can_slide(self, move: Move) -> Bool {
  0 <= move.line.index < @line_count(move.line.axis) and not @is_full_turn(move)
}

// Whether the two moves take the same line to the same place, by either way round.
pub spec fn are_alike(drawer: Drawer, a: Move, b: Move) -> Bool {
  a.line == b.line
    and a.distance.floor_mod(drawer.length(a.line.axis))
      == b.distance.floor_mod(drawer.length(a.line.axis))
}

// Every different move, each by its shorter way round.
pub fn Drawer.all_moves(self) -> List<Move> {
  claim terminates
  claim every move in result { @can_slide(move) }
  claim every move: Move {
    if @can_slide(move) {
      any listed in result { are_alike(self, listed, move) }
    }
  }

  @moves_along(:row) + @moves_along(:column)
}

fn Drawer.moves_along(self, axis: Axis) -> List<Move> {
  claim every move in result { @can_slide(move) }
  claim every move: Move {
    if move.line.axis == axis and @can_slide(move) {
      any listed in result { are_alike(self, listed, move) }
    }
  }

  length = @length(axis)
  var moves = List<Move>()
  for index in 0..@line_count(axis) {
    for ahead in 1..length {
      invariant every move: Move {
        if move.line.axis == axis
            and @can_slide(move)
            and (move.line.index < index
              or (move.line.index == index and move.distance.floor_mod(length) < ahead)) {
          any listed in moves { are_alike(self, listed, move) }
        }
      }

      distance = if ahead * 2 <= length { ahead } else { ahead - length }
      prove distance.floor_mod(length) == ahead
      moves.push(Move { line: Line { axis, index }, distance })
    }
  }

  moves
}

// Where the move takes whatever lies at `spot`.
pub fn Drawer.destination(self, spot: Spot, move: Move) -> Spot {
  if not move.line.holds(spot) { return spot }
  match move.line.axis {
    :row => Spot { ..spot, column: wrap(spot.column, move.distance, @columns) }
    :column => Spot { ..spot, row: wrap(spot.row, move.distance, @rows) }
  }
}

fn wrap(place: Int, distance: Int, length: Length) -> Int {
  require 0 <= place < length
  claim result == (place + distance).floor_mod(length)

  ahead = place + distance.floor_mod(length)
  if ahead < length { ahead } else { ahead - length }
}

pub fn Drawer.after(self, move: Move) -> Drawer {
  claim result.rows == @rows and result.columns == @columns
  claim every utensil: Utensil { result.spots.has(utensil) == @spots.has(utensil) }
  claim result.spots.keys() == @spots.keys()

  // The line shifts by the distance and wraps at its ends, and the rest of the drawer stays put.
  claim every utensil, spot in @spots {
    result.spots[utensil]
      == if move.line == Line { axis: :row, index: spot.row } {
        Spot { row: spot.row, column: (spot.column + move.distance).floor_mod(@columns) }
      } else if move.line == Line { axis: :column, index: spot.column } {
        Spot { row: (spot.row + move.distance).floor_mod(@rows), column: spot.column }
      } else {
        spot
      }
  }

  var spots = copy @spots
  for _, edit spot in spots { spot = @destination(spot, move) }
  Drawer { rows: @rows, columns: @columns, spots }
}

// Lines wrap as they slide, but the two ends of a line don't touch, and nor do corners.
pub fn Spot.is_beside(self, other: Spot) -> Bool {
  claim result == ((@row - other.row).abs() + (@column - other.column).abs() == 1)

  (@row == other.row and (@column - other.column).abs() == 1)
    or (@column == other.column and (@row - other.row).abs() == 1)
}

pub fn Drawer.touches(self, a: Utensil, b: Utensil) -> Bool {
  claim result == (@spots.has(a) and @spots.has(b) and @spots[a].is_beside(@spots[b]))

  here = @spots.get(a) else return false
  there = @spots.get(b) else return false
  here.is_beside(there)
}

pub fn Drawer.nestles(self, a: Utensil, b: Utensil) -> Bool {
  a.kind == :spoon and b.kind == :spoon and @touches(a, b)
}

pub fn Drawer.is_nestled(self, utensil: Utensil) -> Bool {
  Utensil.all.any(other => @nestles(utensil, other))
}
