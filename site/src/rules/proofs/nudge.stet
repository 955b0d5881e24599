// Why a joined move ends where its two slides do.
part of nudge

proof fn whole_turns_add_nothing(a: Int, b: Int, length: Int) {
  require length >= 1
  claim (a % length + b % length).floor_mod(length) == (a + b).floor_mod(length)
}

proof fn ends_where_the_slide_does(game: Game, slide: Move, joined: Game, at_rest: Drawer) {
  spec last = game.moves.size - 1
  spec length = game.drawer().length(slide.line.axis)

  require last >= 0 and joined.moves.size == game.moves.size
  require identical(joined.drawers[last], game.drawers[last])
  require game.moves[last].line == slide.line and joined.moves[last].line == slide.line
  require joined.moves[last].distance.floor_mod(length)
    == (game.moves[last].distance + slide.distance).floor_mod(length)
  require game.drawer().after(slide) returns _ and identical(game.drawer().after(slide), at_rest)

  claim identical(joined.drawer(), at_rest)

  found = game.drawers[last]
  slides_add_up(found, game.moves[last], slide, joined.moves[last])
}

proof fn slides_add_up(drawer: Drawer, first: Move, second: Move, whole: Move) {
  spec length = drawer.length(whole.line.axis)

  require first.line == whole.line and second.line == whole.line
  require whole.distance.floor_mod(length) == (first.distance + second.distance).floor_mod(length)

  claim if drawer.after(first) returns between
      and between.after(second) returns one
      and drawer.after(whole) returns other {
    identical(one, other)
  }

  maps_go_by_entries()
  if drawer.after(first) returns between
      and between.after(second) returns one
      and drawer.after(whole) returns other {
    prove every _, spot in drawer.spots {
      place = if whole.line.axis == :row { spot.column } else { spot.row }
      ((place + first.distance).floor_mod(length) + second.distance).floor_mod(length)
        == (place + whole.distance).floor_mod(length)
    }

    prove one.spots.keys() == other.spots.keys()
    prove every i in 0..one.spots.size { one.spots.entry_list()[i] == other.spots.entry_list()[i] }
    prove one.spots.entry_list() == other.spots.entry_list()
  }
}

proof fn numbering_changes_no_talk(drawer: Drawer, log: [Whisper], a: Int, b: Int) {
  claim if talk(drawer, log, a) returns one and talk(drawer, log, b) returns other {
    come_to_the_same(one, other)
  }

  if talk(drawer, log, a) returns one and talk(drawer, log, b) returns other {
    prove every utensil: Utensil, rumor: Rumor {
      knows(one, utensil, rumor) == knows(other, utensil, rumor)
    }

    prove every fork: Utensil {
      if fork.kind == :fork { newest(one, fork) == newest(other, fork) }
    } by {
      same_news_same_newest(log, one, other, fork)
    }
  }
}

proof fn same_news_same_newest(before: [Whisper], one: [Whisper], other: [Whisper], fork: Utensil) {
  require every rumor: Rumor { knows(one, fork, rumor) == knows(other, fork, rumor) }
  claim if has_right_newest(before, one, fork) and has_right_newest(before, other, fork) {
    newest(one, fork) == newest(other, fork)
  }
}
