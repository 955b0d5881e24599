import ./dead_end { WayBack, dead_end_of, no_win_after_dead_end, was_dead_end }
import ./drawer { Move }
import ./game { Game, leads_to }
import ./nudge { nudged }
import ./solver { is_won_by, needs_at_least, shortest_win }

// Each further move makes a search some 30 times as slow, so it goes past this only while the third
// star may be within reach.
const usual_depth = 3

// A way to win from here, or else how to get back to one.
pub type Hint =
  | slide(move: Move, moves_left: Int)
  | go_back(count: Int)
  | start_over
  | dead_end(WayBack)

pub fn hint_for(game: Game, undos_left: Int) -> Hint? {
  claim (result is none) == (game.outcome() != :playing)

  // A hint only asks for as many Undos as there are, and for a Restart only if they're too few.
  claim if result is some(:go_back(count)) { count <= undos_left }
  claim if result is some(:start_over) { undos_left < game.moves.size - moves_on_track(game) }

  // Nobody is sent back while they can still earn three stars, or by more moves than they've made.
  claim if result is some(:go_back(count)) { 1 <= count <= game.moves.size }
  claim if result is some(:go_back(_) | :start_over) {
    every later: Game {
      if leads_to(game, later) and later.outcome() == :won {
        game.level.stars(later.moves.size) < 3
      }
    }
  }

  // That goes for three stars that would take a nudge too.
  claim if result is some(:go_back(_) | :start_over) {
    nudges_need_at_least(game, game.level.solution.size - game.moves.size + 1)
  }

  // Nor while there's a win in three more moves, with a nudge before them or without.
  claim if result is some(:go_back(_) | :start_over) {
    needs_at_least(game, 4) and nudges_need_at_least(game, 4)
  }

  // Off the solution, its slide begins a way that wins, and no way wins at a lower count.
  claim if result is some(:slide(first, slides)) and moves_on_track(game) < game.moves.size {
    begins_a_best_way(game, first, slides)
  }

  // At a dead end, and nowhere else, it says that the game can't be won, which is true.
  claim (result is some(:dead_end(_)))
    == (game.moves.size >= 1 and was_dead_end(game, game.moves.size))
  claim if result is some(:dead_end(_)) {
    every later: Game {
      if leads_to(game, later) { later.outcome() != :won }
    }
  }

  // It then asks for the Undos that take back the spoiling move and no more, or for a Restart if
  // the last Undo would still leave a dead end.
  claim if result is some(:dead_end(:undo(count))) {
    1 <= count <= min(undos_left, game.moves.size)
      and was_dead_end(game, game.moves.size - count + 1)
      and every m in 1..=game.moves.size - count { not was_dead_end(game, m) }
  }

  claim if result is some(:dead_end(:start_over)) {
    any m in 1..=game.moves.size { m <= game.moves.size - undos_left and was_dead_end(game, m) }
  }

  if game.outcome() != :playing { return none }
  if dead_end_of(game) is some(found) {
    proof no_win_after_dead_end(game, game.moves.size)
    return :dead_end(found.way_back(game.moves.size, undos_left))
  }

  solution = game.level.solution
  on_track = moves_on_track(game)
  if on_track == game.moves.size { return :slide(solution[on_track], solution.size - on_track) }
  depth = max(usual_depth, solution.size - game.moves.size)
  if best_way(game, depth) is some((first, slides)) { return :slide(first, slides) }
  astray = game.moves.size - on_track
  if astray <= undos_left { :go_back(astray) } else { :start_over }
}

// Whether, after any of the different slides that's a nudge, a win takes this many moves or more.
spec fn nudges_need_at_least(game: Game, count: Int) -> Bool {
  every slide in game.drawer().all_moves() {
    if nudged(game, slide) returns some(joined) { needs_at_least(joined, count) }
  }
}

// Whether a way of that many slides begins with this one, and wins at the lowest count. If it
// begins with a nudge, which isn't counted, it has to beat every way that doesn't.
spec fn begins_a_best_way(game: Game, first: Move, slides: Int) -> Bool {
  needs_at_least(game, slides)
    and ((begins_a_win(game, first, slides) and nudges_need_at_least(game, slides))
      or (nudges_to_a_win(game, first, slides - 1) and nudges_need_at_least(game, slides - 1)))
}

spec fn begins_a_win(game: Game, first: Move, count: Int) -> Bool {
  any way: List<Move> {
    way.size == count and way.first() == first and is_won_by(game, way)
  }
}

spec fn nudges_to_a_win(game: Game, slide: Move, count: Int) -> Bool {
  nudged(game, slide) is some(joined)
    and any way: List<Move> { way.size == count and is_won_by(joined, way) }
}

// The first slide of the way that wins at the lowest count, and how many slides it has. It's none
// if every way adds more than `depth` moves.
fn best_way(game: Game, depth: Int) -> (Move, Int)? {
  require game.outcome() == :playing and depth >= 0
  claim if result is some((first, count)) {
    begins_a_best_way(game, first, count)
  } else {
    needs_at_least(game, depth + 1) and nudges_need_at_least(game, depth + 1)
  }

  var best: (Move, Int)? = none, to_beat = depth + 1
  if shortest_win(game, depth) is some(way) {
    best = (way[0], way.size)
    to_beat = way.size
  }

  slides = game.drawer().all_moves()
  for tried, slide in slides {
    invariant 0 <= to_beat and needs_at_least(game, to_beat)
    invariant every i in 0..tried {
      if nudged(game, slides[i]) returns some(joined) { needs_at_least(joined, to_beat) }
    }

    invariant if best is some((first, count)) {
      (count == to_beat and begins_a_win(game, first, count))
        or (count == to_beat + 1
          and needs_at_least(game, count)
          and nudges_to_a_win(game, first, to_beat))
    } else {
      to_beat == depth + 1
    }

    if to_beat == 0 { break }
    joined = nudged(game, slide) else continue
    way = shortest_win(joined, to_beat - 1) else continue
    best = (slide, way.size + 1)
    to_beat = way.size
  }

  best
}

// How many of the first moves match the level's solution. This compares the drawers, since a line
// can reach the same place by going either way round.
fn moves_on_track(game: Game) -> Int {
  claim 0 <= result <= game.moves.size

  ideal = Game.replay(game.level, game.level.solution).drawers
  var count = 0
  while count < game.moves.size and ideal.get(count + 1) == game.drawers[count + 1] { count += 1 }
  count
}
