import ./dead_end { dead_end_of, no_win_after_dead_end, was_dead_end }
import ./drawer { Move }
import ./game { Game, leads_to }
import ./nudge { nudged }
import ./solver { is_won_by, needs_at_least, shortest_win }
import ./way_back { WayBack }

// Each further move makes a search some 30 times as slow, so it goes past this only while the third
// star may be within reach.
const usual_depth = 3

// The claims below go by that depth, and the README promises three moves.
claim usual_depth == 3

// How a way to win begins. Its count is of slides, so unlike a count of moves, it takes in a nudge.
pub data WayOn { first: Move, slide_count: Int }

// Why a hint sends the player back.
pub type Setback = no_quick_way | dead_end

// A way to win from here, or else how to get back to one.
pub type Hint = go_on(WayOn) | go_back(Setback, WayBack)

pub fn hint_for(game: Game, undos_left: Int) -> Hint? {
  claim (result is none) == (game.outcome() != :playing)

  // A hint only asks for as many Undos as there are, and for a Restart only if they're too few.
  claim if result is some(:go_back(:no_quick_way, :undo(count))) { count <= undos_left }
  claim if result is some(:go_back(:no_quick_way, :start_over)) {
    undos_left < game.moves.size - moves_on_track(game)
  }

  // Nobody is sent back while they can still earn three stars, or by more moves than they've made.
  claim if result is some(:go_back(:no_quick_way, :undo(count))) { 1 <= count <= game.moves.size }
  claim if result is some(:go_back(:no_quick_way, _)) {
    every later: Game {
      if leads_to(game, later) and later.outcome() == :won {
        game.level.stars(later.moves.size) < 3
      }
    }
  }

  // That goes for three stars that would take a nudge too.
  claim if result is some(:go_back(:no_quick_way, _)) {
    nudges_need_at_least(game, game.level.solution.size - game.moves.size + 1)
  }

  // Nor while there's a win within the usual depth, with a nudge before them or without.
  claim if result is some(:go_back(:no_quick_way, _)) {
    needs_at_least(game, usual_depth + 1) and nudges_need_at_least(game, usual_depth + 1)
  }

  // Off the solution, its slide begins a way that wins, and no way wins at a lower count.
  claim if result is some(:go_on(way)) and moves_on_track(game) < game.moves.size {
    begins_a_best_way(game, way.first, way.slide_count)
  }

  // At a dead end, and nowhere else, it says that the game can't be won, which is true.
  claim (result is some(:go_back(:dead_end, _)))
    == (game.moves.size >= 1 and was_dead_end(game, game.moves.size))
  claim if result is some(:go_back(:dead_end, _)) {
    every later: Game {
      if leads_to(game, later) { later.outcome() != :won }
    }
  }

  // It then asks for the Undos that take back the spoiling move and no more, or for a Restart if
  // the last Undo would still leave a dead end.
  claim if result is some(:go_back(:dead_end, :undo(count))) {
    1 <= count <= min(undos_left, game.moves.size)
      and was_dead_end(game, game.moves.size - count + 1)
      and every m in 1..=game.moves.size - count { not was_dead_end(game, m) }
  }

  claim if result is some(:go_back(:dead_end, :start_over)) {
    any m in 1..=game.moves.size { m <= game.moves.size - undos_left and was_dead_end(game, m) }
  }

  if game.outcome() != :playing { return none }
  if dead_end_of(game) is some(found) {
    proof no_win_after_dead_end(game, game.moves.size)
    return :go_back(:dead_end, found.way_back(game.moves.size, undos_left))
  }

  solution = game.level.solution
  on_track = moves_on_track(game)
  if on_track == game.moves.size {
    return :go_on(WayOn { first: solution[on_track], slide_count: solution.size - on_track })
  }

  depth = max(usual_depth, solution.size - game.moves.size)
  if best_way(game, depth) is some(way) { return :go_on(way) }
  :go_back(:no_quick_way, WayBack.over(game.moves.size - on_track, undos_left))
}

// Whether, after any of the different slides that's a nudge, a win takes this many moves or more.
spec fn nudges_need_at_least(game: Game, count: Int) -> Bool {
  every slide in game.drawer().all_moves() {
    if nudged(game, slide) returns some(joined) { needs_at_least(joined, count) }
  }
}

// Whether a way of that many slides begins with this one, and wins at the lowest count. If it
// begins with a nudge, which isn't counted, it has to beat every way that doesn't.
spec fn begins_a_best_way(game: Game, first: Move, slides: Int) -> Bool {
  needs_at_least(game, slides)
    and ((begins_a_win(game, first, slides) and nudges_need_at_least(game, slides))
      or (nudges_to_a_win(game, first, slides - 1) and nudges_need_at_least(game, slides - 1)))
}

spec fn begins_a_win(game: Game, first: Move, count: Int) -> Bool {
  any way: List<Move> {
    way.size == count and way.first() == first and is_won_by(game, way)
  }
}

spec fn nudges_to_a_win(game: Game, slide: Move, count: Int) -> Bool {
  nudged(game, slide) is some(joined)
    and any way: List<Move> { way.size == count and is_won_by(joined, way) }
}

// The way that wins at the lowest count. It's none if every way adds more than `depth` moves.
fn best_way(game: Game, depth: Int) -> WayOn? {
  require game.outcome() == :playing and depth >= 0
  claim if result is some(way) {
    begins_a_best_way(game, way.first, way.slide_count)
  } else {
    needs_at_least(game, depth + 1) and nudges_need_at_least(game, depth + 1)
  }

  // The best way so far, and how many moves it adds. Until there's one, that's one too many.
  var best: WayOn? = none, moves_added = depth + 1
  if shortest_win(game, depth) is some(way) {
    best = WayOn { first: way[0], slide_count: way.size }
    moves_added = way.size
  }

  slides = game.drawer().all_moves()
  for tried, slide in slides {
    invariant 0 <= moves_added and needs_at_least(game, moves_added)
    invariant every i in 0..tried {
      if nudged(game, slides[i]) returns some(joined) { needs_at_least(joined, moves_added) }
    }

    invariant if best is some(WayOn { first, slide_count }) {
      (slide_count == moves_added and begins_a_win(game, first, slide_count))
        or (slide_count == moves_added + 1
          and needs_at_least(game, slide_count)
          and nudges_to_a_win(game, first, moves_added))
    } else {
      moves_added == depth + 1
    }

    if moves_added == 0 { break }
    joined = nudged(game, slide) else continue
    way = shortest_win(joined, moves_added - 1) else continue
    best = WayOn { first: slide, slide_count: way.size + 1 }
    moves_added = way.size
  }

  best
}

// How many of the first moves match the level's solution. This compares the drawers, since a line
// can reach the same place by going either way round.
fn moves_on_track(game: Game) -> Int {
  claim 0 <= result <= game.moves.size

  ideal = Game.replay(game.level, game.level.solution).drawers
  var count = 0
  while count < game.moves.size and ideal.get(count + 1) == game.drawers[count + 1] { count += 1 }
  count
}
