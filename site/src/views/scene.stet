// What the board shows at one moment, worked out without any markup.
import ../rules/chain { leaks }
import ../rules/cutlery { Rumor, Utensil }
import ../rules/drawer { Drawer, Spot }
import ../rules/game { Game, Outcome }
import ../rules/level { Fact, Level }
import ../rules/reach { lost_goals }
import ../rules/whispers { Whisper, as_of, knows, newest }
import ./figure { Mood }
import ./token { Standing }

pub data Scene {
  level: Level,
  drawer: Drawer,
  move_number: Int,
  log: List<Whisper>,
  in_flight: List<Whisper> = [],
  // These three are held back until the talk has been shown.
  out_of_reach: List<Fact>,
  outcome: Outcome = :playing,
  chains: List<List<Whisper>> = [],
}

pub fn Scene.talking(
  game: Game,
  said_before: [Whisper],
  heard: [Whisper],
  in_flight: [Whisper],
) -> Scene {
  Scene {
    level: game.level,
    drawer: game.drawer(),
    move_number: game.moves.size,
    log: heard,
    in_flight,
    out_of_reach: marked_goals(game, said_before),
  }
}

// The drawer as it was when the talk of that move was over.
pub fn Scene.at_rest(game: Game, move_number: Int) -> Scene {
  Scene {
    level: game.level,
    drawer: game.drawers[move_number],
    move_number,
    log: as_of(game.log, move_number),
    out_of_reach: marked_goals(game, as_of(game.log, move_number)),
    outcome: game.outcome(),
    chains: leaks(game),
  }
}

// A leak replaces a dead end's marks, even in its earlier moments.
fn marked_goals(game: Game, log: [Whisper]) -> List<Fact> {
  if game.outcome() == :playing { lost_goals(game.level, log) } else { [] }
}

// Whether there's a leak in which this utensil had no part.
pub fn Scene.is_bystander(self, utensil: Utensil) -> Bool {
  @outcome == :leaked and not @chains.any(chain => chain.any(link => link.listener == utensil))
}

pub fn Scene.holds(self, fact: Fact) -> Bool { knows(@log, fact.utensil, fact.rumor) }

// It's none if the utensil hasn't heard the rumor, and nobody minds whether it does.
pub fn Scene.standing(self, fact: Fact) -> Standing? {
  if @level.must_never_hear.has(fact) {
    return if @holds(fact) { :leaked } else { :banned }
  }

  if @holds(fact) { return :known }
  if @out_of_reach.has(fact) { return :out_of_reach }
  if @level.must_learn.has(fact) { :wanted } else { none }
}

// After a win, a party hat takes its place.
pub fn Scene.on_tines(self, utensil: Utensil) -> Rumor? {
  if utensil.kind == :fork and @outcome != :won { newest(@log, utensil) } else { none }
}

pub fn Scene.mood(self, utensil: Utensil) -> Mood {
  if Rumor.all.any(rumor => @standing(Fact { utensil, rumor }) == :leaked) { return :shocked }
  if @outcome == :won and (utensil != :pip or @level.is_finale) { return :delighted }
  if utensil == :pip { return :dreamy }
  if newest(@log, utensil) is none { return :blank }
  if utensil.kind == :knife { :sealed } else { :sly }
}

// A spoon leans toward one that it nestles with: -1 to the left, 1 to the right, or 0 for neither.
pub fn Scene.lean(self, utensil: Utensil) -> Int {
  spot = @drawer.spots.get(utensil) else return 0
  [-1, 1].sum(side => {
    neighbor = @drawer.utensil_at(Spot { ..spot, column: spot.column + side })
    if neighbor is some(other) and @drawer.nestles(utensil, other) { side } else { 0 }
  })
}
