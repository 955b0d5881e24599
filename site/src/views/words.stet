// The words for a kept game, a dead end's reasons and a spot. remarks.stet has the line's.
import ../rules/cutlery { Rumor, Utensil }
import ../rules/dead_end { dead_end_of }
import ../rules/drawer { Spot }
import ../rules/game { Game }
import ../rules/level { Fact }
import ../rules/reach { Cover, Obstacle, Slip }
import ./scene { Scene }

// Gives "Ada", "Ada and Bea" or "Ada, Bea and Cleo".
pub fn listed(names: [Text]) -> Text {
  if names.size < 2 { return names.join("") }
  "{names[..names.size - 1].join(", ")} and {names[names.size - 1]}"
}

// How a kept game stands, for the menu.
pub fn summary(game: Game) -> Text {
  if game.outcome() == :leaked { return "leaked" }
  if dead_end_of(game) is not none {
    "dead end"
  } else {
    game.moves.size.with_noun("move", "moves")
  }
}

fn names_of(utensils: [Utensil]) -> Text { listed(utensils.map(utensil => "{utensil.called}")) }

pub fn headline(obstacle: Obstacle) -> Text {
  how = if obstacle.reason is :buried(_) { "buried" } else { "tangled" }
  "{obstacle.rumor.title} is {how} for {names_of(obstacle.listeners)}."
}

pub fn explanation(obstacle: Obstacle) -> Text {
  sentences: List<Text> = match obstacle.reason {
    :buried(covers) => ["No spoon knows it."] + covers.map(cover => covering(cover))
    :tangled(slips) => slipping(slips)
  }

  sentences.join(" ")
}

fn covering(cover: Cover) -> Text {
  whose = if cover.fork == :fitz { "his" } else { "her" }
  "{cover.fork.called} has heard it, but {whose} newest is the {cover.newest.name}."
}

// Spoons who would let slip the very same things share a sentence.
fn slipping(slips: [Slip]) -> List<Text> {
  var spoons_by_rumors = Map<List<Rumor>, List<Utensil>>()
  for slip in slips {
    spoons_by_rumors.get_or_insert(slip.rumors, []).push(slip.spoon)
  }

  spoons_by_rumors.map((rumors, spoons) => {
    would = if spoons.size == 1 { "would" } else { "would each" }
    "{names_of(spoons)} {would} let slip {listed(rumors.map(rumor => "the {rumor.name}"))}."
  })
}

// What's at a spot, for someone who can't see the drawing.
pub fn description(scene: Scene, spot: Spot) -> Text {
  place = "Row {spot.row + 1}, column {spot.column + 1}"
  utensil = scene.drawer.utensil_at(spot) else return "{place}: empty."
  known = Rumor.all.filter(rumor => scene.holds(Fact { utensil, rumor }))
  heard = if known.is_empty() { "nothing" } else { listed(known.map(rumor => "{rumor.as_heard}")) }
  newest = scene.on_tines(utensil).map(rumor => " {rumor.title} is newest.") else ""
  "{place}: {utensil.called}, a {utensil.kind.name} who has heard {heard}.{newest}"
}
