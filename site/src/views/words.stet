// The sentences that the page says about a game.
import ../rules/cutlery { Rumor, Utensil }
import ../rules/dead_end { dead_end_of }
import ../rules/drawer { Axis, Spot }
import ../rules/game { Game }
import ../rules/hint { Hint, Setback, WayOn }
import ../rules/level { Fact }
import ../rules/reach { Cover, Obstacle, Slip }
import ../rules/way_back { WayBack }
import ../rules/whispers { Whisper }
import ./scene { Scene }

// Gives "Ada", "Ada and Bea" or "Ada, Bea and Cleo".
pub fn listed(names: [Text]) -> Text {
  if names.size < 2 { return names.join("") }
  "{names[..names.size - 1].join(", ")} and {names[names.size - 1]}"
}

// What was heard on the latest move.
pub fn news(game: Game) -> Text {
  if game.moves.is_empty() { return "Drag any row or column, as far as you like." }
  latest = game.log.filter(whisper => whisper.move_number == game.moves.size)
  if latest.is_empty() { return "Nobody heard anything new." }
  Rumor.all
    .filter_map(rumor => {
      names: List<Text> = latest.filter(it => it.rumor == rumor).map(it => "{it.listener.called}")
      if names.is_empty() { none } else { some("{listed(names)} heard {rumor.as_heard}.") }
    })
    .join(" ")
}

// How a kept game stands, for the menu.
pub fn summary(game: Game) -> Text {
  if game.outcome() == :leaked { return "leaked" }
  if dead_end_of(game) is not none {
    "dead end"
  } else {
    game.moves.size.with_noun("move", "moves")
  }
}

// One link of a chain, in a sentence.
pub fn recollection(link: Whisper) -> Text {
  listener = link.listener.called
  teller = link.teller else return "{listener} knew from the start."
  how = match (teller.kind, link.listener.kind) {
    (:spoon, :spoon) => "{listener} nestled with {teller.called}"
    (:fork, _) => "{teller.called} passed it on to {listener}"
    else => "{listener} overheard {teller.called}"
  }

  "On move {link.move_number}, {how}."
}

fn names_of(utensils: [Utensil]) -> Text { listed(utensils.map(utensil => "{utensil.called}")) }

pub fn headline(obstacle: Obstacle) -> Text {
  how = if obstacle.reason is :buried(_) { "buried" } else { "tangled" }
  "{obstacle.rumor.title} is {how} for {names_of(obstacle.listeners)}."
}

pub fn explanation(obstacle: Obstacle) -> Text {
  sentences: List<Text> = match obstacle.reason {
    :buried(covers) => ["No spoon knows it."] + covers.map(cover => covering(cover))
    :tangled(slips) => slipping(slips)
  }

  sentences.join(" ")
}

fn covering(cover: Cover) -> Text {
  whose = if cover.fork == :fitz { "his" } else { "her" }
  "{cover.fork.called} has heard it, but {whose} newest is the {cover.newest.name}."
}

// Spoons who would let slip the very same things share a sentence.
fn slipping(slips: [Slip]) -> List<Text> {
  var spoons_by_rumors = Map<List<Rumor>, List<Utensil>>()
  for slip in slips {
    spoons_by_rumors.get_or_insert(slip.rumors, []).push(slip.spoon)
  }

  spoons_by_rumors.map((rumors, spoons) => {
    would = if spoons.size == 1 { "would" } else { "would each" }
    "{names_of(spoons)} {would} let slip {listed(rumors.map(rumor => "the {rumor.name}"))}."
  })
}

// What's at a spot, for someone who can't see the drawing.
pub fn description(scene: Scene, spot: Spot) -> Text {
  place = "Row {spot.row + 1}, column {spot.column + 1}"
  utensil = scene.drawer.utensil_at(spot) else return "{place}: empty."
  known = Rumor.all.filter(rumor => scene.holds(Fact { utensil, rumor }))
  heard = if known.is_empty() { "nothing" } else { listed(known.map(rumor => "{rumor.as_heard}")) }
  newest = scene.on_tines(utensil).map(rumor => " {rumor.title} is newest.") else ""
  "{place}: {utensil.called}, a {utensil.kind.name} who has heard {heard}.{newest}"
}

pub fn advice(hint: Hint) -> Text {
  match hint {
    :go_on(way) => how_to_go_on(way)
    :go_back(setback, way) => "{why_go_back(setback)} {how_to_go_back(way)} and ask again."
  }
}

fn how_to_go_on(way: WayOn) -> Text {
  (line, distance, more) = (way.first.line, way.first.distance, way.slide_count - 1)
  how_far = "{direction(line.axis, distance > 0)} by {distance.abs()}"
  rest = if more == 0 { "you’re done" } else { "you can finish in {more} more" }
  "Slide {line.axis.name} {line.index + 1} {how_far}, and {rest}."
}

table direction(axis: Axis, is_forward: Bool) -> Str {
  :row    | true  => "right"
  :row    | false => "left"
  :column | true  => "down"
  :column | false => "up"
}

table why_go_back(setback: Setback) -> Str {
  :no_quick_way => "There’s no quick way from here."
  :dead_end     => "This game can’t be won."
}

fn how_to_go_back(way: WayBack) -> Text {
  match way {
    :undo(count) => "Undo {count.with_noun("move", "moves")}"
    :start_over => "Restart"
  }
}
