// All that the line under the drawer may say, and what comes first.
import ../rules/cutlery { Rumor }
import ../rules/dead_end { DeadEnd }
import ../rules/drawer { Axis }
import ../rules/game { Game }
import ../rules/hint { Hint, Setback, WayOn }
import ../rules/sitting { Taken }
import ../rules/way_back { WayBack }
import ../rules/whispers { Whisper }
import ../state/session { Memory }
import ./words { listed }

// A hint comes first, and then a moment that was picked. With neither, it tells of the latest move.
pub fn remark_on(
  game: Game,
  hint: Hint?,
  recalled: Memory?,
  taken: Taken?,
  dead_end: DeadEnd?,
) -> Text {
  if hint is some(given) { return advice(given) }
  if recalled is some(memory) { return caption(memory) }
  var said = news(game)
  if taken == :nudge { said += " Still move {game.moves.size}." }
  if taken == :parted_by_talk {
    said += " That’s a new move, since the stop on the way changed the talk."
  }

  if dead_end is some(found) { said += " It’s a dead end since move {found.spoiling_move}." }
  said
}

// What was heard on the latest move.
fn news(game: Game) -> Text {
  if game.moves.is_empty() { return "Drag any row or column, as far as you like." }
  latest = game.log.filter(whisper => whisper.move_number == game.moves.size)
  if latest.is_empty() { return "Nobody heard anything new." }
  Rumor.all
    .filter_map(rumor => {
      names: List<Text> = latest.filter(it => it.rumor == rumor).map(it => "{it.listener.called}")
      if names.is_empty() { none } else { some("{listed(names)} heard {rumor.as_heard}.") }
    })
    .join(" ")
}

fn caption(memory: Memory) -> Text {
  match memory {
    :link(link) => recollection(link)
    :spoiling(move_number) =>
      "This is the drawer just after move {move_number}, which led to the dead end."
  }
}

// One link of a chain, in a sentence, which is also the label of its face on a leak's card.
pub fn recollection(link: Whisper) -> Text {
  listener = link.listener.called
  teller = link.teller else return "{listener} knew from the start."
  how = match (teller.kind, link.listener.kind) {
    (:spoon, :spoon) => "{listener} nestled with {teller.called}"
    (:fork, _) => "{teller.called} passed it on to {listener}"
    else => "{listener} overheard {teller.called}"
  }

  "On move {link.move_number}, {how}."
}

fn advice(hint: Hint) -> Text {
  match hint {
    :go_on(way) => how_to_go_on(way)
    :go_back(setback, way) => "{why_go_back(setback)} {how_to_go_back(way)} and ask again."
  }
}

fn how_to_go_on(way: WayOn) -> Text {
  (line, distance, more) = (way.first.line, way.first.distance, way.slide_count - 1)
  how_far = "{direction(line.axis, distance > 0)} by {distance.abs()}"
  rest = if more == 0 { "you’re done" } else { "you can finish in {more} more" }
  "Slide {line.axis.name} {line.index + 1} {how_far}, and {rest}."
}

table direction(axis: Axis, is_forward: Bool) -> Str {
  :row    | true  => "right"
  :row    | false => "left"
  :column | true  => "down"
  :column | false => "up"
}

table why_go_back(setback: Setback) -> Str {
  :no_quick_way => "There’s no quick way from here."
  :dead_end     => "This game can’t be won."
}

fn how_to_go_back(way: WayBack) -> Text {
  match way {
    :undo(count) => "Undo {count.with_noun("move", "moves")}"
    :start_over => "Restart"
  }
}
