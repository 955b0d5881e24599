// The best result at each level, which is kept in the browser.
import json { Json }
import storage
import ../levels/chapters { levels }
import ../levels/daily
import ../rules/bests
import ../rules/game { Game }
import ./drawer_ids { is_day_id, level_id }

data Progress { fewest_moves: Map<Text, Int> = Map() }
Progress is Json

live saved = storage.slot("progress", Progress {}, from_text: read_progress)

// Each entry is read by itself, so that a damaged one costs no other. It's none if the text can't
// be read at all.
fn read_progress(text: Str) -> Progress? {
  options = json.Options { allow_duplicates: true, keep_deeper_raw: true }
  document = json.parse_with(text, options) catch _ { return none }
  members = document.at("fewest_moves").as_object() else return json.try_decode<Progress>(text)
  var entries = List<bests.Entry>()
  for member in members {
    entries.push(bests.Entry {
      id: member.name,
      count: whole_number(member.value),
      fewest_possible: fewest_possible(member.name),
    })
  }

  Progress { fewest_moves: bests.sound_ones(entries) }
}

// Unlike `as_int`, this takes 3.0 for 3.
fn whole_number(node: json.Node) -> Int? {
  if node.value() is not :number(_) { return none }
  node.decimal(Int.min_value(), Int.max_value(), 0) catch _ { return none }
}

// An id that isn't known may be a later page's, so its best is kept if any game could earn it.
fn fewest_possible(id: Str) -> Int {
  for i, level in levels {
    if id == level_id(i + 1) { return level.solution.size }
  }

  if is_day_id(id) { daily.move_count } else { 1 }
}

pub fn best(id: Str) -> Int? { @saved.value.fewest_moves.get(id) }

pub fn record_win(id: Str, game: Game) {
  @saved.change(it => bests.record(edit it.fewest_moves, id, game))
}

// For each level in order, which is 0 if it hasn't been won.
pub live stars = List.filled_by(
  levels.size,
  i => best(level_id(i + 1)).map(count => levels[i].stars(count)) else 0,
)

pub live first_unsolved = (@stars.find(0) else 0) + 1
