// A level's puzzle in writing, so that tests can pin it.
import codec
import sha256 { sha256 }
import ../rules/drawer { Spot }
import ../rules/level { Fact, Level }

fn listed(facts: [Fact]) -> Text {
  facts.map(fact => "{fact.utensil.name} {fact.rumor.name}").join(", ")
}

// All that a saved best depends on: the drawer, who knows, who must learn, who must never hear, and
// the fewest moves.
pub fn puzzle_of(level: Level) -> List<Text> {
  drawer = level.drawer
  rows = List.filled_by(drawer.rows, row => {
    List
      .filled_by(drawer.columns, column => drawer.utensil_at(Spot { row, column })?.name else ".")
      .join(" ")
  })

  [
    rows.join(" / "),
    listed(level.known),
    listed(level.must_learn),
    listed(level.must_never_hear),
    "{level.solution.size} moves",
  ]
}

pub fn fingerprint(levels: [Level]) -> Text {
  codec.hex(sha256(levels.flat_map(level => puzzle_of(level)).join("\n"))[..6])
}
