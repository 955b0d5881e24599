import random
import ./level { Level }

fn random_level(edit rng: random.Rng) -> Level {
  var drawer = Drawer(rng.between(2, 4), rng.between(2, 5))
  for utensil in Utensil.all {
    spot = Spot { row: rng.below(drawer.rows), column: rng.below(drawer.columns) }
    if drawer.utensil_at(spot) is none { drawer.put(utensil, spot) }
  }

  all_facts =
    drawer.spots.keys().flat_map(utensil => Rumor.all.map(rumor => Fact { utensil, rumor }))
  Level {
    title: "",
    tip: "",
    known: rng.sample(all_facts, 6),
    must_learn: rng.sample(all_facts, 4),
    must_never_hear: rng.sample(all_facts, 1),
    drawer,
    solution: [],
  }
}

// All that a sketch stores. It has no `==` of its own, since its cells have a field for proofs.
fn contents(sketch: Sketch) -> (Int, Int, List<(Kind?, u8, u8, u8, u8)>) {
  cells: List<(Kind?, u8, u8, u8, u8)> =
    sketch.cells.map(it => (it.kind, it.known, it.newest, it.needed, it.forbidden))
  (sketch.rows, sketch.columns, cells)
}

test "a sketch goes just as the real game does" (seed: u32) {
  var rng = random.new(seed)
  var game = Game(random_level(edit rng))
  var sketch = Sketch.of(game)
  while game.outcome() == :playing and game.moves.size < 12 {
    move = rng.choice(game.drawer().all_moves()) else panic("there's always a move")
    game.play(move)
    sketch = sketch.after(move)
    expect contents(sketch) == contents(Sketch.of(game))
    expect sketch.outcome() == game.outcome()
  }
}
