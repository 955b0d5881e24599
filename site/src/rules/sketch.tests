import random
import ./helpers { random_level }

// All that a sketch stores. It has no `==` of its own, since its cells have a field for proofs.
fn contents(sketch: Sketch) -> (Int, Int, List<(Kind?, u8, u8, u8, u8)>) {
  cells: List<(Kind?, u8, u8, u8, u8)> =
    sketch.cells.map(it => (it.kind, it.known, it.newest, it.needed, it.forbidden))
  (sketch.rows, sketch.columns, cells)
}

test "a sketch goes just as the real game does" (seed: u32) {
  var rng = random.new(seed)
  var game = Game(random_level(edit rng))
  var sketch = Sketch.of(game)
  while game.outcome() == :playing and game.moves.size < 12 {
    move = rng.choice(game.drawer().all_moves()) else panic("there's always a move")
    game.play(move)
    sketch = sketch.after(move)
    expect contents(sketch) == contents(Sketch.of(game))
    expect sketch.outcome() == game.outcome()
  }
}
