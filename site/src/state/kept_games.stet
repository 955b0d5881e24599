// The game that's under way in each drawer, which is kept in the browser. Each has a key of its
// own, so that saving or damaging one can't touch another. A slot would follow other tabs, but a
// game is read only as its drawer or the menu opens.
import json { Json }
import ../rules/drawer { Move }
import ../rules/game { Game }

data KeptGame { moves: List<Move> }
KeptGame is Json { is_saved = true }

fn key_of(id: Str) -> Text { "game/{id}" }

// It's empty if nothing that can be read is kept.
pub fn moves_of(id: Str) -> List<Move> {
  text = Storage.get(:local, key_of(id)) else return []
  json.try_decode<KeptGame>(text)?.moves else []
}

pub fn keep(id: Str, game: Game) {
  is_under_way = not game.moves.is_empty() and game.outcome() != :won
  is_kept =
    is_under_way and Storage.set(:local, key_of(id), json.encode(KeptGame { moves: game.moves }))

  // Even if storage is full, an earlier game mustn't come back in this one's place.
  if not is_kept { _ = Storage.set(:local, key_of(id), none) }
}
