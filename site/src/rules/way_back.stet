// How a player gets back to an earlier game. The hint and a dead end's card both go by this.
pub type WayBack = undo(count: Int) | start_over

// Undo takes back that many moves if it can go so far, and otherwise there's only Restart.
pub fn WayBack.over(move_count: Int, undos_left: Int) -> WayBack {
  if move_count <= undos_left { :undo(move_count) } else { :start_over }
}
