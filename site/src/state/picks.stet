// Carries a pick from the menu to its drawer's screen, which may not have opened yet. The moves
// that the menu showed go with it, since another tab may have changed what's kept by then.
import ../rules/drawer { Move }

data Pick { id: Text, moves: List<Move> }

var waiting: Pick? = none

pub fn hand_over(id: Str, moves: [Move]) { @waiting = Pick { id, moves } }

pub fn is_waiting_for(id: Str) -> Bool { @waiting?.id == id }

// A pick is taken only once, so it has no say in the drawer's next opening.
pub fn take_moves() -> List<Move>? { @waiting.take()?.moves }
