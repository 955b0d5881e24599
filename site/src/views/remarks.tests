import ../levels/chapters { levels }
import ../rules/cutlery { Utensil }
import ../rules/drawer { row }

test "a hint comes before a picked moment, and that before the latest move's news" {
  game = Game.replay(levels[4], [row(2, -1)])
  (hint, memory) = (Hint.go_back(:dead_end, :start_over), Memory.spoiling(1))
  dead_end = DeadEnd { spoiling_move: 1, obstacles: [] }
  expect remark_on(game, hint, memory, :nudge, dead_end)
    == "This game can’t be won. Restart and ask again."
  expect remark_on(game, none, memory, :nudge, dead_end)
    == "This is the drawer just after move 1, which led to the dead end."
  expect remark_on(game, none, none, :nudge, dead_end)
    == "Cleo heard about the party. Still move 1. It’s a dead end since move 1."
  expect remark_on(game, none, none, :new_move, none) == "Cleo heard about the party."
}

fn link(teller: Utensil?, listener: Utensil) -> Text {
  recollection(Whisper { rumor: :party, teller, listener, move_number: 2 })
}

test "each kind of link has its own sentence" {
  expect link(none, :ada) == "Ada knew from the start."
  expect link(:ada, :bea) == "On move 2, Bea nestled with Ada."
  expect link(:ada, :fern) == "On move 2, Fern overheard Ada."
  expect link(:fern, :kit) == "On move 2, Fern passed it on to Kit."
}
