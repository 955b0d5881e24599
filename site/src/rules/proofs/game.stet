// Why a level and its moves settle all that's in a game.
part of game

proof fn later_talk_is_left_out(before: [Whisper], after: [Whisper], move_number: Int) {
  require before.size <= after.size and every i in 0..before.size { after[i] == before[i] }
  require every i in before.size..after.size { after[i].move_number > move_number }
  claim as_of(after, move_number) == as_of(before, move_number)

  prove after == before + after[before.size..]
}

proof fn earlier_talk_is_kept(log: [Whisper], earlier: Int, later: Int) {
  require earlier <= later
  claim as_of(as_of(log, later), earlier) == as_of(log, earlier)
  decreases log.size

  if log.size > 0 { earlier_talk_is_kept(log[..log.size - 1], earlier, later) }
}

// Two games that begin with the same moves have the same drawer and the same record after each.
pub proof fn agree_at(game: Game, later: Game, move_number: Int) {
  require leads_to(game, later) and 0 <= move_number <= game.moves.size
  claim identical(game.drawers[move_number], later.drawers[move_number])
  claim as_of(game.log, move_number) == as_of(later.log, move_number)
  decreases move_number

  if move_number > 0 { agree_at(game, later, move_number - 1) }
}
