// How a rumor got to where it is.
import ./game { Game }
import ./level { Fact }
import ./talk { is_by_the_rules }
import ./whispers { Whisper, as_of }

// Whether the rumor really went from one link's listener to the next: the same utensil passed it
// on, no earlier than it heard it, while the two lay side by side, and as the rules allowed then.
// So a fork is blamed only for its newest rumor, and never for telling a nestled spoon.
pub spec fn follows(game: Game, link: Whisper, next: Whisper) -> Bool {
  next.teller == link.listener
    and link.move_number <= next.move_number
    and link.listener.kind != :knife
    and game.drawers[next.move_number].touches(link.listener, next.listener)
    and is_by_the_rules(game.drawers[next.move_number], as_of(game.log, next.move_number - 1), next)
}

// Whether these whispers, all from the game's log, lead unbroken from someone who knew the rumor at
// the start to the utensil.
pub spec fn carried(game: Game, chain: [Whisper], fact: Fact) -> Bool {
  chain.size > 0
    and chain[0].teller is none
    and game.level.known.has(Fact { utensil: chain[0].listener, rumor: fact.rumor })
    and chain[chain.size - 1].listener == fact.utensil
    and (every link in chain { game.log.has(link) and link.rumor == fact.rumor })
    and every i in 1..chain.size { follows(game, chain[i - 1], chain[i]) }
}

// The whispers that carried the rumor to the utensil, in order. It's empty if it hasn't heard.
pub fn chain_to(game: Game, fact: Fact) -> List<Whisper> {
  claim terminates
  claim if game.holds(fact) { carried(game, result, fact) } else { result.is_empty() }

  // The record holds no other chain that might have been the real one.
  claim every other: List<Whisper> {
    if carried(game, other, fact) { other == result }
  } by {
    only_one_chain(game, other, result, fact)
  }

  at = game.log.find_where(whisper => whisper.tells(fact.utensil, fact.rumor)) else return []
  chain_ending_at(game, at)
}

fn chain_ending_at(game: Game, at: Int) -> List<Whisper> {
  require 0 <= at < game.log.size
  claim terminates
  claim result.last() == game.log[at]
  claim every link in result { game.log.has(link) and link.rumor == game.log[at].rumor }
  claim every i in 1..result.size { follows(game, result[i - 1], result[i]) }
  claim result.size > 0 and result[0].teller is none
  decreases at

  link = game.log[at]
  teller = link.teller else return [link]
  source = game.log.find_where(whisper => whisper.tells(teller, link.rumor))
    else panic("a teller has always heard the rumor")
  chain_ending_at(game, source) + [link]
}

proof fn only_one_chain(game: Game, a: [Whisper], b: [Whisper], fact: Fact) {
  claim if carried(game, a, fact) and carried(game, b, fact) { a == b }
  decreases a.size

  if carried(game, a, fact) and carried(game, b, fact) {
    prove a[a.size - 1] == b[b.size - 1]
    if a.size > 1 {
      source = Fact { ..fact, utensil: a[a.size - 2].listener }
      only_one_chain(game, a[..a.size - 1], b[..b.size - 1], source)
    }
  }
}

// A chain for each secret that has got out.
pub fn leaks(game: Game) -> List<List<Whisper>> {
  claim terminates

  // No leak goes unnamed, and nobody is blamed in a game that has none.
  claim every fact in game.level.must_never_hear {
    game.holds(fact) == any chain in result { carried(game, chain, fact) }
  }

  claim every chain in result {
    any fact in game.level.must_never_hear { carried(game, chain, fact) }
  }

  var chains = List<List<Whisper>>()
  for fact in game.level.must_never_hear {
    if game.holds(fact) { chains.push(chain_to(game, fact)) }
  }

  chains
}
