// A move's talk happens at once, but it's shown one hop at a time so that the eye can follow it.
import ../rules/chain { chain_to }
import ../rules/game { Game }
import ../rules/level { Fact }
import ../rules/whispers { Whisper }
import ./sound

const time_to_settle = 160ms

// flights.css takes as long to carry a token.
const time_per_hop = 380ms

pub helper playback(game: Game, said_before: [Whisper]) {
  // The hop that's in the air. It's 0 while the line settles, and none once everything is shown.
  var hop: Int? = none

  // How many hops of the latest slide lead up to this whisper, counting itself.
  fn hop_of(whisper: Whisper) -> Int {
    chain_to(game, Fact { utensil: whisper.listener, rumor: whisper.rumor })
      .count(link => link.teller is not none and not said_before.has(link))
  }

  pub live is_over = @hop is none

  pub live heard = game.log.filter(whisper => hop_of(whisper) < max(@hop else Int.max_value(), 1))

  pub live in_flight = game.log.filter(whisper => @hop != 0 and @hop == hop_of(whisper))

  pub action start() {
    restart if running

    @hop = 0
    sound.clink()
    await sleep(time_to_settle)
    hop_count = game.log.map(whisper => hop_of(whisper)).max() else 0
    for next in 1..=hop_count {
      @hop = next
      sound.whisper(next)
      await sleep(time_per_hop)
    }

    @hop = none
    sound.ending(game.outcome())
  }

  pub fn skip_to_end() {
    start.stop()
    @hop = none
  }
}
