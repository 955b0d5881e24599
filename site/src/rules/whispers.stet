// All that anyone knows is kept in one log of whispers, which only ever grows.
import ./cutlery { Rumor, Utensil }
import ./drawer { Drawer }

// The first time that `listener` heard `rumor`. There's no teller if it was known from the start.
pub data Whisper { rumor: Rumor, teller: Utensil?, listener: Utensil, move_number: Int }

pub fn Whisper.tells(self, utensil: Utensil, rumor: Rumor) -> Bool {
  @listener == utensil and @rumor == rumor
}

pub fn knows(log: [Whisper], utensil: Utensil, rumor: Rumor) -> Bool {
  log.any(whisper => whisper.tells(utensil, rumor))
}

// The log as it stood when the talk of that move was over.
pub fn as_of(log: [Whisper], move_number: Int) -> List<Whisper> {
  log.filter(whisper => whisper.move_number <= move_number)
}

// The rumor that the utensil learned last.
pub fn newest(log: [Whisper], utensil: Utensil) -> Rumor? {
  claim (result is none) == every whisper in log { whisper.listener != utensil }
  claim if result is some(rumor) {
    any i in 0..log.size {
      log[i].tells(utensil, rumor) and every j in i + 1..log.size { log[j].listener != utensil }
    }
  }

  log.last_where(whisper => whisper.listener == utensil)?.rumor
}

// Whether entry `at` tells its listener something that it hadn't heard.
pub spec fn is_news(log: [Whisper], at: Int) -> Bool {
  every earlier in 0..at { not log[earlier].tells(log[at].listener, log[at].rumor) }
}

pub spec fn learns(before: [Whisper], after: [Whisper], utensil: Utensil, rumor: Rumor) -> Bool {
  knows(after, utensil, rumor) and not knows(before, utensil, rumor)
}

// Whether a fork's newest rumor is now the last on the plan of those that it has just learned. If
// it has learned none, its newest is what it was, whatever it has heard again.
pub spec fn has_right_newest(before: [Whisper], after: [Whisper], fork: Utensil) -> Bool {
  if any rumor: Rumor { learns(before, after, fork, rumor) } {
    newest(after, fork) is some(latest)
      and learns(before, after, fork, latest)
      and every rumor: Rumor {
        if learns(before, after, fork, rumor) { Int(rumor) <= Int(latest) }
      }
  } else {
    newest(after, fork) == newest(before, fork)
  }
}

// Whether entry `at` could really have been said: its teller had already heard the rumor, lay
// beside the listener, and isn't a knife.
pub spec fn is_genuine(drawer: Drawer, log: [Whisper], at: Int) -> Bool {
  log[at].teller is some(teller)
    and teller.kind != :knife
    and drawer.touches(teller, log[at].listener)
    and any earlier in 0..at { log[earlier].tells(teller, log[at].rumor) }
}

// Whether `after` is all of `before`, and then only genuine news of this move.
pub spec fn goes_on(drawer: Drawer, before: [Whisper], after: [Whisper], move_number: Int) -> Bool {
  after.size >= before.size
    and (every i in 0..before.size { after[i] == before[i] })
    and every i in before.size..after.size {
      after[i].move_number == move_number and is_genuine(drawer, after, i) and is_news(after, i)
    }
}

// The most that can be said in a game, since each utensil learns each rumor only once.
pub const most_news = Utensil.all.size * Rumor.all.size

pub proof fn news_runs_out(log: [Whisper], first: Int) {
  require 0 <= first <= log.size
  require every i in first..log.size { is_news(log, i) }
  claim log.size - first <= most_news

  pigeonhole_in_range(
    log[first..],
    whisper => Int(whisper.listener) * Rumor.all.size + Int(whisper.rumor),
    0,
    most_news,
  )
}
