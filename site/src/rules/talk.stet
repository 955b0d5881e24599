// What's said when a move comes to rest.
import ./cutlery { Rumor, Utensil }
import ./drawer { Drawer }
import ./nestling { group_knows, pool }
import ./whispers { Whisper, goes_on, has_right_newest, is_news, knows, newest }

// Returns the log after one round of talk. First the nestled spoons pool their rumors, and then
// everyone else listens to their neighbors.
pub fn talk(drawer: Drawer, before: [Whisper], move_number: Int) -> List<Whisper> {
  claim terminates
  claim goes_on(drawer, before, result, move_number)

  // Nobody forgets a rumor.
  claim every utensil: Utensil, rumor: Rumor {
    if knows(before, utensil, rumor) { knows(result, utensil, rumor) }
  }

  // A nestled group ends up knowing exactly the union of what its members knew.
  claim every spoon: Utensil, rumor: Rumor {
    if drawer.is_nestled(spoon) {
      knows(result, spoon, rumor) == group_knows(drawer, before, spoon, rumor)
    }
  }

  // Anyone else learns exactly what its neighbors have to tell.
  claim every listener: Utensil, rumor: Rumor {
    if not drawer.is_nestled(listener) {
      knows(result, listener, rumor)
        == (knows(before, listener, rumor) or any teller: Utensil {
          drawer.touches(teller, listener) and has_to_tell(drawer, before, teller, rumor)
        })
    }
  }

  // No whisper is put down to a fork unless it was that fork's newest rumor.
  claim every i in before.size..result.size {
    if result[i].teller is some(teller) and teller.kind == :fork {
      newest(before, teller) == result[i].rumor
    }
  }

  claim every i in before.size..result.size { is_by_the_rules(drawer, before, result[i]) }

  claim every fork: Utensil {
    if fork.kind == :fork { has_right_newest(before, result, fork) }
  }

  pooled = pool(drawer, before, move_number)
  heard = overheard(drawer, before, pooled, move_number)
  var log = copy pooled
  log.extend(heard)
  prove every listener: Utensil, rumor: Rumor {
    if not drawer.is_nestled(listener) {
      knows(pooled, listener, rumor) == knows(before, listener, rumor)
    }
  }

  prove every listener: Utensil, rumor: Rumor {
    knows(log, listener, rumor) == (knows(pooled, listener, rumor) or knows(heard, listener, rumor))
  }

  prove every teller: Utensil, listener: Utensil, rumor: Rumor {
    overhears(drawer, before, pooled, teller, listener, rumor)
      == (not drawer.is_nestled(listener)
        and not knows(before, listener, rumor)
        and drawer.touches(teller, listener)
        and has_to_tell(drawer, before, teller, rumor))
  }

  prove every fork: Utensil {
    if fork.kind == :fork { has_right_newest(before, log, fork) }
  } by {
    last_heard_is_newest(before, log, fork)
  }

  log
}

proof fn last_heard_is_newest(before: [Whisper], after: [Whisper], fork: Utensil) {
  require before.size <= after.size and every i in 0..before.size { after[i] == before[i] }
  require every i in before.size..after.size { is_news(after, i) }
  require every later in before.size..after.size {
    every earlier in before.size..later {
      if after[earlier].listener == fork and after[later].listener == fork {
        comes_before(after[earlier], after[later])
      }
    }
  }

  claim has_right_newest(before, after, fork)
}

// A spoon tells all that its group knows, a fork its newest rumor, and a knife nothing.
pub spec fn has_to_tell(drawer: Drawer, before: [Whisper], teller: Utensil, rumor: Rumor) -> Bool {
  (teller.kind == :spoon and group_knows(drawer, before, teller, rumor))
    or (teller.kind == :fork and newest(before, teller) == rumor)
}

// Whether the rules let this be said, in this drawer, on a move that began with this log: the
// teller lay beside the listener and had it to tell, it was news, and a nestled spoon heard it from
// a spoon.
pub spec fn is_by_the_rules(drawer: Drawer, before: [Whisper], whisper: Whisper) -> Bool {
  whisper.teller is some(teller)
    and drawer.touches(teller, whisper.listener)
    and has_to_tell(drawer, before, teller, whisper.rumor)
    and not knows(before, whisper.listener, whisper.rumor)
    and (teller.kind == :spoon or not drawer.is_nestled(whisper.listener))
}

// What's heard by those who aren't nestled. Nestled spoons have ears only for each other.
fn overheard(
  drawer: Drawer,
  before: [Whisper],
  pooled: [Whisper],
  move_number: Int,
) -> List<Whisper> {
  claim every whisper in result {
    whisper.move_number == move_number
      and whisper.teller is some(teller)
      and overhears(drawer, before, pooled, teller, whisper.listener, whisper.rumor)
  }

  claim every teller: Utensil, listener: Utensil, rumor: Rumor {
    if overhears(drawer, before, pooled, teller, listener, rumor) { knows(result, listener, rumor) }
  }

  // They're in the order of the plan, and nobody is told a thing twice.
  claim every later in 0..result.size {
    every earlier in 0..later { comes_before(result[earlier], result[later]) }
  }

  var heard = List<Whisper>()
  for rumors_done, rumor in Rumor.all {
    for listeners_done, listener in Utensil.all {
      invariant every whisper in heard {
        Int(whisper.rumor) < rumors_done
          or (whisper.rumor == rumor and Int(whisper.listener) < listeners_done)
      }

      invariant every teller: Utensil, other: Utensil, topic: Rumor {
        if (Int(topic) < rumors_done or (topic == rumor and Int(other) < listeners_done))
            and overhears(drawer, before, pooled, teller, other, topic) {
          knows(heard, other, topic)
        }
      }

      teller = Utensil.all.first_where(
        other => overhears(drawer, before, pooled, other, listener, rumor)
      ) else continue
      heard.push(Whisper { rumor, teller, listener, move_number })
    }
  }

  heard
}

spec fn comes_before(a: Whisper, b: Whisper) -> Bool {
  Int(a.rumor) < Int(b.rumor) or (a.rumor == b.rumor and Int(a.listener) < Int(b.listener))
}

fn overhears(
  drawer: Drawer,
  before: [Whisper],
  pooled: [Whisper],
  teller: Utensil,
  listener: Utensil,
  rumor: Rumor,
) -> Bool {
  if not drawer.touches(teller, listener) { return false }
  if drawer.is_nestled(listener) or knows(pooled, listener, rumor) { return false }
  match teller.kind {
    :spoon => knows(pooled, teller, rumor)

    // A fork goes by what it knew before this move, so a rumor crosses only one fork a move.
    :fork => newest(before, teller) == rumor
    :knife => false
  }
}
