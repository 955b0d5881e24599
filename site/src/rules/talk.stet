// What's said when a move comes to rest.
import ./cutlery { Rumor, Utensil }
import ./drawer { Drawer }
import ./nestling { group_knows, pool }
import ./whispers { Whisper, goes_on, knows, newest }

// Returns the log after one round of talk. First the nestled spoons pool their rumors, and then
// everyone else listens to their neighbors.
pub fn talk(drawer: Drawer, before: [Whisper], move_number: Int) -> List<Whisper> {
  claim goes_on(drawer, before, result, move_number)

  // Nobody forgets a rumor.
  claim every utensil: Utensil, rumor: Rumor {
    if knows(before, utensil, rumor) { knows(result, utensil, rumor) }
  }

  // A nestled group ends up knowing exactly the union of what its members knew.
  claim every spoon: Utensil, rumor: Rumor {
    if drawer.is_nestled(spoon) {
      knows(result, spoon, rumor) == group_knows(drawer, before, spoon, rumor)
    }
  }

  // Anyone else learns exactly what its neighbors have to tell.
  claim every listener: Utensil, rumor: Rumor {
    if not drawer.is_nestled(listener) {
      knows(result, listener, rumor)
        == (knows(before, listener, rumor) or any teller: Utensil {
          drawer.touches(teller, listener) and has_to_tell(drawer, before, teller, rumor)
        })
    }
  }

  // No whisper is put down to a fork unless it was that fork's newest rumor.
  claim every i in before.size..result.size {
    if result[i].teller is some(teller) and teller.kind == :fork {
      newest(before, teller) == result[i].rumor
    }
  }

  pooled = pool(drawer, before, move_number)
  heard = overheard(drawer, before, pooled, move_number)
  var log = copy pooled
  log.extend(heard)
  prove every listener: Utensil, rumor: Rumor {
    if not drawer.is_nestled(listener) {
      knows(pooled, listener, rumor) == knows(before, listener, rumor)
    }
  }

  prove every listener: Utensil, rumor: Rumor {
    knows(log, listener, rumor) == (knows(pooled, listener, rumor) or knows(heard, listener, rumor))
  }

  prove every teller: Utensil, listener: Utensil, rumor: Rumor {
    overhears(drawer, before, pooled, teller, listener, rumor)
      == (not drawer.is_nestled(listener)
        and not knows(before, listener, rumor)
        and drawer.touches(teller, listener)
        and has_to_tell(drawer, before, teller, rumor))
  }

  log
}

// A spoon tells all that its group knows, a fork its newest rumor, and a knife nothing.
pub spec fn has_to_tell(drawer: Drawer, before: [Whisper], teller: Utensil, rumor: Rumor) -> Bool {
  (teller.kind == :spoon and group_knows(drawer, before, teller, rumor))
    or (teller.kind == :fork and newest(before, teller) == rumor)
}

// What's heard by those who aren't nestled. Nestled spoons have ears only for each other.
fn overheard(
  drawer: Drawer,
  before: [Whisper],
  pooled: [Whisper],
  move_number: Int,
) -> List<Whisper> {
  claim every whisper in result {
    whisper.move_number == move_number
      and whisper.teller is some(teller)
      and overhears(drawer, before, pooled, teller, whisper.listener, whisper.rumor)
  }

  claim every teller: Utensil, listener: Utensil, rumor: Rumor {
    if overhears(drawer, before, pooled, teller, listener, rumor) { knows(result, listener, rumor) }
  }

  var heard = List<Whisper>()
  for rumors_done, rumor in Rumor.all {
    invariant every teller: Utensil, listener: Utensil, topic: Rumor {
      if Int(topic) < rumors_done and overhears(drawer, before, pooled, teller, listener, topic) {
        knows(heard, listener, topic)
      }
    }

    for listeners_done, listener in Utensil.all {
      invariant every teller: Utensil, other: Utensil, topic: Rumor {
        if (Int(topic) < rumors_done or (topic == rumor and Int(other) < listeners_done))
            and overhears(drawer, before, pooled, teller, other, topic) {
          knows(heard, other, topic)
        }
      }

      teller = Utensil.all.first_where(
        other => overhears(drawer, before, pooled, other, listener, rumor)
      ) else continue
      heard.push(Whisper { rumor, teller, listener, move_number })
    }
  }

  heard
}

fn overhears(
  drawer: Drawer,
  before: [Whisper],
  pooled: [Whisper],
  teller: Utensil,
  listener: Utensil,
  rumor: Rumor,
) -> Bool {
  if not drawer.touches(teller, listener) { return false }
  if drawer.is_nestled(listener) or knows(pooled, listener, rumor) { return false }
  match teller.kind {
    :spoon => knows(pooled, teller, rumor)

    // A fork goes by what it knew before this move, so a rumor crosses only one fork a move.
    :fork => newest(before, teller) == rumor
    :knife => false
  }
}
