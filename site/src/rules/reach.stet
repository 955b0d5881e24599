// Which goals can no longer be met, and why. That goes by who knows what, and not by where they
// lie.
import ./cutlery { Kind, Rumor, Utensil }
import ./level { Fact, Level }
import ./whispers { Whisper, knows, newest }

// A fork that has heard a rumor, and the newer one that it passes on instead.
pub data Cover { fork: Utensil, newest: Rumor }

// A spoon who knows a rumor, and all that would come out with it that the listener must never hear.
pub data Slip { spoon: Utensil, rumors: List<Rumor> }

pub type Reason = buried(List<Cover>) | tangled(List<Slip>)

// Those whom a rumor can't reach, all for the same reason.
pub data Obstacle { rumor: Rumor, listeners: List<Utensil>, reason: Reason }

pub fn is_present(level: Level, utensil: Utensil, kind: Kind) -> Bool {
  utensil.kind == kind and level.drawer.spots.has(utensil)
}

pub spec fn is_on_no_tines(level: Level, log: [Whisper], rumor: Rumor) -> Bool {
  every fork: Utensil {
    if is_present(level, fork, :fork) { newest(log, fork) != rumor }
  }
}

pub spec fn is_buried(level: Level, log: [Whisper], rumor: Rumor) -> Bool {
  is_on_no_tines(level, log, rumor) and every spoon: Utensil {
    if is_present(level, spoon, :spoon) { not knows(log, spoon, rumor) }
  }
}

pub spec fn is_tangled(level: Level, log: [Whisper], goal: Fact) -> Bool {
  is_on_no_tines(level, log, goal.rumor)
    and (any spoon: Utensil {
      is_present(level, spoon, :spoon) and knows(log, spoon, goal.rumor)
    })
    and (every spoon: Utensil {
      if is_present(level, spoon, :spoon) and knows(log, spoon, goal.rumor) {
        any rumor: Rumor {
          knows(log, spoon, rumor) and level.must_never_hear.has(Fact { ..goal, rumor })
        }
      }
    })
    and every fork: Utensil {
      if is_present(level, fork, :fork) { knows(log, fork, goal.rumor) }
    }
}

pub spec fn is_out_of_reach(level: Level, log: [Whisper], goal: Fact) -> Bool {
  not knows(log, goal.utensil, goal.rumor)
    and (is_buried(level, log, goal.rumor) or is_tangled(level, log, goal))
}

// Whether the reason is the right one for the goal, says nothing false, and leaves nobody out.
pub spec fn explains(level: Level, log: [Whisper], goal: Fact, reason: Reason) -> Bool {
  match reason {
    :buried(covers) => is_buried(level, log, goal.rumor)
      and (every cover in covers { newest(log, cover.fork) == cover.newest })
      and every fork: Utensil {
        (any cover in covers { cover.fork == fork })
          == (is_present(level, fork, :fork) and knows(log, fork, goal.rumor))
      }
    :tangled(slips) => is_tangled(level, log, goal)
      and (every slip in slips {
        every rumor: Rumor {
          slip.rumors.has(rumor)
            == (knows(log, slip.spoon, rumor) and level.must_never_hear.has(Fact { ..goal, rumor }))
        }
      })
      and every spoon: Utensil {
        (any slip in slips { slip.spoon == spoon })
          == (is_present(level, spoon, :spoon) and knows(log, spoon, goal.rumor))
      }
  }
}

// It's none unless the goal is out of reach.
fn reason_for(level: Level, log: [Whisper], goal: Fact) -> Reason? {
  claim (result is not none) == is_out_of_reach(level, log, goal)
  claim if result is some(reason) { explains(level, log, goal, reason) }

  if knows(log, goal.utensil, goal.rumor) { return none }
  forks = Utensil.all.filter(it => is_present(level, it, :fork))
  if forks.any(fork => newest(log, fork) == goal.rumor) { return none }
  spoons = Utensil.all.filter(it => is_present(level, it, :spoon) and knows(log, it, goal.rumor))
  if spoons.is_empty() {
    return :buried(
      forks.filter(fork => knows(log, fork, goal.rumor)).map(fork => cover_of(log, fork))
    )
  }

  if not forks.all(fork => knows(log, fork, goal.rumor)) { return none }
  slips = spoons.map(spoon => slip_of(level, log, spoon, goal.utensil))
  if slips.any(slip => slip.rumors.is_empty()) { none } else { :tangled(slips) }
}

fn cover_of(log: [Whisper], fork: Utensil) -> Cover {
  Cover {
    fork,
    newest: newest(log, fork) else panic("a fork that has heard anything has a newest"),
  }
}

fn slip_of(level: Level, log: [Whisper], spoon: Utensil, listener: Utensil) -> Slip {
  rumors = Rumor.all.filter(
    rumor => knows(log, spoon, rumor)
      and level.must_never_hear.has(Fact { utensil: listener, rumor })
  )
  Slip { spoon, rumors }
}

// The goals that are out of reach, in the plan's order, which is a rumor at a time.
pub fn lost_goals(level: Level, log: [Whisper]) -> List<Fact> {
  claim every goal: Fact {
    result.has(goal) == (level.must_learn.has(goal) and is_out_of_reach(level, log, goal))
  }

  level.must_learn
    .filter(goal => reason_for(level, log, goal) is not none)
    .sorted_by(goal => Int(goal.rumor))
}

// The same goals, grouped where the rumor and the reason are the same.
pub fn obstacles(level: Level, log: [Whisper]) -> List<Obstacle> {
  claim every goal in level.must_learn {
    if is_out_of_reach(level, log, goal) {
      any obstacle in result {
        obstacle.rumor == goal.rumor and obstacle.listeners.has(goal.utensil)
      }
    }
  }

  claim every obstacle in result {
    not obstacle.listeners.is_empty() and every utensil in obstacle.listeners {
      goal = Fact { utensil, rumor: obstacle.rumor }
      level.must_learn.has(goal)
        and is_out_of_reach(level, log, goal)
        and explains(level, log, goal, obstacle.reason)
    }
  }

  var found = List<Obstacle>()
  for goal in lost_goals(level, log) {
    reason = reason_for(level, log, goal) else panic("a lost goal has a reason")
    if found.find_where(it => it.rumor == goal.rumor and it.reason == reason) is some(at) {
      found[at].listeners.push(goal.utensil)
    } else {
      found.push(Obstacle { rumor: goal.rumor, listeners: [goal.utensil], reason })
    }
  }

  found
}
