// Which goals can no longer be met, and why. That goes by who knows what, and not by where they
// lie.
import ./cutlery { Kind, Rumor, Utensil }
import ./drawer { Drawer }
import ./level { Fact, Level }
import ./nestling { Steps, is_within, same_group }
import ./talk { talk }
import ./whispers { Whisper, has_right_newest, knows, newest }

part proofs/reach

// A fork that has heard a rumor, and the newer one that it passes on instead.
pub data Cover { fork: Utensil, newest: Rumor }

// A spoon who knows a rumor, and all that would come out with it that the listener must never hear.
pub data Slip { spoon: Utensil, rumors: List<Rumor> }

pub type Reason = buried(List<Cover>) | tangled(List<Slip>)

// Those whom a rumor can't reach, all for the same reason.
pub data Obstacle { rumor: Rumor, listeners: List<Utensil>, reason: Reason }

pub fn is_present(level: Level, utensil: Utensil, kind: Kind) -> Bool {
  utensil.kind == kind and level.drawer.spots.has(utensil)
}

pub spec fn is_on_no_tines(level: Level, log: [Whisper], rumor: Rumor) -> Bool {
  every fork: Utensil {
    if is_present(level, fork, :fork) { newest(log, fork) != rumor }
  }
}

pub spec fn is_buried(level: Level, log: [Whisper], rumor: Rumor) -> Bool {
  is_on_no_tines(level, log, rumor) and every spoon: Utensil {
    if is_present(level, spoon, :spoon) { not knows(log, spoon, rumor) }
  }
}

pub spec fn is_tangled(level: Level, log: [Whisper], goal: Fact) -> Bool {
  is_on_no_tines(level, log, goal.rumor)
    and (any spoon: Utensil {
      is_present(level, spoon, :spoon) and knows(log, spoon, goal.rumor)
    })
    and (every spoon: Utensil {
      if is_present(level, spoon, :spoon) and knows(log, spoon, goal.rumor) {
        any rumor: Rumor {
          knows(log, spoon, rumor) and level.must_never_hear.has(Fact { ..goal, rumor })
        }
      }
    })
    and every fork: Utensil {
      if is_present(level, fork, :fork) { knows(log, fork, goal.rumor) }
    }
}

pub spec fn is_out_of_reach(level: Level, log: [Whisper], goal: Fact) -> Bool {
  not knows(log, goal.utensil, goal.rumor)
    and (is_buried(level, log, goal.rumor) or is_tangled(level, log, goal))
}

// Whether the reason is the right one for the goal, says nothing false, and leaves nobody out.
pub spec fn explains(level: Level, log: [Whisper], goal: Fact, reason: Reason) -> Bool {
  match reason {
    :buried(covers) =>
      is_buried(level, log, goal.rumor) and are_all_covers(level, log, goal.rumor, covers)
    :tangled(slips) => is_tangled(level, log, goal) and are_all_slips(level, log, goal, slips)
  }
}

pub spec fn are_all_covers(level: Level, log: [Whisper], rumor: Rumor, covers: [Cover]) -> Bool {
  (every cover in covers {
    is_present(level, cover.fork, :fork)
      and knows(log, cover.fork, rumor)
      and newest(log, cover.fork) == cover.newest
  })
    and every fork: Utensil {
      if is_present(level, fork, :fork) and knows(log, fork, rumor) {
        any cover in covers { cover.fork == fork }
      }
    }
}

pub spec fn are_all_slips(level: Level, log: [Whisper], goal: Fact, slips: [Slip]) -> Bool {
  (every slip in slips {
    is_present(level, slip.spoon, :spoon)
      and knows(log, slip.spoon, goal.rumor)
      and every rumor: Rumor {
        slip.rumors.has(rumor)
          == (knows(log, slip.spoon, rumor) and level.must_never_hear.has(Fact { ..goal, rumor }))
      }
  })
    and every spoon: Utensil {
      if is_present(level, spoon, :spoon) and knows(log, spoon, goal.rumor) {
        any slip in slips { slip.spoon == spoon }
      }
    }
}

// It's none unless the goal is out of reach.
fn reason_for(level: Level, log: [Whisper], goal: Fact) -> Reason? {
  claim (result is not none) == is_out_of_reach(level, log, goal)
  claim if result is some(reason) { explains(level, log, goal, reason) }

  if knows(log, goal.utensil, goal.rumor) { return none }
  if any_fork(level, fork => newest(log, fork) == goal.rumor) { return none }
  slips = slips_of(level, log, goal)
  if slips.is_empty() { return :buried(covers_of(level, log, goal.rumor)) }
  if any_fork(level, fork => not knows(log, fork, goal.rumor)) { return none }
  prove every slip in slips { slip.rumors.is_empty() or slip.rumors.has(slip.rumors[0]) }
  if slips.any(slip => slip.rumors.is_empty()) { none } else { :tangled(slips) }
}

fn any_fork(level: Level, is_so: fn(Utensil) -> Bool) -> Bool {
  Utensil.all.any(utensil => is_present(level, utensil, :fork) and is_so(utensil))
}

fn covers_of(level: Level, log: [Whisper], rumor: Rumor) -> List<Cover> {
  claim are_all_covers(level, log, rumor, result)

  var covers = List<Cover>()
  for done, fork in Utensil.all {
    invariant every other: Utensil {
      if Int(other) < done and is_present(level, other, :fork) and knows(log, other, rumor) {
        any cover in covers { cover.fork == other }
      }
    }

    if not is_present(level, fork, :fork) or not knows(log, fork, rumor) { continue }
    covers.push(Cover { fork, newest: newest(log, fork) else panic("it has heard something") })
  }

  covers
}

// There's one for each spoon who knows the goal's rumor, even if it has nothing to let slip.
fn slips_of(level: Level, log: [Whisper], goal: Fact) -> List<Slip> {
  claim are_all_slips(level, log, goal, result)

  var slips = List<Slip>()
  for done, spoon in Utensil.all {
    invariant every other: Utensil {
      if Int(other) < done and is_present(level, other, :spoon) and knows(log, other, goal.rumor) {
        any slip in slips { slip.spoon == other }
      }
    }

    if not is_present(level, spoon, :spoon) or not knows(log, spoon, goal.rumor) { continue }
    rumors = Rumor.all.filter(
      rumor => knows(log, spoon, rumor) and level.must_never_hear.has(Fact { ..goal, rumor })
    )
    slips.push(Slip { spoon, rumors })
  }

  slips
}

// The goals that are out of reach, in the plan's order, which is a rumor at a time.
pub fn lost_goals(level: Level, log: [Whisper]) -> List<Fact> {
  claim every goal: Fact {
    result.has(goal) == (level.must_learn.has(goal) and is_out_of_reach(level, log, goal))
  }

  level.must_learn
    .filter(goal => reason_for(level, log, goal) is not none)
    .sorted_by(goal => Int(goal.rumor))
}

// The same goals, grouped where the rumor and the reason are the same.
pub fn obstacles(level: Level, log: [Whisper]) -> List<Obstacle> {
  claim every goal in level.must_learn {
    if is_out_of_reach(level, log, goal) {
      any obstacle in result {
        obstacle.rumor == goal.rumor and obstacle.listeners.has(goal.utensil)
      }
    }
  }

  claim every obstacle in result {
    not obstacle.listeners.is_empty() and every utensil in obstacle.listeners {
      goal = Fact { utensil, rumor: obstacle.rumor }
      level.must_learn.has(goal)
        and is_out_of_reach(level, log, goal)
        and explains(level, log, goal, obstacle.reason)
    }
  }

  var found = List<Obstacle>()
  for goal in lost_goals(level, log) {
    reason = reason_for(level, log, goal) else panic("a lost goal has a reason")
    if found.find_where(it => it.rumor == goal.rumor and it.reason == reason) is some(at) {
      found[at].listeners.push(goal.utensil)
    } else {
      found.push(Obstacle { rumor: goal.rumor, listeners: [goal.utensil], reason })
    }
  }

  found
}
