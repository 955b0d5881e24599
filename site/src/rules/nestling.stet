// How nestled spoons pool their rumors.
import ./cutlery { Rumor, Utensil }
import ./drawer { Drawer }
import ./whispers { Whisper, goes_on, knows, most_news, news_runs_out }

part proofs/nestling

// Whether at most `steps` nestled pairs lead from one spoon to the other.
pub spec fn is_within(drawer: Drawer, from: Utensil, to: Utensil, steps: Int) -> Bool {
  if steps <= 0 { return from == to }
  from == to or any via: Utensil {
    is_within(drawer, from, via, steps - 1) and drawer.nestles(via, to)
  }
}

pub spec data Steps { count: Int }

pub spec fn same_group(drawer: Drawer, a: Utensil, b: Utensil) -> Bool {
  any steps: Steps { is_within(drawer, a, b, steps.count) }
}

// Whether the rumor is in the union of what the members of the spoon's group know.
pub spec fn group_knows(drawer: Drawer, log: [Whisper], spoon: Utensil, rumor: Rumor) -> Bool {
  any member: Utensil {
    same_group(drawer, member, spoon) and knows(log, member, rumor)
  }
}

// The log is its own queue: each spoon that has heard a rumor hands it to the spoons that it
// nestles with. So a rumor crosses a group one neighbor at a time, and the log has every step.
pub fn pool(drawer: Drawer, before: [Whisper], move_number: Int) -> List<Whisper> {
  claim terminates
  claim goes_on(drawer, before, result, move_number)
  claim every i in before.size..result.size {
    result[i].teller is some(teller) and drawer.nestles(teller, result[i].listener)
  }

  claim every spoon: Utensil, rumor: Rumor {
    knows(result, spoon, rumor) == group_knows(drawer, before, spoon, rumor)
  }

  var log: List<Whisper> = before
  var next = 0
  while next < log.size {
    // Each whisper that has been dealt with has reached all of its listener's nestled neighbors.
    invariant every i in 0..next { is_handed_on(drawer, log, log[i]) }

    // Every whisper is news, and there's only so much of that.
    invariant log.size <= before.size + most_news
    decreases before.size + most_news - next

    hand_on(drawer, edit log, next, move_number)
    proof news_runs_out(log, before.size)
    next += 1
  }

  proof pooled_is_union(drawer, before, log, move_number)
  log
}

fn hand_on(drawer: Drawer, edit log: List<Whisper>, at: Int, move_number: Int) {
  require 0 <= at < log.size
  claim goes_on(drawer, old log, log, move_number)
  claim only_nestled_from(drawer, log, old log.size)
  claim is_handed_on(drawer, log, log[at])

  (teller, rumor) = (log[at].listener, log[at].rumor)
  for done, listener in Utensil.all {
    invariant every i in 0..done {
      if drawer.nestles(teller, Utensil.all[i]) { knows(log, Utensil.all[i], rumor) }
    }

    if drawer.nestles(teller, listener) and not knows(log, listener, rumor) {
      log.push(Whisper { rumor, teller, listener, move_number })
    }
  }
}
