// Why handing each rumor on to nestled neighbors gives every group exactly its union.
part of nestling

spec fn only_nestled_from(drawer: Drawer, log: [Whisper], first: Int) -> Bool {
  every i in first..log.size {
    log[i].teller is some(teller) and drawer.nestles(teller, log[i].listener)
  }
}

// Whether every spoon that nestles with the whisper's listener has its rumor too.
spec fn is_handed_on(drawer: Drawer, log: [Whisper], whisper: Whisper) -> Bool {
  every other: Utensil {
    if drawer.nestles(whisper.listener, other) { knows(log, other, whisper.rumor) }
  }
}

// Once nothing is left to hand on, a rumor has gone as far as nestled pairs lead.
proof fn reaches(
  drawer: Drawer,
  log: [Whisper],
  from: Utensil,
  to: Utensil,
  rumor: Rumor,
  steps: Int,
) {
  require every whisper in log { is_handed_on(drawer, log, whisper) }
  claim if knows(log, from, rumor) and is_within(drawer, from, to, steps) { knows(log, to, rumor) }
  decreases max(steps, 0)

  if steps > 0 {
    prove every via: Utensil {
      if knows(log, from, rumor) and is_within(drawer, from, via, steps - 1) {
        knows(log, via, rumor)
      }
    } by {
      reaches(drawer, log, from, via, rumor, steps - 1)
    }
  }
}

proof fn one_step_further(drawer: Drawer, from: Utensil, via: Utensil, to: Utensil) {
  require drawer.nestles(via, to)
  claim if same_group(drawer, from, via) { same_group(drawer, from, to) }

  prove every steps: Steps {
    if is_within(drawer, from, via, steps.count) { same_group(drawer, from, to) }
  } by {
    further = Steps { count: max(steps.count, 0) + 1 }
    prove is_within(drawer, from, to, further.count)
  }
}

pub proof fn shares_group(
  drawer: Drawer,
  log: [Whisper],
  teller: Utensil,
  listener: Utensil,
  rumor: Rumor,
) {
  require drawer.nestles(teller, listener)
  claim if group_knows(drawer, log, teller, rumor) { group_knows(drawer, log, listener, rumor) }

  prove every member: Utensil {
    if same_group(drawer, member, teller) { same_group(drawer, member, listener) }
  } by {
    one_step_further(drawer, member, teller, listener)
  }
}

// Each of the first `count` whispers has a rumor that someone in the listener's group knew before.
proof fn stays_in_group(
  drawer: Drawer,
  before: [Whisper],
  log: [Whisper],
  move_number: Int,
  count: Int,
) {
  require goes_on(drawer, before, log, move_number) and only_nestled_from(drawer, log, before.size)
  require 0 <= count <= log.size
  claim every i in 0..count { group_knows(drawer, before, log[i].listener, log[i].rumor) }
  decreases count

  if count > 0 {
    stays_in_group(drawer, before, log, move_number, count - 1)
    last = log[count - 1]
    if count > before.size and last.teller is some(teller) {
      shares_group(drawer, before, teller, last.listener, last.rumor)
    }
  }
}

proof fn fills_group(
  drawer: Drawer,
  before: [Whisper],
  log: [Whisper],
  spoon: Utensil,
  rumor: Rumor,
) {
  require before.size <= log.size and every i in 0..before.size { log[i] == before[i] }
  require every whisper in log { is_handed_on(drawer, log, whisper) }
  claim if group_knows(drawer, before, spoon, rumor) { knows(log, spoon, rumor) }

  prove every member: Utensil, steps: Steps {
    if knows(before, member, rumor) and is_within(drawer, member, spoon, steps.count) {
      knows(log, spoon, rumor)
    }
  } by {
    reaches(drawer, log, member, spoon, rumor, steps.count)
  }
}

proof fn pooled_is_union(drawer: Drawer, before: [Whisper], log: [Whisper], move_number: Int) {
  require goes_on(drawer, before, log, move_number) and only_nestled_from(drawer, log, before.size)
  require every whisper in log { is_handed_on(drawer, log, whisper) }
  claim every spoon: Utensil, rumor: Rumor {
    knows(log, spoon, rumor) == group_knows(drawer, before, spoon, rumor)
  } by {
    stays_in_group(drawer, before, log, move_number, log.size)
    fills_group(drawer, before, log, spoon, rumor)
  }
}
