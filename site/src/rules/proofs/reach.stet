// Why no round of talk brings a goal back within reach.
part of reach

spec fn has_same_cast(level: Level, drawer: Drawer) -> Bool {
  every utensil: Utensil { drawer.spots.has(utensil) == level.drawer.spots.has(utensil) }
}

pub spec fn has_leak(level: Level, log: [Whisper]) -> Bool {
  any ban in level.must_never_hear { knows(log, ban.utensil, ban.rumor) }
}

proof fn group_is_of_spoons(drawer: Drawer, member: Utensil, spoon: Utensil, steps: Int) {
  claim if is_within(drawer, member, spoon, steps) and member != spoon {
    member.kind == :spoon and drawer.spots.has(member)
  }

  decreases max(steps, 0)

  if steps > 0 {
    prove every via: Utensil {
      if is_within(drawer, member, via, steps - 1) and member != via {
        member.kind == :spoon and drawer.spots.has(member)
      }
    } by {
      group_is_of_spoons(drawer, member, via, steps - 1)
    }
  }
}

// Whether the listener ends the round knowing all that this spoon knew before it.
spec fn hears_all_from(
  level: Level,
  before: [Whisper],
  after: [Whisper],
  listener: Utensil,
  spoon: Utensil,
) -> Bool {
  is_present(level, spoon, :spoon) and every rumor: Rumor {
    if knows(before, spoon, rumor) { knows(after, listener, rumor) }
  }
}

// A rumor that's on no fork's tines is only ever learned along with all else that some spoon knew.
proof fn comes_from_a_spoon(
  level: Level,
  drawer: Drawer,
  before: [Whisper],
  after: [Whisper],
  move_number: Int,
  listener: Utensil,
  rumor: Rumor,
) {
  require has_same_cast(level, drawer) and is_on_no_tines(level, before, rumor)
  require talk(drawer, before, move_number) returns _ and talk(drawer, before, move_number) == after
  claim if knows(after, listener, rumor) and not knows(before, listener, rumor) {
    any spoon: Utensil {
      knows(before, spoon, rumor) and hears_all_from(level, before, after, listener, spoon)
    }
  }

  prove every member: Utensil, spoon: Utensil, steps: Steps {
    if is_within(drawer, member, spoon, steps.count) and is_present(level, spoon, :spoon) {
      is_present(level, member, :spoon)
    }
  } by {
    group_is_of_spoons(drawer, member, spoon, steps.count)
  }

  if drawer.is_nestled(listener) {
    prove is_present(level, listener, :spoon)
    prove every member: Utensil {
      if same_group(drawer, member, listener) {
        hears_all_from(level, before, after, listener, member)
      }
    }
  } else {
    prove every teller: Utensil, member: Utensil {
      if drawer.touches(teller, listener)
          and teller.kind == :spoon
          and same_group(drawer, member, teller) {
        hears_all_from(level, before, after, listener, member)
      }
    }
  }
}

pub proof fn stays_out_of_reach(
  level: Level,
  drawer: Drawer,
  before: [Whisper],
  after: [Whisper],
  move_number: Int,
  goal: Fact,
) {
  require has_same_cast(level, drawer) and is_out_of_reach(level, before, goal)
  require talk(drawer, before, move_number) returns _ and talk(drawer, before, move_number) == after
  claim is_out_of_reach(level, after, goal) or has_leak(level, after)

  prove every listener: Utensil {
    if knows(after, listener, goal.rumor) and not knows(before, listener, goal.rumor) {
      any spoon: Utensil {
        knows(before, spoon, goal.rumor) and hears_all_from(level, before, after, listener, spoon)
      }
    }
  } by {
    comes_from_a_spoon(level, drawer, before, after, move_number, listener, goal.rumor)
  }

  // No fork learns it, so it's still no fork's newest.
  prove every fork: Utensil {
    if is_present(level, fork, :fork) {
      has_right_newest(before, after, fork)
        and knows(after, fork, goal.rumor) == knows(before, fork, goal.rumor)
    }
  }

  prove is_on_no_tines(level, after, goal.rumor)

  if is_buried(level, before, goal.rumor) {
    // Nobody can tell it at all.
    prove is_buried(level, after, goal.rumor) and not knows(after, goal.utensil, goal.rumor)
  } else {
    // Whoever learns it learns a banned rumor too, be that another spoon or the listener.
    prove is_tangled(level, after, goal)
    prove if knows(after, goal.utensil, goal.rumor) { has_leak(level, after) }
  }
}
