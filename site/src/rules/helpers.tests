import ./drawer { Drawer }
import ./level { Level, facts }

pub fn level_of(plan: [Str], known: Str, learn: Str, never_hear: Str) -> Level {
  Level {
    title: "A test",
    tip: "",
    drawer: Drawer.from_plan(plan),
    known: facts(known),
    must_learn: facts(learn),
    must_never_hear: facts(never_hear),
    solution: [],
  }
}
