import random
import ./cutlery { Rumor, Utensil }
import ./drawer { Drawer, Spot }
import ./level { Fact, Level, facts }

pub fn level_of(plan: [Str], known: Str, learn: Str, never_hear: Str) -> Level {
  Level {
    title: "A test",
    tip: "",
    drawer: Drawer.from_plan(plan),
    known: facts(known),
    must_learn: facts(learn),
    must_never_hear: facts(never_hear),
    solution: [],
  }
}

pub fn random_level(edit rng: random.Rng) -> Level {
  var drawer = Drawer(rng.between(2, 4), rng.between(2, 5))
  for utensil in Utensil.all {
    spot = Spot { row: rng.below(drawer.rows), column: rng.below(drawer.columns) }
    if drawer.utensil_at(spot) is none { drawer.put(utensil, spot) }
  }

  all_facts =
    drawer.spots.keys().flat_map(utensil => Rumor.all.map(rumor => Fact { utensil, rumor }))
  Level {
    title: "",
    tip: "",
    known: rng.sample(all_facts, 6),
    must_learn: rng.sample(all_facts, 4),
    must_never_hear: rng.sample(all_facts, 1),
    drawer,
    solution: [],
  }
}
