import ../rules/drawer { Drawer, column, row }
import ../rules/level { Level, facts }

pub const levels: List<Level> = [
  Level {
    title: "Latest News",
    tip: "A fork passes on only its newest rumor, which is the one on its tines.",
    drawer: Drawer.from_plan([
      ".    .    .   ",
      "pip  ada  fern",
      "kit  bea  .   ",
    ]),
    known: facts("fern party cake"),
    must_learn: facts("ada cake, bea cake"),
    must_never_hear: facts("pip party cake"),
    solution: [row(2, 1), column(0, 1)],
  },
  Level {
    title: "Through the Tines",
    tip: "A fork that overhears several rumors at once keeps the last on the plan on its tines. That makes Fern a filter.",
    drawer: Drawer.from_plan([
      "ada  .    .   ",
      ".    kit  pip ",
      "fern .    .   ",
    ]),
    known: facts("ada party fib"),
    must_learn: facts("pip fib"),
    must_never_hear: facts("pip party"),
    solution: [column(0, 1), row(0, -1)],
  },
  Level {
    title: "Old News",
    tip: "Once Fern hears about the cake, she’ll never mention the party again.",
    drawer: Drawer.from_plan(["ada  .    bea  pip ", ".    .    kit  .   ", ".    fern .    .   "]),
    known: facts("fern party, ada cake"),
    must_learn: facts("bea party cake, kit party cake, fern cake"),
    must_never_hear: facts("pip party cake"),
    solution: [column(0, 1), row(1, 1), column(2, 1)],
  },
  Level {
    title: "Strainer",
    tip: "Ada tells everything. A fork could give Gus the cake and leave out the party.",
    drawer: Drawer.from_plan(["pip  .    .    gus ", "bea  .    .    fitz", ".    ada  .    fern"]),
    known: facts("ada party cake"),
    must_learn: facts("gus cake, bea party, fitz cake"),
    must_never_hear: facts("pip party cake, gus party"),
    solution: [row(1, 2), column(2, 1), row(1, 2)],
  },
  Level {
    title: "Ears Only for You",
    tip: "Nestled spoons don’t listen to forks, so a clueless friend can be Pip’s earmuffs.",
    drawer: Drawer.from_plan(["fern .    kit  gus ", "pip  flo  .    .   ", "ada  .    fitz .   "]),
    known: facts("fern party, fitz cake, flo gift"),
    must_learn: facts("ada party cake gift, kit gift"),
    must_never_hear: facts("pip party cake gift, gus gift"),
    solution: [column(0, -1), row(0, 2), row(2, 2)],
  },
  Level {
    title: "Fork in the Road",
    tip: "Every move is a round of talk for the whole drawer, and a rumor crosses one fork a round.",
    drawer: Drawer.from_plan([
      ".    fern .    .   ",
      "cleo .    ada  .   ",
      ".    pip  .    .   ",
      "bea  .    kit  fitz",
    ]),
    known: facts("ada party fib, bea cake"),
    must_learn: facts("pip fib, cleo party cake, kit cake"),
    must_never_hear: facts("pip party cake"),
    solution: [row(1, 1), row(3, 2), column(3, 2), column(1, 2)],
  },
]
