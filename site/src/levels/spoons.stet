import ../rules/drawer { Drawer, column, row }
import ../rules/level { Level, facts }

pub const levels: List<Level> = [
  Level {
    title: "Psst!",
    tip: "The spoons are planning a surprise party for Pip. Drag Ada’s row until she lies next to Bea and can tell her. Keep them both away from Pip!",
    drawer: Drawer.from_plan([
      "ada  .    .   ",
      ".    .    bea ",
      "pip  .    .   ",
    ]),
    known: facts("ada party"),
    must_learn: facts("bea party"),
    must_never_hear: facts("pip party"),
    solution: [row(0, 2)],
  },
  Level {
    title: "Round the Back",
    tip: "Whatever slides off one end comes back at the other. The two ends don’t touch, though.",
    drawer: Drawer.from_plan(["ada  .    .    bea ", ".    pip  .    .   "]),
    known: facts("ada party"),
    must_learn: facts("bea party"),
    must_never_hear: facts("pip party"),
    solution: [row(0, -1)],
  },
  Level {
    title: "Potluck",
    tip: "Spoons that touch are nestled, and a nestled group shares all that its members know.",
    drawer: Drawer.from_plan([
      ".    pip  .   ",
      "ada  .    bea ",
      ".    cleo .   ",
    ]),
    known: facts("ada party, bea cake"),
    must_learn: facts("ada cake, bea party, cleo party cake"),
    must_never_hear: facts("pip party cake"),
    solution: [column(0, 1), row(1, 1)],
  },
  Level {
    title: "Spoonful",
    tip: "A rumor crosses a whole group in one move. Corners don’t count as touching.",
    drawer: Drawer.from_plan([".    ada  .    bea ", ".    .    .    pip ", ".    dot  cleo edie"]),
    known: facts("ada party"),
    must_learn: facts("bea party, cleo party, dot party, edie party"),
    must_never_hear: facts("pip party"),
    solution: [column(3, -1), row(0, 2)],
  },
  Level {
    title: "Not Gus",
    tip: "Gus would eat the cake. Tell him about the party before it gets mixed up with anything else.",
    drawer: Drawer.from_plan(["pip  gus  .    bea ", ".    .    cleo .   ", ".    .    .    ada "]),
    known: facts("ada party, bea cake"),
    must_learn: facts("gus party, cleo party cake"),
    must_never_hear: facts("pip party cake, gus cake"),
    solution: [row(2, 2), column(1, -1), row(1, 1)],
  },
  Level {
    title: "The Committee",
    tip: "Spoons talk only where they come to rest, so you can slide one straight past Pip.",
    drawer: Drawer.from_plan([
      "edie .    .    cleo",
      ".    ada  .    .   ",
      ".    .    pip  .   ",
      ".    dot  .    bea ",
    ]),
    known: facts("ada party, bea cake, cleo gift"),
    must_learn: facts("ada gift, dot party cake gift, edie party cake gift"),
    must_never_hear: facts("pip party cake gift"),
    solution: [row(0, 2), row(1, -1), column(2, -1)],
  },
]
