import ../rules/drawer { Drawer, column, row }
import ../rules/level { Level, facts }

pub const levels: List<Level> = [
  Level {
    title: "The Strong, Silent Type",
    tip: "A knife hears what its neighbors tell it, and passes on nothing.",
    drawer: Drawer.from_plan([
      "ada  .    .   ",
      ".    knox .   ",
      "pip  bea  kit ",
    ]),
    known: facts("ada party"),
    must_learn: facts("bea party, kit party"),
    must_never_hear: facts("pip party"),
    solution: [row(2, -1), column(0, -1)],
  },
  Level {
    title: "Who’ll Cut the Cake?",
    tip: "Knives won’t tell each other, so each has to hear it from a spoon.",
    drawer: Drawer.from_plan(["pip  knox .    ada ", ".    kay  kit  .   ", ".    .    .    bea "]),
    known: facts("ada cake"),
    must_learn: facts("kit cake, knox cake, kay cake"),
    must_never_hear: facts("pip cake"),
    solution: [column(3, 1), row(1, 2)],
  },
  Level {
    title: "Discretion",
    tip: "A knife can lie next to Pip all day, whatever it knows.",
    drawer: Drawer.from_plan([".    cleo knox kit ", ".    pip  .    .   ", "ada  .    .    bea "]),
    known: facts("ada party, bea cake"),
    must_learn: facts("kit party cake, knox party cake, cleo cake"),
    must_never_hear: facts("pip party cake"),
    solution: [row(2, -1), row(1, -1), column(2, 1)],
  },
  Level {
    title: "Need to Know",
    tip: "Knox opens every parcel that he hears about. Don’t mention the gift.",
    drawer: Drawer.from_plan([
      ".    kit  .    cleo",
      "ada  .    .    dot ",
      ".    kay  knox .   ",
      ".    pip  .    bea ",
    ]),
    known: facts("ada party, bea gift"),
    must_learn: facts("kit gift, knox party, cleo party gift, dot party"),
    must_never_hear: facts("pip party gift, knox gift"),
    solution: [row(1, 2), row(2, 2), column(3, 1)],
  },
  Level {
    title: "The Cover Story",
    tip: "Pip is getting suspicious. Get the fib to her while it’s all that Bea knows.",
    drawer: Drawer.from_plan(["knox .    .    kit ", "cleo .    ada  .   ", "pip  .    .    bea "]),
    known: facts("ada party, bea fib"),
    must_learn: facts("pip fib, cleo party fib, kit party"),
    must_never_hear: facts("pip party"),
    solution: [row(2, 1), column(0, -1), row(0, 2)],
  },
  Level {
    title: "Knife Edge",
    tip: "Three secrets, and Gus may have only one. Mind the order.",
    drawer: Drawer.from_plan([
      "pip  gus  .    ada ",
      "kay  .    .    .   ",
      ".    kit  knox .   ",
      "bea  .    .    cleo",
    ]),
    known: facts("ada party, bea cake, cleo gift"),
    must_learn: facts("gus party, kit party cake gift, knox party cake gift"),
    must_never_hear: facts("pip party cake gift, gus gift cake"),
    solution: [row(3, -1), column(1, 1), row(1, 2), column(3, -1)],
  },
]
