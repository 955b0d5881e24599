import ../rules/drawer { Drawer, column, row }
import ../rules/level { Level, facts }

pub const levels: List<Level> = [
  Level {
    title: "Guest List",
    tip: "Fern has the gift on her tines, but only until she overhears something new.",
    drawer: Drawer.from_plan([
      ".    .    .    ada ",
      "bea  .    .    .   ",
      ".    dot  gus  .   ",
      "fern pip  kit  cleo",
    ]),
    known: facts("ada party, bea cake, fern gift"),
    must_learn: facts("cleo party cake gift, dot party cake gift, gus party"),
    must_never_hear: facts("pip party cake gift, gus gift"),
    solution: [row(1, -1), column(1, 1), row(0, -1), column(2, -1)],
  },
  Level {
    title: "The Long Drawer",
    tip: "Work out who has to hear first, before the rumors get mixed.",
    drawer: Drawer.from_plan([
      "gus  kit  .    .    bea ",
      ".    pip  .    ada  .   ",
      ".    knox fitz .    fern",
    ]),
    known: facts("ada party gift, bea cake"),
    must_learn: facts("gus gift cake, kit party cake, knox gift"),
    must_never_hear: facts("pip party cake gift, gus party"),
    solution: [row(1, -1), column(4, 1), column(2, -1), row(0, 2)],
  },
  Level {
    title: "Cold Feet",
    tip: "Bea knows the fib, but she can’t tell Pip without blurting out the cake.",
    drawer: Drawer.from_plan([
      "kit  flo  .    cleo",
      ".    kay  pip  .   ",
      "ada  .    edie .   ",
      ".    fern .    bea ",
    ]),
    known: facts("ada party, bea cake fib, cleo gift"),
    must_learn: facts("pip fib, edie party cake gift, kay gift"),
    must_never_hear: facts("pip party cake gift"),
    solution: [row(3, 1), column(0, 2), row(2, 2), row(0, 1)],
  },
  Level {
    title: "Loose Lips",
    tip: "Two spoons know two things each, and neither can be trusted near Pip.",
    drawer: Drawer.from_plan([
      ".    fitz pip  .   ",
      "gus  knox .    ada ",
      "kit  fern .    .   ",
      ".    cleo .    bea ",
    ]),
    known: facts("ada party cake, bea gift fib"),
    must_learn: facts("pip fib, gus cake, cleo party gift, kit party"),
    must_never_hear: facts("pip party cake gift, gus party"),
    solution: [row(0, 2), column(3, 2), row(1, 2), row(3, 1), column(1, 2)],
  },
  Level {
    title: "Three Tines",
    tip: "Each fork holds one piece of the plan. Collect them one spoon at a time.",
    drawer: Drawer.from_plan([
      "kit  .    .    flo ",
      ".    bea  .    dot ",
      "ada  .    pip  cleo",
      ".    fern .    fitz",
    ]),
    known: facts("fern party, fitz cake, flo gift, ada fib"),
    must_learn: facts("pip fib, bea party cake gift, cleo party cake gift, dot party cake gift"),
    must_never_hear: facts("pip party cake gift"),
    solution: [row(0, 2), column(1, -1), row(1, 2), row(3, 1), row(2, 1)],
  },
  Level {
    title: "Surprise!",
    tip: "It’s tonight. Get everyone ready, and keep Pip sweetly clueless for a few minutes more.",
    is_finale: true,
    drawer: Drawer.from_plan([
      "dot  .    bea  .    cleo",
      "kit  kay  .    pip  .   ",
      ".    .    knox .    gus ",
      "ada  .    fern fitz edie",
    ]),
    known: facts("ada party, bea cake, cleo gift fib"),
    must_learn: facts(
      "pip fib, dot party cake gift, edie party cake gift, gus party, kit party, knox cake"
    ),
    must_never_hear: facts("pip party cake gift"),
    solution: [row(0, 2), column(2, -1), row(2, 1), column(4, -1), row(2, 2)],
  },
]
