test "names are listed as people say them" {
  expect listed(["Ada"]) == "Ada"
  expect listed(["Ada", "Bea", "Cleo"]) == "Ada, Bea and Cleo"
}

test "a tangled rumor's words give all that each spoon would let slip" {
  slips: List<Slip> = [
    Slip { spoon: :ada, rumors: [:cake, :gift] },
    Slip { spoon: :bea, rumors: [:gift] },
    Slip { spoon: :dot, rumors: [:cake, :gift] },
  ]
  obstacle = Obstacle { rumor: :party, listeners: [:gus, :kit], reason: :tangled(slips) }
  expect headline(obstacle) == "The party is tangled for Gus and Kit."
  expect explanation(obstacle)
    == "Ada and Dot would each let slip the cake and the gift. Bea would let slip the gift."
}

test "a buried rumor's words give each fork's newest" {
  covers: List<Cover> = [Cover { fork: :fern, newest: :fib }, Cover { fork: :fitz, newest: :gift }]
  obstacle = Obstacle { rumor: :cake, listeners: [:gus], reason: :buried(covers) }
  expect headline(obstacle) == "The cake is buried for Gus."
  expect explanation(obstacle)
    == "No spoon knows it. Fern has heard it, but her newest is the fib. Fitz has heard it, but his newest is the gift."
}
