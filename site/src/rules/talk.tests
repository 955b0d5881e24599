fn start(known: [(Utensil, Rumor)]) -> List<Whisper> {
  known.map(((listener, rumor)) => Whisper { rumor, teller: none, listener, move_number: 0 })
}

// Has the drawer talk some number of times, and lists what was said as "teller rumor listener".
fn said(plan: [Str], known: [(Utensil, Rumor)], rounds: Int = 1) -> List<Text> {
  var log = start(known)
  for move_number in 1..=rounds { log = talk(Drawer.from_plan(plan), log, move_number) }
  log.filter_map(
    whisper => "{(try whisper.teller).name} {whisper.rumor.name} {whisper.listener.name}"
  )
}

test "a group pools its rumors, one neighbor at a time" {
  expect said(["ada bea .", ". cleo ."], [(:ada, :party), (:cleo, :cake)])
    == ["ada party bea", "cleo cake bea", "bea party cleo", "bea cake ada"]
}

test "separate groups keep their rumors to themselves" {
  expect said(["ada bea . cleo dot"], [(:ada, :party), (:dot, :cake)])
    == ["ada party bea", "dot cake cleo"]
}

test "a knife hears everything and says nothing" {
  expect said(["ada kit pip"], [(:ada, :party), (:ada, :cake)], rounds: 3)
    == ["ada party kit", "ada cake kit"]
}

test "a fork passes on only the rumor that it heard last" {
  expect said(["fern pip"], [(:fern, :fib), (:fern, :party)], rounds: 3) == ["fern party pip"]
}

test "of the rumors that a fork overhears at once, the last in the list is its newest" {
  expect said(["ada fern pip"], [(:ada, :fib), (:ada, :party)], rounds: 3)
    == ["ada party fern", "ada fib fern", "fern fib pip"]
}

test "hearing an old rumor again doesn't make it a fork's newest" {
  expect said(["ada fern pip"], [(:ada, :party), (:fern, :party), (:fern, :cake)], rounds: 3)
    == ["fern cake pip", "fern cake ada"]
}

test "a rumor crosses one fork a move" {
  plan = ["ada fern fitz bea"]
  expect said(plan, [(:ada, :party)]) == ["ada party fern"]
  expect said(plan, [(:ada, :party)], rounds: 2) == ["ada party fern", "fern party fitz"]
}

test "nestled spoons don't listen to a fork, but it overhears all that they've pooled" {
  expect said(["ada bea fern"], [(:ada, :party), (:fern, :cake)])
    == ["ada party bea", "bea party fern"]
}

test "an empty drawer has nothing to say" { expect said([". ."], []).is_empty() }
