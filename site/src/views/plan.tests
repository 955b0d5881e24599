import test_tabs { css }
import ../helpers { drag, open_level, remark }
import ../rules/drawer { row }

with test_tabs

test "the plan lists who must learn each rumor, and who must never hear it" {
  tab = open_level(5)
  expect tab.count(css(".plan article")) == 2
  expect tab.texts(css("#plan-party .tell b")) == ["Gus", "Cleo"]
  expect tab.texts(css("#plan-party .never b")) == ["Pip"]
  expect tab.texts(css("#plan-cake .tell b")) == ["Cleo"]
  expect tab.texts(css("#plan-cake .never b")) == ["Pip", "Gus"]
  expect tab.texts(css("#told")) == ["0 of 3 told"]
}

test "the plan and the news follow what's heard" {
  tab = open_level(5)
  drag(tab, row(2, 2))
  expect remark(tab) == "Nobody heard anything new."
  drag(tab, row(1, 1))
  expect remark(tab) == "Cleo heard about the cake."
  expect tab.texts(css("#plan-cake .heard b")) == ["Cleo"]
  expect tab.count(css("#plan-party .heard")) == 0
  drag(tab, row(2, 2))
  expect remark(tab)
    == "Cleo and Bea heard about the party. Ada heard about the cake. It’s a dead end since move 3."
  expect tab.texts(css("#told")) == ["2 of 3 told"]
}

// A fork's tie-break goes by the table of rumors, and the player can only see the plan.
test "the plan lists the rumors in the order in which a fork takes them" {
  titles = open_level(21).texts(css(".plan h4")).map(text => "{text.words().list()[1]}")
  expect titles == ["party", "cake", "gift", "fib"]
}
