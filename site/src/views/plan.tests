import test_tabs { BrowserTab, css, wait }
import ../helpers { drag, open_level, point, remark }
import ../rules/drawer { column, row }

with test_tabs

// Where the rumor in the air set out from, as seen from its listener.
fn flight_origin(tab: BrowserTab) -> Text? { tab.attribute(css(".flight"), "style") }

test "the plan lists who must learn each rumor, and who must never hear it" {
  tab = open_level(5)
  expect tab.count(css(".plan article")) == 2
  expect tab.texts(css("#plan-party .tell b")) == ["Gus", "Cleo"]
  expect tab.texts(css("#plan-party .never b")) == ["Pip"]
  expect tab.texts(css("#plan-cake .tell b")) == ["Cleo"]
  expect tab.texts(css("#plan-cake .never b")) == ["Pip", "Gus"]
  expect tab.texts(css("#told")) == ["0 of 3 told"]
}

test "the plan and the news follow what's heard" {
  tab = open_level(5)
  drag(tab, row(2, 2))
  expect remark(tab) == "Nobody heard anything new."
  drag(tab, row(1, 1))
  expect remark(tab) == "Cleo heard about the cake."
  expect tab.texts(css("#plan-cake .heard b")) == ["Cleo"]
  expect tab.count(css("#plan-party .heard")) == 0
  drag(tab, row(2, 2))
  expect remark(tab)
    == "Cleo and Bea heard about the party. Ada heard about the cake. It’s a dead end since move 3."
  expect tab.texts(css("#told")) == ["2 of 3 told"]
}

test "a rumor is seen to cross a group one spoon at a time" {
  tab = open_level(4)
  drag(tab, column(3, -1))
  point(tab, 0.0, 1.0)
  tab.pointer_down()
  point(tab, 0.0, 3.0)
  tab.pointer_up()
  wait(300ms)
  expect tab.count(css(".flight")) == 1 and tab.count(css("#plan-party .heard")) == 0
  expect flight_origin(tab) == "--from-x: 0px; --from-y: -136px;"
  wait(380ms)
  expect tab.texts(css("#plan-party .heard b")) == ["Edie"]
  wait(380ms)
  expect flight_origin(tab) == "--from-x: 112px; --from-y: 0px;"
  tab.click("Undo")
  expect tab.count(css(".flight")) == 0
  wait(3s)
  expect tab.count(css("#plan-party .heard")) == 0
}

test "a nest lies under both spoons of a pair" {
  tab = open_level(15)
  expect ["x", "y", "width", "height"].filter_map(name => tab.attribute(css(".nest"), name))
    == ["228", "4", "216", "128"]
}

test "a fork shows its newest rumor on its tines" {
  tab = open_level(15)
  expect tab.count(css(".speared")) == 1
  expect tab.count(css("[data-utensil=fern] .speared .rumor-party")) == 1
  drag(tab, column(0, -1))
  expect tab.count(css("[data-utensil=fern] .speared .rumor-cake")) == 1
}

// A fork's tie-break goes by the table of rumors, and the player can only see the plan.
test "the plan lists the rumors in the order in which a fork takes them" {
  titles = open_level(21).texts(css(".plan h4")).map(text => "{text.words().list()[1]}")
  expect titles == ["party", "cake", "gift", "fib"]
}
