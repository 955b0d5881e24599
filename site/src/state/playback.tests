import test_tabs { BrowserTab, css, wait }
import ../helpers { drag, open_level, point }
import ../rules/drawer { column }

with test_tabs

// Where the rumor in the air set out from, as seen from its listener.
fn flight_origin(tab: BrowserTab) -> Text? { tab.attribute(css(".flight"), "style") }

test "a rumor is seen to cross a group one spoon at a time" {
  tab = open_level(4)
  drag(tab, column(3, -1))
  point(tab, 0.0, 1.0)
  tab.pointer_down()
  point(tab, 0.0, 3.0)
  tab.pointer_up()
  wait(300ms)
  expect tab.count(css(".flight")) == 1 and tab.count(css("#plan-party .heard")) == 0
  expect flight_origin(tab) == "--from-x: 0px; --from-y: -136px;"
  wait(380ms)
  expect tab.texts(css("#plan-party .heard b")) == ["Edie"]
  wait(380ms)
  expect flight_origin(tab) == "--from-x: 112px; --from-y: 0px;"
  tab.click("Undo")
  expect tab.count(css(".flight")) == 0
  wait(3s)
  expect tab.count(css("#plan-party .heard")) == 0
}
