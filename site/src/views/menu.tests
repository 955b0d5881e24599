import test_tabs { css, open_tab, wait }
import time
import ../helpers { drag, drawn }
import ../levels/daily

with test_tabs

test "today's drawer can be won, and leads on to the day before" {
  set_time_limit(120s)
  tab = open_tab("/")
  tab.click("Drawers")
  tab.click("Today’s junk drawer")
  expect tab.address() == "/?day=2027-03-01"
  wait(1s)
  for move in daily.level_for(time.Date.parse("2027-03-01") else panic("a date")).solution {
    drag(tab, move)
  }

  expect tab.is_visible("Done in 4 moves, and it can’t be done in fewer.")
  tab.click("The day before")
  expect tab.address() == "/?day=2027-02-28" and tab.count(css("#best")) == 0
  tab.click("Drawers")
  expect tab.is_visible("Today’s junk drawer · done in 4")
}

test "the browser deals a day the drawer that's pinned for it in daily.tests" {
  tab = open_tab("/?day=2027-01-08")
  expect drawn(tab) == "kit . . cleo / . ada . . / edie . pip . / flo kay . bea"
  expect tab.texts(css(".tell b")) == ["Cleo", "Kay", "Kay", "Flo", "Kay"]
}

test "a day that isn't one opens the first level" {
  expect open_tab("/?day=2027-02-30").texts(css("h2")) == ["Psst!"]
}

test "a menu that's left open overnight leads to the new day's drawer" {
  tab = open_tab("/")
  tab.click("Drawers")
  wait(24h)
  tab.click("Today’s junk drawer")
  expect tab.address() == "/?day=2027-03-02"
}
