// Which drawer each address opens, and the page as a whole.
import test_tabs { css, open_tab, wait }
import time
import ./helpers { drag, drawn, first_plan, move_count, open_level, win_in }
import ./levels/daily

with test_tabs

test "the first level is drawn with its rumors and its count" {
  tab = open_level(1)
  expect drawn(tab) == first_plan
  expect tab.count(css(".piece .token")) == 3
  expect tab.count(css("[data-utensil=ada] .known.rumor-party")) == 1
  expect tab.count(css("[data-utensil=bea] .wanted.rumor-party")) == 1
  expect tab.count(css("[data-utensil=pip] .banned.rumor-party")) == 1
  expect move_count(tab) == "0" and tab.texts(css("#to-beat")) == ["3"]
}

test "an address that names no level opens the first" {
  tab = open_tab("/?level={each("0", "25", "-1", "soup", "")}")
  expect tab.texts(css("h2")) == ["Psst!"]
}

test "a day that isn't one opens the first level" {
  expect open_tab("/?day=2027-02-30").texts(css("h2")) == ["Psst!"]
}

test "the browser deals a day the drawer that's pinned for it in daily.tests" {
  tab = open_tab("/?day=2027-01-08")
  expect drawn(tab) == "kit . . cleo / . ada . . / edie . pip . / flo kay . bea"
  expect tab.texts(css(".tell b")) == ["Cleo", "Kay", "Kay", "Flo", "Kay"]
}

test "a win stays on the screen, and a later visit opens the next level" {
  tab = open_tab("/")
  wait(1s)
  win_in(tab, 1)
  expect tab.texts(css("h2")) == ["Psst!"]
  tab.reload()
  expect tab.texts(css("h2")) == ["Round the Back"]
}

test "the next drawer starts afresh, and Back returns to the last" {
  tab = open_level(1)
  win_in(tab, 1)
  tab.click("Next drawer")
  expect tab.texts(css("h2")) == ["Round the Back"]
  expect move_count(tab) == "0" and tab.is_disabled("Undo") and tab.count(css("#best")) == 0
  tab.back()
  expect tab.texts(css("h2")) == ["Psst!"] and tab.texts(css("#best")) == ["1"]
}

test "today's drawer can be won, and leads on to the day before" {
  set_time_limit(120s)
  tab = open_tab("/")
  tab.click("Drawers")
  tab.click("Today’s junk drawer")
  expect tab.address() == "/?day=2027-03-01"
  wait(1s)
  for move in daily.level_for(time.Date.parse("2027-03-01") else panic("a date")).solution {
    drag(tab, move)
  }

  expect tab.is_visible("Done in 4 moves, and it can’t be done in fewer.")
  tab.click("The day before")
  expect tab.address() == "/?day=2027-02-28" and tab.count(css("#best")) == 0
  tab.click("Drawers")
  expect tab.is_visible("Today’s junk drawer · done in 4")
}

test "nothing that's done at random breaks the page" {
  set_time_limit(120s)
  open_level(each(1, 15)).run_random_steps(60)
}
