import test_tabs { BrowserTab, css, open_blank_tab, open_tab, wait }
import ../helpers { drag, move_count, open_level, star_total, stars_shown }
import ../levels/chapters { levels }
import ../rules/drawer { column, row }

with test_tabs

// Wins the first level, after some moves that slide an empty column to and fro.
fn win_in(tab: BrowserTab, count: Int) {
  for i in 1..count {
    drag(tab, column(1, if i % 2 == 1 { 1 } else { -1 }))
  }

  drag(tab, row(0, 2))
}

test "a win is judged against the count to beat, and only the best is kept" {
  tab = open_level(1)
  win_in(tab, 3)
  expect tab.is_visible("Done in 3 moves. Can you do it in fewer than 3?") and stars_shown(tab) == 1
  tab.click("Restart")
  win_in(tab, 1)
  expect tab.is_visible("Done in 1 move, and it can’t be done in fewer.") and stars_shown(tab) == 3
  tab.click("Restart")
  win_in(tab, 2)
  expect tab.is_visible("Done in 2 moves, which beats 3. There’s a shorter way still.")
  expect stars_shown(tab) == 2 and tab.texts(css("#best")) == ["1"]
  expect star_total(tab) == "★ 3/72"
}

test "a leak isn't recorded as a win" {
  tab = open_level(1)
  drag(tab, row(1, 1))
  expect tab.count(css(".leak")) == 1 and tab.count(css(".win, #best")) == 0
}

test "a win that's undone keeps its best, and what's played afterward can't spoil it" {
  tab = open_level(1)
  win_in(tab, 2)
  tab.click("Undo")
  expect move_count(tab) == "1" and tab.texts(css("#best")) == ["2"]
  tab.click("Restart")
  drag(tab, row(1, 1))
  expect tab.count(css(".leak")) == 1
  tab.reload()
  expect tab.texts(css("#best")) == ["2"] and star_total(tab) == "★ 2/72"
}

test "wins in two tabs are both kept" {
  (first, second) = (open_level(1), open_level(2))
  win_in(first, 2)
  for move in levels[1].solution { drag(second, move) }
  first.reload()
  expect first.texts(css("#best")) == ["2"] and star_total(first) == "★ 5/72"
}

test "a win keeps the bests that another tab saved while this one was frozen" {
  tab = open_level(1)
  tab.store(:local, "progress", `{"fewest_moves": {"level-1": 1, "level-2": 2}}`, is_heard: false)
  win_in(tab, 2)
  tab.reload()
  expect tab.texts(css("#best")) == ["1"] and star_total(tab) == "★ 5/72"
}

test "a win that storage had no room for is saved with the next" {
  tab = open_level(1)
  tab.set_storage_full(true)
  win_in(tab, 1)
  expect tab.has_text(css("body"), "couldn't be saved")
  tab.set_storage_full(false)
  tab.click("Next drawer")
  wait(1s)
  for move in levels[1].solution { drag(tab, move) }
  tab.reload()
  expect star_total(tab) == "★ 6/72"
}

test "a win stays on the screen, and a later visit opens the next level" {
  tab = open_tab("/")
  wait(1s)
  win_in(tab, 1)
  expect tab.texts(css("h2")) == ["Psst!"]
  tab.reload()
  expect tab.texts(css("h2")) == ["Round the Back"]
}

test "the next drawer starts afresh, and Back returns to the last" {
  tab = open_level(1)
  win_in(tab, 1)
  tab.click("Next drawer")
  expect tab.texts(css("h2")) == ["Round the Back"]
  expect move_count(tab) == "0" and tab.is_disabled("Undo") and tab.count(css("#best")) == 0
  tab.back()
  expect tab.texts(css("h2")) == ["Psst!"] and tab.texts(css("#best")) == ["1"]
}

test "the menu shows the stars of each level, and opens any of them" {
  tab = open_blank_tab()
  tab.store(:local, "progress", `{"fewest_moves": {"level-1": 1, "level-3": 3, "level-24": 7}}`)
  tab.visit("/")
  expect star_total(tab) == "★ 6/72"
  tab.click("Drawers")
  expect [1, 2, 3, 24].map(n => tab.count(css("a[href$='level={n}'] .earned"))) == [3, 0, 2, 1]
  expect tab.texts(css("[aria-current] .label")) == ["2 Round the Back"]
  tab.click(css("a[href$='level=13']"))
  expect tab.count(css("dialog")) == 0 and tab.texts(css("h2")) == ["Latest News"]
}

test "an address that names no level opens the first" {
  tab = open_tab("/?level={each("0", "25", "-1", "soup", "")}")
  expect tab.texts(css("h2")) == ["Psst!"]
}

test "the party begins only after the last level" {
  set_time_limit(120s)
  (number, heading, hats) =
    each((14, "Pip doesn’t suspect a thing.", 3), (24, "Surprise! Pip had no idea.", 12))
  tab = open_level(number)
  for move in levels[number - 1].solution { drag(tab, move) }
  expect tab.texts(css(".win h3")) == [heading] and tab.count(css(".piece .hat")) == hats
}
