import test_tabs { css }
import ../helpers { drag, open_level, star_total, stars_shown, win_in }
import ../levels/chapters { levels }

with test_tabs

test "a win is judged against the count to beat, and only the best is kept" {
  tab = open_level(1)
  win_in(tab, 3)
  expect tab.is_visible("Done in 3 moves. Can you do it in fewer than 3?") and stars_shown(tab) == 1
  tab.click("Restart")
  win_in(tab, 1)
  expect tab.is_visible("Done in 1 move, and it can’t be done in fewer.") and stars_shown(tab) == 3
  tab.click("Restart")
  win_in(tab, 2)
  expect tab.is_visible("Done in 2 moves, which beats 3. There’s a shorter way still.")
  expect stars_shown(tab) == 2 and tab.texts(css("#best")) == ["1"]
  expect star_total(tab) == "★ 3/72"
}

test "the party begins only after the last level" {
  set_time_limit(120s)
  (number, heading, hats) =
    each((14, "Pip doesn’t suspect a thing.", 3), (24, "Surprise! Pip had no idea.", 12))
  tab = open_level(number)
  for move in levels[number - 1].solution { drag(tab, move) }
  expect tab.texts(css(".win h3")) == [heading] and tab.count(css(".piece .hat")) == hats
}
