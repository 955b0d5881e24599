// Undo, Redo and Restart on the page. Nudges and hints have test files of their own.
import test_tabs { css, wait }
import ../helpers { click, dead_end_card, drag, drawn, first_plan, move_count, open_level, played }
import ../rules/drawer { column, row }

with test_tabs

test "Undo takes back what was heard, Redo says it again, and Restart can be undone" {
  tab = open_level(1)
  drag(tab, column(1, 1))
  drag(tab, row(0, 2))
  for (button, count, known) in [
    ("Undo", "1", 0), ("Redo", "2", 1), ("Restart", "0", 0), ("Undo", "2", 1),
  ] {
    tab.click(button)
    wait(3s)
    expect move_count(tab) == count and tab.count(css("[data-utensil=bea] .known")) == known
  }

  expect drawn(tab) == ". . ada / . . bea / pip . ."
}

test "undoing a Restart shows the talk again if it brings back one move, but not if it's more" {
  set_time_limit(120s)
  tab = played(5, [row(1, 1)])
  click(tab, "Restart")
  tab.click("Undo")
  wait(300ms)
  expect tab.count(css(".flight")) > 0 and dead_end_card(tab).is_empty()
  wait(3s)
  expect tab.count(css(".flight")) == 0 and tab.count(css(".dead-end")) == 1
  drag(tab, column(2, 1))
  click(tab, "Restart")
  tab.click("Undo")
  expect move_count(tab) == "2" and tab.count(css(".dead-end")) == 1
  wait(300ms)
  expect tab.count(css(".flight")) == 0
}

test "a line glides back if just its move is taken back, but more moves go at once" {
  tab = played(1, [row(0, 1)])
  tab.click(each("Undo", "Restart"))
  expect move_count(tab) == "0" and drawn(tab) == ". ada . / . . bea / pip . ."
  wait(1s)
  expect drawn(tab) == first_plan
  for move in [row(0, 1), row(2, 1)] { drag(tab, move) }
  tab.click("Restart")
  expect drawn(tab) == first_plan
}
