// Undo, Redo and Restart on the page. Nudges and hints have test files of their own.
import test_tabs { css, wait }
import ../helpers { drag, drawn, move_count, open_level }
import ../rules/drawer { column, row }

with test_tabs

test "Undo takes back what was heard, Redo says it again, and Restart can be undone" {
  tab = open_level(1)
  drag(tab, column(1, 1))
  drag(tab, row(0, 2))
  for (button, count, known) in [
    ("Undo", "1", 0), ("Redo", "2", 1), ("Restart", "0", 0), ("Undo", "2", 1),
  ] {
    tab.click(button)
    wait(3s)
    expect move_count(tab) == count and tab.count(css("[data-utensil=bea] .known")) == known
  }

  expect drawn(tab) == ". . ada / . . bea / pip . ."
}
