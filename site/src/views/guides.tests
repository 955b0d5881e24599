import test_tabs { css }
import ../helpers { drag, open_level, remark }
import ../rules/drawer { column, row }

with test_tabs

test "a hint names a move and marks its line, until something moves" {
  tab = open_level(4)
  tab.click("Hint")
  expect remark(tab) == "Slide column 4 up by 1, and you can finish in 1 more."
  expect tab.attribute(css(".suggestion .lane"), "x") == "336"
  expect tab.count(css(".suggestion [transform$='rotate(90) scale(-1 1)']")) == 1
  drag(tab, column(3, -1))
  expect tab.count(css(".suggestion")) == 0
  tab.press("h")
  expect remark(tab) == "Slide row 1 right by 2, and you’re done."
  expect tab.count(css(".suggestion path")) == 2
  drag(tab, row(0, 2))
  expect tab.is_disabled("Hint")
}
