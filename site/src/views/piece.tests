import test_tabs { css }
import ../helpers { drag, open_level }
import ../rules/drawer { column }

test "a fork shows its newest rumor on its tines" with test_tabs {
  tab = open_level(15)
  expect tab.count(css(".speared")) == 1
  expect tab.count(css("[data-utensil=fern] .speared .rumor-party")) == 1
  drag(tab, column(0, -1))
  expect tab.count(css("[data-utensil=fern] .speared .rumor-cake")) == 1
}
