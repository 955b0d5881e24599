import test_tabs { css, open_tab }

with test_tabs

test "the drawer is drawn with everyone in it" {
  tab = open_tab("/")
  expect tab.count(css(".piece")) == 12
  expect tab.attribute(css("[data-utensil=pip]"), "transform") == "translate(392 204)"
  expect tab.count(css("[data-utensil=pip] .banned")) == 3
}
