import test_tabs { css, open_tab }

test "the rules open and close" with test_tabs {
  tab = open_tab("/")
  tab.click("How to play")
  expect tab.is_visible("Knives pass on nothing.")
  tab.press("escape")
  expect not tab.is_visible("Knives pass on nothing.") and tab.is_focused("How to play")
}

test "the rules explain each kind of dead end" with test_tabs {
  tab = open_tab("/")
  tab.click("How to play")
  expect tab.has_text(
    css("dialog"),
    each("dead end", "buried", "tangled", "cornered", "Out of reach"),
  )
}

test "the rules explain the nudge" with test_tabs {
  tab = open_tab("/")
  tab.click("How to play")
  expect tab.has_text(css("dialog"), "same line again is a nudge, and it’s still the same move.")
}
