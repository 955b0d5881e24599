import test_tabs { BoundingBox, BrowserTab, css, open_blank_tab, wait }
import ../helpers { drag }
import ../rules/drawer { column, row }

with test_tabs

fn open_on_phone(address: Str, width: Int = 844, height: Int = 390) -> BrowserTab {
  tab = open_blank_tab()
  tab.add_touch_screen()
  tab.resize(width, height)
  tab.set_frame_rate(4)
  tab.visit(address)
  wait(1s)
  tab
}

// The browser scrolls by whole pixels, so a fraction of one may be left over.
fn is_inside(box: BoundingBox, width: Int, height: Int) -> Bool {
  min(box.x, box.y) > -1.0
    and box.x + box.width < F64(width) + 1.0
    and box.y + box.height < F64(height) + 1.0
}

fn expect_all_in_sight(tab: BrowserTab, width: Int = 844, height: Int = 390) {
  words = tab.bounding_box(css("#news"))
  expect is_inside(words, width, height) and not tab.overflows_horizontally(css("html, #news"))
  for box in tab.bounding_boxes(css("#board, .controls button")) {
    expect is_inside(box, width, height) and not box.overlaps(words)
  }
}

test "on a phone on its side, a hint that says to undo is in sight" {
  tab = open_on_phone("/?level=17")
  for move in [row(0, 1), row(2, -1)] { drag(tab, move) }
  tab.tap("Hint")
  expect tab.texts(css("#news")) == ["There’s no quick way from here. Undo 2 moves and ask again."]
  expect_all_in_sight(tab)
}

test "on a phone on its side, what's said of a nudge is in sight" {
  tab = open_on_phone("/?level=5")
  for _ in 0..2 { drag(tab, row(2, 1)) }
  expect tab.has_text(css("#news"), "Still move 1.")
  expect_all_in_sight(tab)
}
