import test_tabs { BoundingBox, BrowserTab, css, open_blank_tab, wait }
import ../helpers { drag, is_in_sight, remark, remark_line }
import ../rules/drawer { Move, column, row }

with test_tabs

fn open_on_phone(address: Str, width: Int = 844, height: Int = 390) -> BrowserTab {
  tab = open_blank_tab()
  tab.add_touch_screen()
  tab.resize(width, height)
  tab.set_frame_rate(4)
  tab.visit(address)
  wait(1s)
  tab
}

fn expect_all_in_sight(tab: BrowserTab, width: Int = 844, height: Int = 390) {
  words = tab.bounding_box(remark_line)
  expect is_in_sight(words, width, height)
  for target in [css("html"), remark_line] { expect not tab.overflows_horizontally(target) }
  for box in tab.bounding_boxes(css("#board, .controls button")) {
    expect is_in_sight(box, width, height) and not box.overlaps(words)
  }
}

test "on a phone on its side, a hint that says to undo is in sight" {
  tab = open_on_phone("/?level=17")
  for move in [row(0, 1), row(2, -1)] { drag(tab, move) }
  tab.tap("Hint")
  expect remark(tab) == "There’s no quick way from here. Undo 2 moves and ask again."
  expect_all_in_sight(tab)
}

test "on a phone on its side, what's said of a nudge is in sight" {
  tab = open_on_phone("/?level=5")
  for _ in 0..2 { drag(tab, row(2, 1)) }
  expect remark(tab).contains("Still move 1.")
  expect_all_in_sight(tab)
}

test "on a phone on its side, every drawer is in sight with its buttons and its hint" {
  set_time_limit(120s)
  (width, height) = each((844, 390), (740, 360), (932, 430))
  tab = open_on_phone("/?day=2027-03-01", width: width, height: height)
  expect_all_in_sight(tab, width: width, height: height)
  for number in 1..=24 {
    // A best makes the fullest row of controls.
    tab.store(:local, "progress", "\{\"fewest_moves\": \{\"level-{number}\": 12}}")
    tab.visit("/?level={number}")
    wait(1s)
    expect_all_in_sight(tab, width: width, height: height)
    tab.tap("Hint")
    expect_all_in_sight(tab, width: width, height: height)
  }
}

// The longest are from a search of 60,000 games in each of the fullest drawers.
test "on a phone on its side, the longest lines are in sight, whatever card comes with them" {
  set_time_limit(120s)
  games: List<(Int, List<Move>, Text)> = [
    (1, [row(0, 1), row(0, 1)], ".win"),
    (24, [row(0, 2), column(2, -1), row(2, 1), column(4, -1), row(2, 2)], ".win"),
    (12, [row(2, -1), column(3, -1), row(2, -1), row(2, 2)], ".dead-end"),
    (20, [column(0, 1), row(2, -1), row(0, -1), row(0, -2)], ".leak"),
    (23, [row(3, -1), row(0, 2), column(1, 2), column(1, -1)], ".leak"),
    (24, [column(0, 1), row(0, 2), row(1, 2), row(1, 2)], ".leak"),
  ]
  (number, moves, card) = games[each(0..games.size)]
  tab = open_on_phone("/?level={number}")
  for move in moves { drag(tab, move) }
  expect tab.count(css(card)) == 1
  expect_all_in_sight(tab)
}

test "on an upright phone or a larger screen, the line is under the drawer" {
  (width, height) = each((390, 844), (820, 1180), (1024, 600), (1280, 450))
  tab = open_on_phone("/?level=5", width: width, height: height)
  drawer = tab.bounding_box(css(".drawer"))
  expect tab.bounding_box(remark_line).y > drawer.y + drawer.height
}

test "the page fits a small phone, with its fullest row of controls" {
  tab = open_blank_tab()
  tab.store(:local, "progress", `{"fewest_moves": {"level-24": 12}}`)
  tab.resize(320, 640)
  tab.visit("/?level=24")
  wait(1s)
  drag(tab, row(1, -1))
  expect tab.count(css(".leak")) == 1 and not tab.overflows_horizontally(css("html"))
  tab.click(each("Drawers", "How to play"))
  expect not tab.overflows_horizontally(css("dialog"))
}
