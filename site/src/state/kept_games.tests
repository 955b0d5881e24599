import test_tabs { BrowserTab, css, open_tab, wait }
import ../helpers {
  drag, drawn, first_plan, kept_text, move_count, open_level, pick_in_menu, played, star_total,
  stars_shown, who_knows_of_party,
}
import ../rules/drawer { column, row }

with test_tabs

fn reload(tab: BrowserTab) {
  tab.reload()
  wait(1s)
}

test "a game outlasts another drawer, Back and a reload, until it's won" {
  set_time_limit(120s)
  tab = played(5, [row(2, 2), column(1, -1)])
  pick_in_menu(tab, 1)
  expect move_count(tab) == "0"
  tab.back()
  expect move_count(tab) == "2"
  tab.reload()

  // No time has passed, so the last move's talk isn't being played again.
  expect drawn(tab) == "pip . . bea / . ada cleo . / . gus . ." and move_count(tab) == "2"
  expect who_knows_of_party(tab) == ["Ada", "Cleo", "Gus"] and tab.is_disabled("Redo")
  tab.click("Undo")
  expect move_count(tab) == "1" and who_knows_of_party(tab) == ["Ada"]
  tab.click("Redo")
  wait(3s)
  drag(tab, row(1, 1))
  expect move_count(tab) == "3" and stars_shown(tab) == 3
  reload(tab)
  expect move_count(tab) == "0" and tab.texts(css("#best")) == ["3"]
  expect tab.stored_keys(:local) == ["progress"]
}

test "a leak comes back with its chain, and a Restart from before a reload can't be undone" {
  tab = open_level(1)
  drag(tab, row(1, 1))
  if each(true, false) {
    tab.reload()
  } else {
    for number in [2, 1] { pick_in_menu(tab, number) }
  }

  expect tab.texts(css(".chain b")) == ["Ada", "Bea", "Pip"] and tab.count(css("#best")) == 0
  tab.click("Restart")
  reload(tab)
  expect move_count(tab) == "0" and tab.is_disabled("Undo")
}

test "Undo, Redo and Restart are each kept, even to and from a win" {
  set_time_limit(120s)
  tab = played(1, [column(1, 1), column(1, -1), row(0, 2)])
  other = open_level(1)
  for (button, count) in [
    ("Undo", "2"), ("Redo", "0"), ("Undo", "2"), ("Undo", "1"), ("Redo", "2"), ("Restart", "0"),
    ("Undo", "2"),
  ] {
    tab.click(button)
    other.reload()
    expect move_count(other) == count
  }
}

test "two tabs keep two drawers' games" {
  (first, second) = (open_level(1), open_level(5))
  drag(first, row(0, 1))
  drag(second, row(2, 2))
  for tab in [first, second] { reload(tab) }
  expect drawn(first) == ". ada . / . . bea / pip . ." and move_count(first) == "1"
  expect drawn(second) == "pip gus . bea / . . cleo . / . ada . ." and move_count(second) == "1"
}

test "of two tabs on one drawer, each has its own game, and the last change is kept" {
  set_time_limit(120s)
  (first, second) = (open_level(1), open_level(1))
  drag(first, row(0, 1))

  // These change nothing, so they mustn't wipe the other tab's game.
  for key in ["r", "z", "y", "h"] { second.press(key) }
  drag(second, row(0, 3))
  pick_in_menu(second, 2)
  second.back()
  wait(1s)
  expect move_count(second) == "1"
  drag(first, column(2, 1))
  expect move_count(second) == "1"
  drag(second, column(0, -1))
  expect drawn(first) == ". ada . / . . . / pip . bea"
  first.visit("/")
  expect drawn(first) == ". ada . / pip . bea / . . ."
}

test "a junk drawer's game comes back at its own day's address, and no other's" {
  set_time_limit(120s)
  tab = open_tab("/?day=2027-03-01")
  drag(tab, row(0, 1))
  left = drawn(tab)
  wait(24h)
  tab.click("Drawers")
  tab.click("Today’s junk drawer")
  expect tab.address() == "/?day=2027-03-02" and move_count(tab) == "0"
  tab.visit("/?day=2027-03-01")
  expect drawn(tab) == left and move_count(tab) == "1"
}

test "a damaged game starts afresh, earns nothing, and costs no best and no other game" {
  set_time_limit(120s)
  (first, second) = (open_level(1), open_level(5))
  first.store(:local, "progress", `{"fewest_moves": {"level-1": 2, "level-3": 2}}`)
  drag(first, row(0, 1))
  drag(second, row(2, 2))
  expect first.stored(:local, "game/level-1") == kept_text([row(0, 1)])

  // Row 9, a full turn, a win, and some that can't be read.
  texts: List<Text> = [
    kept_text([row(8, 1)]),
    kept_text([row(0, 3)]),
    kept_text([row(0, 2)]),
    "",
    "null",
    `{"moves": [{"line"`,
  ]
  for text in texts {
    first.store(:local, "game/level-1", text)
    for tab in [first, second] { reload(tab) }
    expect move_count(first) == "0" and first.is_disabled("Undo") and move_count(second) == "1"
    expect first.texts(css("#best")) == ["2"] and star_total(first) == "★ 5/72"
  }

  drag(first, row(0, 1))
  reload(first)
  expect move_count(first) == "1"
}

test "a kept slide of any distance can be undone and redone" {
  set_time_limit(120s)
  tab = open_level(1)
  tab.store(:local, "game/level-1", kept_text([row(0, each(Int.max_value(), Int.min_value()))]))
  reload(tab)
  expect drawn(tab) == ". ada . / . . bea / pip . ."
  tab.click("Undo")
  wait(4s)
  expect drawn(tab) == first_plan
  tab.click("Redo")
  wait(4s)
  expect drawn(tab) == ". ada . / . . bea / pip . ."
}

test "with storage full, play goes on, and no earlier state of the game comes back" {
  tab = open_level(1)
  drag(tab, column(1, 1))
  tab.set_storage_full(true)
  drag(tab, column(1, -1))
  expect move_count(tab) == "2" and move_count(open_level(1)) == "0"
  tab.set_storage_full(false)
  drag(tab, column(1, 1))
  reload(tab)
  expect move_count(tab) == "3"
}
