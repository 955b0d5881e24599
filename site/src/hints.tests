// What the page says when it's asked for a hint. rules/hint.tests has how a hint is chosen.
import test_tabs { BrowserTab, css }
import ./helpers {
  down_and_up, drag, hold, move_count, mute_for_speed, open_level, played, press_all, remark,
  stars_shown,
}
import ./rules/drawer { column, row }

with test_tabs

fn ask_for_hint(tab: BrowserTab) -> Text {
  tab.click("Hint")
  remark(tab)
}

// Makes each slide that the hints name, until the game is won. Gives its count and its stars.
fn follow_hints(tab: BrowserTab) -> (Text, Int) {
  while tab.is_enabled("Hint") {
    words = ask_for_hint(tab).replace(",", "").words().list()
    ["Slide", axis, number, way, "by", far, ..] = words else panic("the hints ran out")
    index = (number.to_int() else panic("no line")) - 1
    distance = (far.to_int() else panic("no distance")) * if way is "left" | "up" { -1 } else { 1 }
    drag(tab, if axis == "row" { row(index, distance) } else { column(index, distance) })
  }

  (move_count(tab), stars_shown(tab))
}

test "a hint says how far to go back from a dead end" {
  // Ada and Bea now both know the cake, so nobody can tell Gus about only the party.
  tab = open_level(5)
  drag(tab, column(3, 1))
  drag(tab, column(0, 1))
  tab.click("Hint")
  expect remark(tab) == "This game can’t be won. Undo 2 moves and ask again."
  expect tab.count(css(".suggestion")) == 0
}

// This plays by key, since the simulated browser has no layout to drag in.
test "a hint says to Restart just when Undo can't go back far enough" {
  set_time_limit(120s)
  tab = open_level(5)
  mute_for_speed(tab)
  tab.focus(css("#board"))

  // The first slide leaves the solution for no dead end, and the rest are of an empty column.
  for key in "down space right right space {down_and_up(999)} h".words() { tab.press(key) }

  expect remark(tab) == "There’s no quick way from here. Undo 1,000 moves and ask again."
  for key in "space up space h".words() { tab.press(key) }
  expect remark(tab) == "There’s no quick way from here. Restart and ask again."

  // That leaves 1,000 moves, but only 999 Undos.
  for key in ["z", "h"] { tab.press(key) }
  expect remark(tab) == "There’s no quick way from here. Restart and ask again."
  for key in ["r", "h"] { tab.press(key) }
  expect remark(tab) == "Slide row 3 right by 2, and you can finish in 2 more."
}

test "a hint gives the nudge that earns three stars" {
  // Without a nudge, there's no way from here that's short enough for a hint.
  tab = open_level(23)
  drag(tab, row(1, 2))
  tab.click("Hint")
  expect remark(tab) == "Slide row 2 right by 1, and you can finish in 4 more."
  drag(tab, row(1, 1))
  expect move_count(tab) == "1"
}

test "a hint gives the nudge that saves the second star, but none in a tie" {
  set_time_limit(120s)
  tab = played(1, [row(2, -1), row(1, -1)])
  expect ask_for_hint(tab) == "Slide row 2 left by 1, and you’re done."
  expect follow_hints(tab) == ("2", 2)
  tab.click("Restart")
  drag(tab, row(2, 1))
  expect ask_for_hint(tab).ends_with("and you’re done.")
  expect follow_hints(tab) == ("2", 2) and not remark(tab).contains("Still move")
}

test "the hints win at the lowest count when that takes a nudge and more moves" {
  set_time_limit(120s)
  tab = open_level(14)
  drag(tab, row(2, -1))
  expect follow_hints(tab) == ("3", 2)
}

test "a hint looks three moves beyond a nudge" {
  set_time_limit(120s)
  tab = open_level(6)
  drag(tab, column(0, -1))
  hint = ask_for_hint(tab)
  expect hint.starts_with("Slide column 1 ") and hint.ends_with("and you can finish in 3 more.")
  expect follow_hints(tab) == ("4", 2)
}

const no_quick_way = "There’s no quick way from here. Undo 1 move and ask again."

// Few hints take longer than this game's, which is about a second.
fn hard_to_hint() -> BrowserTab {
  tab = open_level(24)
  drag(tab, column(1, 1))
  tab
}

// The page's clock stands still while it works, so it's the time limit that catches a wait.
test "holding H gives the hint of one press, with no further wait" {
  set_time_limit(30s)
  tab = hard_to_hint()
  hold(tab, "h", 60)
  expect remark(tab) == no_quick_way
  tab.press("z")
  expect move_count(tab) == "0"
  tab.press("h")
  expect remark(tab) == "Slide row 1 right by 2, and you can finish in 4 more."
}

// It's proved that asking makes no search while there's a hint.
test "a hint stays for as long as the game is unchanged" {
  set_time_limit(120s)
  tab = hard_to_hint()
  expect ask_for_hint(tab) == no_quick_way
  tab.focus(css("#board"))
  for keys in ["y", "space right escape", "space down up space"] { press_all(tab, keys) }
  drag(tab, row(0, 5))
  for target in ["Turn sound off", "Drawers", css("dialog a[aria-current]")] { tab.click(target) }
  expect remark(tab) == no_quick_way and ask_for_hint(tab) == no_quick_way
}

test "with no move made, Z and Y leave a hint be, and R puts it away" {
  tab = open_level(1)
  press_all(tab, "h z y")
  expect remark(tab) == "Slide row 1 right by 2, and you’re done."
  press_all(tab, "r")
  expect remark(tab) == "Drag any row or column, as far as you like."
}
