// The keys for Undo, Redo, Restart and Hint, and where they leave the focus.
import test_tabs { css }
import ../helpers {
  drag, drawn, hold, move_count, mute_for_speed, open_for_keys, open_level, press_all,
}
import ../rules/drawer { column, row }

with test_tabs

test "the shortcuts work with nothing in focus" {
  tab = open_level(1)
  drag(tab, row(0, 1))

  // This disables the button, which then loses the focus.
  tab.click("Undo")
  for (key, count) in [("y", "1"), ("z", "0"), ("y", "1"), ("r", "0")] {
    press_all(tab, key)
    expect move_count(tab) == count
  }
}

test "holding Z goes on undoing" {
  tab = open_level(1)
  for distance in [1, -1, 1, -1] { drag(tab, column(1, distance)) }
  hold(tab, "z", 2)
  expect move_count(tab) == "1"
}

test "after Z takes back a leak, the keys are on the drawer again" {
  tab = open_for_keys(1)
  press_all(tab, "down space right space")
  expect tab.is_focused("Take it back")
  press_all(tab, "z right space down space")
  expect move_count(tab) == "1" and drawn(tab) == "ada . . / . . . / pip . bea"
}

test "after R starts a won level again, the keys are on the drawer" {
  tab = open_for_keys(1)
  press_all(tab, "space right right space")
  expect tab.is_focused("Next drawer")
  press_all(tab, "r")
  expect tab.is_focused(css("#board"))
}

// In the first level, two slides win from the top row, and one leaks from the middle row.
table Stroke | keys: Str {
  slide      | "space right space"
  down       | "down"
  undo       | "z"
  redo       | "y"
  restart    | "r"
  hint       | "h"
}

type Strokes = List<Stroke> where it.size <= 12

test "whatever is played by key, the focus is on the drawer, or on the card that ended the game" (
  strokes: Strokes,
) {
  set_time_limit(120s)
  tab = open_level(1)
  mute_for_speed(tab)
  tab.focus(css("#board"))
  tab.set_frame_rate(4)
  for stroke in strokes {
    press_all(tab, stroke.keys)
    is_over = tab.count(css(".verdict")) > 0
    expect tab.is_focused(css(if is_over { ".verdict .primary" } else { "#board" }))
  }
}
