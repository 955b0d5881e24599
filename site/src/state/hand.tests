import test_tabs { BrowserTab, css, wait }
import ../helpers {
  drag, drawn, first_plan, move_count, open_for_keys, open_level, point, press_all, tap,
}
import ../rules/drawer { column, row }

with test_tabs

test "dragging slides a row or a column, and wraps it" {
  tab = open_level(1)
  drag(tab, row(2, 1))
  drag(tab, column(1, 1))
  expect drawn(tab) == "ada pip . / . . bea / . . ."
  expect move_count(tab) == "2"
}

test "a held line shows who would nestle, and nobody talks until it's let go" {
  tab = open_level(1)
  point(tab, 0.0, 0.0)
  tab.pointer_down()
  point(tab, 0.1, 2.2)
  wait(2s)
  expect tab.attribute(css(".nest"), "data-pair") == "ada bea"
  expect ["x", "y", "width", "height"].filter_map(name => tab.attribute(css(".nest"), name))
    == ["228", "4", "104", "264"]

  // Ada is partway off the right side, and so partway in at the left.
  expect tab.count(css("[data-utensil=ada]")) == 2
  expect tab.count(css("[data-utensil=ada][transform^='translate(-']")) == 1
  expect tab.count(css("[data-utensil=bea] .known")) == 0
  point(tab, 0.0, 0.3)
  tab.pointer_up()
  wait(1s)
  expect drawn(tab) == first_plan and move_count(tab) == "0" and tab.count(css(".nest")) == 0
}

test "a drag keeps to its row when the hand wanders" {
  tab = open_level(1)
  point(tab, 0.0, 0.0)
  tab.pointer_down()
  point(tab, 0.0, 0.6)
  point(tab, 2.0, 1.0)
  tab.pointer_up()
  wait(1s)
  expect drawn(tab) == ". ada . / . . bea / pip . ."
}

test "dragging a row all the way round isn't a move" {
  tab = open_level(1)
  drag(tab, row(0, 3))
  expect drawn(tab) == first_plan and move_count(tab) == "0" and tab.is_disabled("Undo")
}

test "a finger drags too" {
  tab = open_level(1)
  tab.finger_down(css("#board"), 50.0, 60.0)
  tab.finger_move(css("#board"), 160.0, 60.0)
  tab.finger_up()
  wait(1s)
  expect drawn(tab) == ". ada . / . . bea / pip . ."
}

test "a second finger is ignored, and an interrupted drag isn't a move" {
  tab = open_level(1)
  tab.finger_down(css("#board"), 50.0, 60.0)
  tab.finger_move(css("#board"), 160.0, 60.0)
  tab.finger_down(css("#board"), 280.0, 340.0, finger: 2)
  tab.finger_up(finger: 2)
  expect drawn(tab) != first_plan and move_count(tab) == "0"
  tab.cancel_touch()
  wait(1s)
  expect drawn(tab) == first_plan and move_count(tab) == "0"
}

test "two taps in a line make a move" {
  tab = open_level(1)
  tap(tab, 1.0, 2.0)
  expect tab.count(css(".destination")) == 4
  tap(tab, 2.0, 2.0)
  expect drawn(tab) == "ada . . / . . . / pip . bea" and tab.count(css(".destination")) == 0
}

test "a second tap out of line picks afresh, and one on the same spot puts it down" {
  tab = open_level(1)
  tap(tab, 0.0, 0.0)
  tap(tab, 1.0, 2.0)
  expect tab.count(css(".picked")) == 1
  tap(tab, 1.0, 2.0)
  expect tab.count(css(".picked")) == 0 and move_count(tab) == "0"
}

test "several steps by key are one move, and turning a corner starts again" {
  tab = open_for_keys(1)
  press_all(tab, "space down right right")
  expect drawn(tab) == ". . ada / . . bea / pip . ." and move_count(tab) == "0"
  press_all(tab, "enter")
  expect move_count(tab) == "1" and tab.is_focused("Next drawer")
  press_all(tab, "enter")
  expect tab.texts(css("h2")) == ["Round the Back"] and tab.is_focused(css("#board"))
}

test "Escape, or leaving the board, puts a held line back" {
  tab = open_for_keys(1)
  press_all(tab, "space right {each("escape", "tab")}")
  expect drawn(tab) == first_plan and move_count(tab) == "0"
}

test "the cursor wraps, and says what it's on" {
  tab = open_for_keys(13)
  expect tab.has_text(css("#under-cursor"), "Row 1, column 1: empty.")
  press_all(tab, "left down")
  expect tab.texts(css("#under-cursor")) == [
    "Row 2, column 3: Fern, a fork who has heard about the party and about the cake. The cake is newest.",
  ]
}

test "Undo in the middle of a drag drops the line" {
  tab = open_level(1)
  drag(tab, row(0, 1))
  point(tab, 1.0, 2.0)
  tab.pointer_down()
  point(tab, 1.0, 0.0)
  tab.press("z")
  tab.pointer_up()
  wait(1s)
  expect drawn(tab) == first_plan and move_count(tab) == "0"
}

// A browser takes the pointer from the board like this when it finds that it missed the release.
test "a drag whose release is never heard doesn't stick to the mouse" {
  tab = open_level(1)
  point(tab, 0.0, 0.0)
  tab.pointer_down()
  point(tab, 0.0, 1.0)
  tab.fire_event(css("#board"), "lostpointercapture")
  point(tab, 0.0, 2.0)
  wait(1s)
  expect drawn(tab) == first_plan
}

test "however a drag is broken off, no move is made, and the next drag starts afresh" {
  set_time_limit(120s)
  tab = open_level(1)
  point(tab, 0.0, 0.0)
  tab.pointer_down()
  point(tab, 0.0, 1.0)
  match each("escape", "tab", "pointercancel", "lostpointercapture", "contextmenu") {
    "escape" => tab.press("escape")
    "tab" => tab.press("tab")
    name => tab.fire_event(css("#board"), name)
  }

  point(tab, 0.0, 2.0)
  tab.pointer_up()
  wait(1s)
  expect drawn(tab) == first_plan and move_count(tab) == "0"
  drag(tab, row(2, 1))
  expect drawn(tab) == "ada . . / . . bea / . pip ." and move_count(tab) == "1"
}

// On a Mac, a click with Ctrl is a press of the main button, whose release goes to the menu.
test "a press that opens the browser's menu doesn't stick to the mouse" {
  tab = open_level(1)
  point(tab, 0.0, 0.0)
  tab.pointer_down()
  tab.fire_event(css("#board"), "contextmenu")
  point(tab, 0.0, 2.0)
  wait(1s)
  expect drawn(tab) == first_plan
}

test "a finger that rests for long enough to ask for a menu can still drag" {
  tab = open_level(1)
  tab.finger_down(css("#board"), 50.0, 60.0)
  tab.fire_event(css("#board"), "contextmenu")
  tab.finger_move(css("#board"), 160.0, 60.0)
  tab.finger_up()
  wait(1s)
  expect drawn(tab) == ". ada . / . . bea / pip . ."
}

// The page hears this press, but the test's mouse has no button down, as if its release were lost.
fn press_and_lose_release(tab: BrowserTab, name: Str) {
  tab.fire_event(css("[data-utensil={name}]"), "pointerdown")
}

test "a press whose release is lost before the mouse has moved doesn't stick to it" {
  tab = open_level(1)
  point(tab, 0.0, 0.0)
  press_and_lose_release(tab, "ada")
  point(tab, 0.0, 2.0)
  wait(1s)
  expect drawn(tab) == first_plan
  tap(tab, 0.0, 2.0)
  expect drawn(tab) == first_plan and move_count(tab) == "0"
}

test "wherever a mouse goes with no button down, nothing is held, and any kind of move works next" {
  set_time_limit(120s)
  tab = open_for_keys(1)
  if each(false, true) { tap(tab, 0.0, 0.0) }
  point(tab, 1.0, 2.0)
  press_and_lose_release(tab, "bea")

  // Along Bea's row, along her column, and too short a way for a drag.
  (to_row, to_column) = each((1.0, 0.0), (0.0, 2.0), (1.05, 2.05))
  point(tab, to_row, to_column)
  wait(1s)
  expect drawn(tab) == first_plan and tab.count(css(".picked")) == 0
  match each("drag", "taps", "keys", "finger") {
    "drag" => drag(tab, row(0, 1))
    "taps" => for column_index in [0.0, 1.0] { tap(tab, 0.0, column_index) }
    "keys" => press_all(tab, "space right space")
    else => {
      tab.finger_down(css("#board"), 50.0, 60.0)
      tab.finger_move(css("#board"), 160.0, 60.0)
      tab.finger_up()
      wait(1s)
    }
  }

  expect drawn(tab) == ". ada . / . . bea / pip . ." and move_count(tab) == "1"
}

// The page may scroll another spot under a mouse that's still.
test "a mouse's next press starts afresh, even if it hasn't been seen to move" {
  tab = open_level(1)
  point(tab, 0.0, 2.0)
  press_and_lose_release(tab, "ada")
  tab.pointer_down()
  tab.pointer_up()
  wait(1s)
  expect drawn(tab) == first_plan and move_count(tab) == "0"
}
