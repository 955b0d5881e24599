import test_tabs { css, open_blank_tab, wait }
import ./helpers { drag, drawn, first_plan, move_count, open_level, point }
import ./rules/drawer { column, row }

with test_tabs

test "the first level is drawn with its rumors and its count" {
  tab = open_level(1)
  expect drawn(tab) == first_plan
  expect tab.count(css(".piece .token")) == 3
  expect tab.count(css("[data-utensil=ada] .known.rumor-party")) == 1
  expect tab.count(css("[data-utensil=bea] .wanted.rumor-party")) == 1
  expect tab.count(css("[data-utensil=pip] .banned.rumor-party")) == 1
  expect move_count(tab) == "0" and tab.texts(css("#to-beat")) == ["3"]
}

test "dragging slides a row or a column, and wraps it" {
  tab = open_level(1)
  drag(tab, row(2, 1))
  drag(tab, column(1, 1))
  expect drawn(tab) == "ada pip . / . . bea / . . ."
  expect move_count(tab) == "2"
}

test "a held line shows who would nestle, and nobody talks until it's let go" {
  tab = open_level(1)
  point(tab, 0.0, 0.0)
  tab.pointer_down()
  point(tab, 0.1, 2.2)
  wait(2s)
  expect tab.attribute(css(".nest"), "data-pair") == "ada bea"
  expect ["x", "y", "width", "height"].filter_map(name => tab.attribute(css(".nest"), name))
    == ["228", "4", "104", "264"]

  // Ada is partway off the right side, and so partway in at the left.
  expect tab.count(css("[data-utensil=ada]")) == 2
  expect tab.count(css("[data-utensil=ada][transform^='translate(-']")) == 1
  expect tab.count(css("[data-utensil=bea] .known")) == 0
  point(tab, 0.0, 0.3)
  tab.pointer_up()
  wait(1s)
  expect drawn(tab) == first_plan and move_count(tab) == "0" and tab.count(css(".nest")) == 0
}

test "a drag keeps to its row when the hand wanders" {
  tab = open_level(1)
  point(tab, 0.0, 0.0)
  tab.pointer_down()
  point(tab, 0.0, 0.6)
  point(tab, 2.0, 1.0)
  tab.pointer_up()
  wait(1s)
  expect drawn(tab) == ". ada . / . . bea / pip . ."
}

test "dragging a row all the way round isn't a move" {
  tab = open_level(1)
  drag(tab, row(0, 3))
  expect drawn(tab) == first_plan and move_count(tab) == "0" and tab.is_disabled("Undo")
}

test "a finger drags too" {
  tab = open_level(1)
  tab.finger_down(css("#board"), 50.0, 60.0)
  tab.finger_move(css("#board"), 160.0, 60.0)
  tab.finger_up()
  wait(1s)
  expect drawn(tab) == ". ada . / . . bea / pip . ."
}

test "Undo takes back what was heard, Redo says it again, and Restart can be undone" {
  tab = open_level(1)
  drag(tab, column(1, 1))
  drag(tab, row(0, 2))
  for (button, count, known) in [
    ("Undo", "1", 0), ("Redo", "2", 1), ("Restart", "0", 0), ("Undo", "2", 1),
  ] {
    tab.click(button)
    wait(3s)
    expect move_count(tab) == count and tab.count(css("[data-utensil=bea] .known")) == known
  }

  expect drawn(tab) == ". . ada / . . bea / pip . ."
}

test "a second finger is ignored, and an interrupted drag isn't a move" {
  tab = open_level(1)
  tab.finger_down(css("#board"), 50.0, 60.0)
  tab.finger_move(css("#board"), 160.0, 60.0)
  tab.finger_down(css("#board"), 280.0, 340.0, finger: 2)
  tab.finger_up(finger: 2)
  expect drawn(tab) != first_plan and move_count(tab) == "0"
  tab.cancel_touch()
  wait(1s)
  expect drawn(tab) == first_plan and move_count(tab) == "0"
}

test "the page fits a small phone, with its fullest row of controls" {
  tab = open_blank_tab()
  tab.store(:local, "progress", `{"fewest_moves": {"level-24": 12}}`)
  tab.resize(320, 640)
  tab.visit("/?level=24")
  wait(1s)
  drag(tab, row(1, -1))
  expect tab.count(css(".leak")) == 1 and not tab.overflows_horizontally(css("html"))
  tab.click(each("Drawers", "How to play"))
  expect not tab.overflows_horizontally(css("dialog"))
}

test "nothing that's done at random breaks the page" {
  set_time_limit(120s)
  open_level(each(1, 15)).run_random_steps(60)
}
