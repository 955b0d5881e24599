import test_tabs { css, open_blank_tab, wait }
import ./helpers { drag, drawn, first_plan, move_count, open_level }
import ./rules/drawer { column, row }

with test_tabs

test "the first level is drawn with its rumors and its count" {
  tab = open_level(1)
  expect drawn(tab) == first_plan
  expect tab.count(css(".piece .token")) == 3
  expect tab.count(css("[data-utensil=ada] .known.rumor-party")) == 1
  expect tab.count(css("[data-utensil=bea] .wanted.rumor-party")) == 1
  expect tab.count(css("[data-utensil=pip] .banned.rumor-party")) == 1
  expect move_count(tab) == "0" and tab.texts(css("#to-beat")) == ["3"]
}

test "Undo takes back what was heard, Redo says it again, and Restart can be undone" {
  tab = open_level(1)
  drag(tab, column(1, 1))
  drag(tab, row(0, 2))
  for (button, count, known) in [
    ("Undo", "1", 0), ("Redo", "2", 1), ("Restart", "0", 0), ("Undo", "2", 1),
  ] {
    tab.click(button)
    wait(3s)
    expect move_count(tab) == count and tab.count(css("[data-utensil=bea] .known")) == known
  }

  expect drawn(tab) == ". . ada / . . bea / pip . ."
}

test "the page fits a small phone, with its fullest row of controls" {
  tab = open_blank_tab()
  tab.store(:local, "progress", `{"fewest_moves": {"level-24": 12}}`)
  tab.resize(320, 640)
  tab.visit("/?level=24")
  wait(1s)
  drag(tab, row(1, -1))
  expect tab.count(css(".leak")) == 1 and not tab.overflows_horizontally(css("html"))
  tab.click(each("Drawers", "How to play"))
  expect not tab.overflows_horizontally(css("dialog"))
}

test "nothing that's done at random breaks the page" {
  set_time_limit(120s)
  open_level(each(1, 15)).run_random_steps(60)
}
