import test_tabs { BrowserTab, css, wait }
import ../helpers { drag, drawn, is_in_sight, move_count, open_level, played, remark }
import ../rules/drawer { column, row }

with test_tabs

// Level 15 starts as "ada . bea pip / . . kit . / . fern . .". Ada drops beside Fern and hears
// about the party, goes back up, and then her row wraps Pip round to lie beside her.
fn leak_two_secrets() -> BrowserTab { played(15, [column(0, -1), column(0, 1), row(0, 1)]) }

test "a leak names each chain, with the move of each link" {
  tab = leak_two_secrets()
  expect tab.texts(css(".leak h3")) == ["Pip heard about the party!", "Pip heard about the cake!"]
  expect tab.texts(css(".chain b")) == ["Fern", "Ada", "Pip", "Ada", "Pip"]
  expect tab.texts(css(".chain small")) == ["knew", "move 1", "move 3", "knew", "move 3"]
  expect tab.count(css(".thread.earlier[data-link='fern ada']")) == 1
  expect tab.count(css(".thread:not(.earlier)[data-link='ada pip']")) == 2
  expect tab.texts(css(".bystander text")).sorted() == ["Bea", "Kit"]
  expect tab.texts(css(".never .heard b")) == ["Pip", "Pip"]
}

test "picking a link shows the drawer as it was then, and picking it again comes back" {
  tab = leak_two_secrets()
  tab.click("On move 1, Fern passed it on to Ada.")
  expect drawn(tab) == ". . bea pip / . . kit . / ada fern . ."
  expect remark(tab) == "On move 1, Fern passed it on to Ada."
  expect tab.attribute(css(".thread"), "data-link") == "fern ada"

  // It runs leftward, from the edge of Fern's face to just short of Ada's.
  expect tab.attribute(css(".thread"), "d") == "M139 316Q112 342 91 316"
  expect tab.count(css(".piece .leaked")) == 0
  tab.click("On move 1, Fern passed it on to Ada.")
  expect drawn(tab) == "pip ada . bea / . . kit . / . fern . ."
  expect tab.count(css(".piece .leaked")) == 2
}

test "a nudge's words come back once a picked link is put away" {
  tab = played(1, [row(1, -1), row(1, -1)])
  tab.click("On move 1, Bea nestled with Ada.")
  expect remark(tab) == "On move 1, Bea nestled with Ada."
  tab.click("On move 1, Bea nestled with Ada.")
  expect remark(tab) == "Bea and Pip heard about the party. Still move 1."
}

test "nothing slides after a leak until it's taken back" {
  tab = leak_two_secrets()
  drag(tab, row(1, 1))
  expect move_count(tab) == "3"
  tab.click("Take it back")
  wait(1s)
  expect move_count(tab) == "2" and tab.count(css(".leak, .thread")) == 0
  drag(tab, row(1, 1))
  expect drawn(tab) == "ada . bea pip / . . . kit / . fern . ."
}

test "restarting while a link is shown goes back to the start" {
  tab = leak_two_secrets()
  tab.click("On move 1, Fern passed it on to Ada.")
  tab.click("Restart")
  wait(1s)
  expect drawn(tab) == "ada . bea pip / . . kit . / . fern . ."
  expect tab.count(css(".leak, .thread")) == 0
}

test "on a phone, picking a face brings the drawer into sight" {
  tab = open_level(24)
  tab.resize(360, 640)
  drag(tab, row(1, -1))
  tab.click("Bea knew from the start.")
  wait(1s)
  expect is_in_sight(tab.bounding_box(css("#board")), 360, 640)
}

test "on any screen, each button of a leak's card leaves the whole drawer in sight" {
  set_time_limit(120s)
  (width, height) = each((320, 568), (390, 664), (667, 375), (844, 390), (1280, 600))
  tab = open_level(15)
  tab.resize(width, height)
  tab.set_frame_rate(4)
  tab.focus(css("#board"))
  for key in "space up space space down space space right space".words() { tab.press(key) }
  wait(3s)
  for button in [
    "Fern knew from the start.",
    "On move 1, Fern passed it on to Ada.",
    "Ada knew from the start.",
    "Ada knew from the start.",
    "Take it back",
  ] {
    tab.click(button)
    wait(1s)
    expect is_in_sight(tab.bounding_box(css("#board")), width, height)
  }
}
