import test_tabs { BrowserTab, css, wait }
import ../helpers {
  click, dead_end_card, down_and_up, drag, drawn, is_in_sight, move_count, mute_for_speed,
  open_for_keys, open_level, played, point, remark,
}
import ../rules/cutlery { Rumor }
import ../rules/drawer { Move, column, row }

with test_tabs

const gus_is_tangled =
  "The party is tangled for Gus. Ada, Bea and Cleo would each let slip the cake."

// The goals that the plan marks, which have to be the very ones that the badges do.
fn marked(tab: BrowserTab) -> List<Text> {
  Rumor.all.flat_map(rumor => {
    names = tab.texts(css("#plan-{rumor.name} .lost:has(svg):has(.sr-only) b"))
    badges = tab.texts(css(".piece:has(.out_of_reach.rumor-{rumor.name} .cross) text"))
    expect names.sorted() == badges.sorted()
    names.map(name => "{name} {rumor.name}")
  })
}

test "a dead end lasts through more moves, gives way to a leak, and is left by Go back" {
  set_time_limit(120s)
  tab = played(5, [row(1, 1)])
  expect dead_end_card(tab) == [gus_is_tangled, "Since move 1"]
  expect remark(tab).ends_with("the cake. It’s a dead end since move 1.")
  for distance in [1, -1] { drag(tab, column(2, distance)) }
  expect move_count(tab) == "3" and dead_end_card(tab) == [gus_is_tangled, "Since move 1"]
  drag(tab, row(0, 1))
  expect tab.count(css(".leak")) == 1 and dead_end_card(tab).is_empty()
  expect not remark(tab).contains("dead end") and marked(tab).is_empty()
  tab.click("On move 1, Cleo nestled with Ada.")
  expect marked(tab).is_empty()
  click(tab, "Undo")
  expect dead_end_card(tab) == [gus_is_tangled, "Since move 1"] and marked(tab) == ["Gus party"]
  click(tab, "Go back")
  expect move_count(tab) == "0" and dead_end_card(tab).is_empty() and tab.is_focused(css("#board"))
  click(tab, "Redo")
  expect move_count(tab) == "1" and dead_end_card(tab) == [gus_is_tangled, "Since move 1"]
  for _ in 0..2 { click(tab, "Redo") }
  expect move_count(tab) == "3" and tab.count(css("#best")) == 0
}

test "the hint and Go back take back just the spoiling move, and that game is kept" {
  set_time_limit(120s)
  tab = played(5, [row(1, 2), column(0, 1)])
  expect dead_end_card(tab).is_empty()
  drag(tab, column(3, 1))
  expect dead_end_card(tab)
    == ["The party is tangled for Gus. Ada and Bea would each let slip the cake.", "Since move 3"]
  tab.click("Hint")
  expect remark(tab) == "This game can’t be won. Undo 1 move and ask again."
  tab.click("Go back")
  tab.reload()
  tab.click("Hint")
  expect move_count(tab) == "2" and remark(tab).starts_with("Slide row 3 left by 1,")
}

fn buried_for_three(rumor: Str, fork: Str) -> Text {
  "The {rumor} is buried for Bea, Cleo and Dot. No spoon knows it. {fork} has heard it, but her newest is the fib."
}

const after_first_move = "kit . . flo / . bea . dot / cleo ada . pip / . fern . fitz"

test "picking the spoiling move shows that moment, and Go back works from there" {
  set_time_limit(120s)
  tab = played(23, [row(2, 1)])
  expect dead_end_card(tab) == [buried_for_three("party", "Fern"), "Since move 1"]
  drag(tab, row(0, 2))
  present = drawn(tab)
  both: List<Text> = [
    buried_for_three("party", "Fern"), buried_for_three("gift", "Flo"), "Since move 1",
  ]
  expect dead_end_card(tab) == both and present != after_first_move
  expect marked(tab)
    == ["Bea party", "Cleo party", "Dot party", "Bea gift", "Cleo gift", "Dot gift"]
  tab.click("Hint")
  tab.click("Since move 1")
  expect marked(tab) == ["Bea party", "Cleo party", "Dot party"]
  expect drawn(tab) == after_first_move and dead_end_card(tab) == both and move_count(tab) == "2"
  expect remark(tab) == "This is the drawer just after move 1, which led to the dead end."
  expect tab.attribute(css("#spoiling-move"), "aria-pressed") == "true"
  tab.click("Since move 1")
  expect drawn(tab) == present and tab.attribute(css("#spoiling-move"), "aria-pressed") == "false"
  tab.click("Since move 1")
  click(tab, "Go back")
  expect move_count(tab) == "0" and dead_end_card(tab).is_empty()
  expect drawn(tab) == "kit . . flo / . bea . dot / ada . pip cleo / . fern . fitz"
}

test "taking hold of the drawer returns to the present, before any move is made" {
  tab = played(23, [row(2, 1), row(0, 2)])
  present = drawn(tab)
  click(tab, "Since move 1")
  expect drawn(tab) == after_first_move
  if each(true, false) {
    point(tab, 0.0, 0.0)
    tab.pointer_down()
  } else {
    tab.press_in(css("#board"), "space")
  }

  expect drawn(tab) == present and move_count(tab) == "2"
}

test "a hint is said in place of a picked moment, and the nudge's words outlast both" {
  set_time_limit(120s)
  tab = played(5, [row(1, 2), row(1, -1)])
  for button in ["Since move 1", "Hint"] { tab.click(button) }
  expect remark(tab) == "This game can’t be won. Undo 1 move and ask again."
  tab.click("Since move 1")
  expect remark(tab)
    == "Cleo and Bea heard about the party. Cleo and Ada heard about the cake. Still move 1. It’s a dead end since move 1."
}

test "a goal that a fork may yet meet isn't marked" {
  tab = played(20, [row(1, 1)])
  expect dead_end_card(tab).is_empty() and marked(tab).is_empty()
  drag(tab, row(1, -2))
  expect dead_end_card(tab)
    == ["The cake is tangled for Gus. Ada and Bea would each let slip the party.", "Since move 2"]
  expect marked(tab) == ["Gus cake"]
    and tab.count(css("[data-utensil=gus] .wanted.rumor-gift")) == 1
}

test "a cornered game's card says that every move leaks" {
  tab = played(21, [row(0, 1), row(2, -1), column(1, 2)])
  expect drawn(tab) == "cleo edie flo . / . fern pip . / . kit . ada / . kay . bea"
  expect dead_end_card(tab) == ["You’re cornered: every move leaks.", "Since move 3"]
  expect marked(tab).is_empty()
  click(tab, "Go back")
  expect move_count(tab) == "2" and dead_end_card(tab).is_empty()
}

test "the card offers Restart just when Undo can't go back far enough" {
  set_time_limit(120s)
  tab = open_level(5)
  mute_for_speed(tab)
  tab.focus(css("#board"))
  slides = each(999, 1000)
  for key in "down space right space right {down_and_up(slides)} h".words() { tab.press(key) }

  wait(3s)
  expect dead_end_card(tab) == [gus_is_tangled, "Since move 1"]
  (offer, advice) = if slides == 999 {
    ("Go back", "Undo 1,000 moves")
  } else {
    ("Restart", "Restart")
  }

  expect tab.texts(css("#way-back")) == [offer]
  expect remark(tab) == "This game can’t be won. {advice} and ask again."
  tab.click(css("#way-back"))
  expect move_count(tab) == "0" and dead_end_card(tab).is_empty()
  expect tab.is_disabled("Redo") == (slides == 1000) and tab.is_disabled("Undo") == (slides == 999)
}

test "the card waits for the spoiling move's talk, and stays through a later move's unless it leaks" {
  tab = open_for_keys(5)
  for key in "down space right space".words() { tab.press(key) }
  wait(500ms)
  expect tab.count(css(".flight")) > 0 and dead_end_card(tab).is_empty()
  expect not remark(tab).contains("dead end") and marked(tab).is_empty()
  wait(3s)
  for key in "right space down space".words() { tab.press(key) }
  expect move_count(tab) == "2" and dead_end_card(tab) == [gus_is_tangled, "Since move 1"]
  expect marked(tab) == ["Gus party"]
  for key in "space down space space right space".words() { tab.press(key) }
  expect remark(tab).contains("Pip") and not remark(tab).contains("dead end")
  expect dead_end_card(tab).is_empty() and tab.count(css(".leak")) == 0
}

test "on any screen, the card takes no focus, scrolls nothing and fits" {
  set_time_limit(120s)
  (width, height) = each((320, 568), (667, 375), (844, 390), (1280, 600))
  tab = open_level(23)
  tab.resize(width, height)
  tab.set_frame_rate(4)
  tab.focus(css("#board"))
  for key in "down down space right".words() { tab.press(key) }
  tab.scroll_by(css("html"), 0.0, each(0.0, 400.0))
  wait(1s)

  // The drawer is sticky on a wide screen, so it's the title that would show a scroll.
  before = tab.bounding_box(css("h2"))
  tab.press("space")
  wait(3s)
  expect dead_end_card(tab).size == 2 and tab.is_focused(css("#board"))
  expect tab.bounding_box(css("h2")) == before and not tab.overflows_horizontally(css("html"))
}

test "on a phone, picking the spoiling move brings the drawer back into sight" {
  tab = open_level(5)
  tab.resize(360, 640)
  drag(tab, row(1, 1))
  tab.scroll_by(css("html"), 0.0, 400.0)
  wait(1s)
  expect tab.bounding_box(css("#board")).y < -1.0
  click(tab, "Since move 1")
  expect is_in_sight(tab.bounding_box(css("#board")), 360, 640)
}
