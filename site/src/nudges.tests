// How the page takes a nudge, and what it says. rules/nudge.tests has which slides are nudges.
import random
import test_tabs { BrowserTab, css, open_tab, wait }
import ./helpers {
  click, drag, drawn, kept_text, move_count, mute_for_speed, open_level, played, point, press_all,
  remark, stars_shown, tap, who_knows_of_party,
}
import ./levels/chapters { levels }
import ./rules/drawer { Move, Spot, column, row }

with test_tabs

test "a slide that stops short is put right in the same move, and earns three stars" {
  tab = played(1, [row(0, 1), row(0, 1)])
  expect move_count(tab) == "1" and stars_shown(tab) == 3 and tab.texts(css("#best")) == ["1"]
  expect remark(tab) == "Bea heard about the party. Still move 1."
}

test "drags, keys and taps all nudge, in either direction and many times running" {
  set_time_limit(120s)
  tab = played(4, [column(3, 1)])
  tab.focus(css("#board"))
  press_all(tab, "left space down space")
  expect move_count(tab) == "1" and remark(tab) == "Nobody heard anything new. Still move 1."
  drag(tab, row(0, 1))
  expect remark(tab) == "Nobody heard anything new."
  for column_index in [0.0, 2.0] { tap(tab, 0.0, column_index) }
  expect move_count(tab) == "2" and drawn(tab) == "ada . pip . / . . . edie / . dot cleo bea"
  expect remark(tab) == "Nobody heard anything new. Still move 2."
  drag(tab, row(0, -1))
  expect move_count(tab) == "2" and stars_shown(tab) == 3
}

test "a nudge follows an Undo, a Redo or a reload, and is undone and redone with its move" {
  set_time_limit(120s)
  tab = played(5, [row(2, 1), column(2, 1)])
  click(tab, "Undo")
  drag(tab, row(2, 1))
  joined = "pip gus . bea / . . cleo . / . ada . ."
  expect move_count(tab) == "1" and tab.is_disabled("Redo") and drawn(tab) == joined
  click(tab, "Undo")
  expect move_count(tab) == "0" and drawn(tab) == "pip gus . bea / . . cleo . / . . . ada"
  click(tab, "Redo")
  expect move_count(tab) == "1" and drawn(tab) == joined and not remark(tab).contains("Still")
  if each(true, false) { tab.reload() }
  drag(tab, row(2, 1))
  expect move_count(tab) == "1" and drawn(tab) == "pip gus . bea / . . cleo . / . . ada ."
  tab.click("Drawers")
  expect tab.texts(css("dialog .kept")) == ["1 move"]
}

test "going back to where the move found the line is a new move, which can be nudged in its turn" {
  tab = played(1, [row(0, 1), row(0, -1)])
  expect move_count(tab) == "2"
  drag(tab, row(0, 2))
  expect move_count(tab) == "2" and stars_shown(tab) == 2
}

test "slides of different lines aren't joined, and nor are two with a move between them" {
  tab = played(1, [row(0, 1), column(0, -1)])
  expect move_count(tab) == "2"
  click(tab, "Restart")
  for move in [row(0, 1), row(2, 1), row(0, 1)] { drag(tab, move) }
  expect move_count(tab) == "3" and stars_shown(tab) == 1
}

test "a leak's chain goes by the joined count, and is taken back whole" {
  tab = played(1, [row(1, -1), row(1, -1)])
  expect move_count(tab) == "1" and tab.has_text(css(".leak h3"), "Pip heard about the party!")
  expect tab.texts(css(".chain b, .chain small"))
    == ["Ada", "knew", "Bea", "move 1", "Pip", "move 1"]
  click(tab, "Take it back")
  expect move_count(tab) == "0"
}

test "a dead end's card and hint go by the joined count" {
  set_time_limit(120s)
  tab = played(5, [row(1, 2), row(1, -1)])
  expect move_count(tab) == "1" and tab.texts(css("#spoiling-move")) == ["Since move 1"]
  expect remark(tab).ends_with("the cake. Still move 1. It’s a dead end since move 1.")
  for _ in 0..2 { drag(tab, column(2, 1)) }
  expect move_count(tab) == "2"
  tab.click("Hint")
  expect remark(tab) == "This game can’t be won. Undo 2 moves and ask again."
  click(tab, "Go back")
  expect move_count(tab) == "0"
}

test "a game that was kept before there were nudges opens with the moves that it had" {
  tab = open_level(5)
  tab.store(:local, "game/level-5", kept_text([row(2, 1), row(2, 1)]))
  tab.reload()
  expect move_count(tab) == "2" and drawn(tab).ends_with("/ . ada . .")
  click(tab, "Undo")
  expect move_count(tab) == "1" and drawn(tab).ends_with("/ ada . . .")
}

test "a junk drawer takes nudges too" {
  tab = open_tab("/?day=2027-01-08")
  for distance in [2, 1] { drag(tab, row(2, distance)) }
  expect move_count(tab) == "1" and drawn(tab).contains("/ . pip . edie /")
}

test "sliding on from where someone was told is a new move, so that nobody forgets" {
  tab = played(5, [row(2, -1), row(2, -1)])
  expect move_count(tab) == "2" and who_knows_of_party(tab) == ["Ada", "Cleo"]
  expect drawn(tab) == "pip gus . bea / . . cleo . / . ada . ."
    and not remark(tab).contains("Still")
}

test "a nudged line glides on from where it lay" {
  tab = played(5, [row(2, 1)])
  tap(tab, 2.0, 0.0)
  point(tab, 2.0, 1.0)
  tab.pointer_down()
  tab.pointer_up()
  expect move_count(tab) == "1" and drawn(tab).ends_with("/ ada . . .")
  wait(1s)
  expect drawn(tab).ends_with("/ . ada . .")
}

test "a nudge's talk is shown in flight, and its dead end waits for that" {
  tab = played(5, [row(1, 2)])
  tab.focus(css("#board"))
  for key in "down space left space".words() { tab.press(key) }
  wait(300ms)
  expect move_count(tab) == "1" and tab.count(css(".flight")) > 0
  expect who_knows_of_party(tab) == ["Ada"] and tab.count(css(".dead-end, .out_of_reach")) == 0
  wait(3s)
  expect who_knows_of_party(tab) == ["Ada", "Bea", "Cleo"] and tab.count(css(".dead-end")) == 1
}

test "what the move had already told stays known through a nudge, and isn't told again" {
  tab = played(4, [column(1, 1)])
  tab.focus(css("#board"))
  for key in "right space down space".words() { tab.press(key) }
  expect move_count(tab) == "1" and who_knows_of_party(tab) == ["Ada", "Dot"]

  // Ada still lies beside Dot, but only Cleo has anything to hear from her.
  wait(300ms)
  expect tab.count(css(".flight")) == 1 and who_knows_of_party(tab) == ["Ada", "Dot"]
  wait(400ms)
  expect who_knows_of_party(tab) == ["Ada", "Cleo", "Dot"]
}

test "the card and the marks stay while the spoiling move is nudged" {
  tab = played(5, [row(1, 2), column(3, 1)])
  expect tab.texts(css("#spoiling-move")) == ["Since move 2"]
  tab.focus(css("#board"))
  for key in "left space down space".words() { tab.press(key) }
  expect move_count(tab) == "2" and tab.texts(css("#spoiling-move")) == ["Since move 2"]
  expect tab.count(css("[data-utensil=gus] .out_of_reach")) == 1
}

const why_not_joined = "That’s a new move, since the stop on the way changed the talk."

test "a slide that only the talk keeps from being joined says so, until the game next changes" {
  tab = played(8, [column(3, 2), column(3, -1)])
  expect move_count(tab) == "2" and remark(tab) == "Nobody heard anything new. {why_not_joined}"
  drag(tab, row(0, 4))
  expect remark(tab) == "Nobody heard anything new. {why_not_joined}"
  for button in ["Undo", "Redo"] { click(tab, button) }
  expect move_count(tab) == "2" and remark(tab) == "Nobody heard anything new."
}

test "a nudge's words take the place of why the slide before it was a new move" {
  tab = played(5, [row(2, -1), row(2, -1)])
  expect move_count(tab) == "2" and remark(tab) == "Nobody heard anything new. {why_not_joined}"
  drag(tab, row(2, -1))
  expect move_count(tab) == "2" and remark(tab) == "Nobody heard anything new. Still move 2."
}

test "why a slide was a new move isn't said again after a reload" {
  tab = played(8, [column(3, 2), column(3, -1)])
  tab.reload()
  expect move_count(tab) == "2" and remark(tab) == "Nobody heard anything new."
}

test "why a slide is a new move comes after its news, and before a dead end" {
  set_time_limit(120s)
  tab = played(13, [row(2, 2), row(2, -1)])
  expect move_count(tab) == "2" and remark(tab) == "Bea heard about the cake. {why_not_joined}"
  spoiled = played(5, [column(3, 1), column(3, 1)])
  expect remark(spoiled).ends_with(". {why_not_joined} It’s a dead end since move 1.")
}

test "a slide back to where the move found the line needs no reason" {
  tab = played(1, [row(0, 1), row(0, -1)])
  expect move_count(tab) == "2" and remark(tab) == "Nobody heard anything new."
}

test "any slide that goes on with the latest move is said to be joined, or is told why not" {
  set_time_limit(120s)
  number = each(5, 8, 13, 23)
  drawer = levels[number - 1].drawer
  var rng = random.new(number)
  tab = open_level(number)
  mute_for_speed(tab)
  tab.set_frame_rate(4)
  var cursor = Spot { row: 0, column: 0 }, latest: Move? = none, explained = 0
  for _ in 0..60 {
    line = if rng.below(3) == 0 { cursor.line(:row) } else { cursor.line(:column) }
    slide = Move { line, distance: rng.between(1, drawer.length(line.axis) - 1) }
    arrows = (if line.axis == :row { "right " } else { "down " }).repeat(slide.distance)
    count = move_count(tab)
    tab.focus(css("#board"))
    press_all(tab, "space {arrows}space")
    cursor = drawer.destination(cursor, slide)

    whole = Move { line, distance: (latest?.distance else 0) + slide.distance }
    goes_on = latest?.line == line and whole.distance % drawer.length(line.axis) != 0
    is_joined = move_count(tab) == count
    expect remark(tab).contains("Still move {count}.") == is_joined
    expect remark(tab).contains(why_not_joined) == (goes_on and not is_joined)
    if goes_on and not is_joined { explained += 1 }
    latest = if is_joined { whole } else { slide }
    if tab.is_disabled("Hint") or rng.below(4) == 0 {
      tab.click("Restart")
      expect remark(tab) == "Drag any row or column, as far as you like."
      latest = none
    }
  }

  expect explained > 0
}
