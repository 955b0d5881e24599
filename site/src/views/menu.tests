import random
import test_tabs { BrowserTab, css, open_blank_tab, open_tab, wait }
import time
import ../helpers {
  dead_end_card, drag, drawn, first_plan, kept_text, move_count, mute_for_speed, open_level,
  pick_in_menu, played, press_all, remark, star_total,
}
import ../levels/daily
import ../rules/drawer { column, row }

with test_tabs

test "the menu shows the stars of each level, and opens any of them" {
  tab = open_blank_tab()
  tab.store(:local, "progress", `{"fewest_moves": {"level-1": 1, "level-3": 3, "level-24": 7}}`)
  tab.visit("/")
  expect star_total(tab) == "★ 6/72"
  tab.click("Drawers")
  expect [1, 2, 3, 24].map(n => tab.count(css("a[href$='level={n}'] .earned"))) == [3, 0, 2, 1]
  expect tab.texts(css("[aria-current] .label")) == ["2 Round the Back"]
  tab.click(css("a[href$='level=13']"))
  expect tab.count(css("dialog")) == 0 and tab.texts(css("h2")) == ["Latest News"]
}

test "a menu that's left open overnight leads to the new day's drawer" {
  tab = open_tab("/")
  tab.click("Drawers")
  wait(24h)
  tab.click("Today’s junk drawer")
  expect tab.address() == "/?day=2027-03-02"
}

// Opens the menu, reads each drawer that shows a kept game, and closes it again.
fn kept_games_shown(tab: BrowserTab) -> List<Text> {
  tab.click("Drawers")
  shown = tab.texts(css("dialog a:has(.kept) b, dialog .kept"))
  tab.press("escape")
  shown
}

test "the menu shows how each kept game stands as it opens, in any tab" {
  set_time_limit(120s)
  early = open_level(2)
  expect kept_games_shown(early).is_empty()
  tab = played(19, [row(3, -1), row(1, 1)])
  card = dead_end_card(tab)
  expect card == [
    "The gift is buried for Cleo and Dot. No spoon knows it. Fern has heard it, but her newest is the cake.",
    "Since move 2",
  ]
  drag(open_level(1), row(1, 1))
  drag(open_level(14), column(0, 1))
  for either in [tab, early] {
    expect kept_games_shown(either) == ["1", "leaked", "14", "1 move", "19", "dead end"]
  }

  early.visit("/?level=19")
  expect dead_end_card(early) == card
  early.store(:local, "game/level-19", kept_text([row(8, 1)]))
  expect kept_games_shown(early) == ["1", "leaked", "14", "1 move"]
}

test "the menu shows no game for a drawer that would open afresh" {
  tab = open_tab("/?level=2")
  win = kept_text([row(0, 2)])
  tab.store(:local, "game/level-1", each(win, kept_text([]), `{"moves": [`))
  expect kept_games_shown(tab).is_empty() and tab.stored_keys(:local) == ["game/level-1"]
}

test "the menu shows today's game, and drops it at midnight" {
  set_time_limit(120s)
  tab = open_tab("/?day=2027-03-01")
  solution = daily.level_for(time.Date.parse("2027-03-01") else panic("a date")).solution
  for move in solution[..2] { drag(tab, move) }
  tab.click("Drawers")
  expect tab.texts(css(".daily .kept")) == ["2 moves"]
  wait(24h)
  expect tab.count(css(".kept")) == 0
}

test "picking the drawer on the screen opens another tab's game, and then leaves it be" {
  set_time_limit(120s)
  (first, second) = (open_level(5), open_level(5))
  for move in [row(2, 2), column(1, -1)] { drag(second, move) }
  second.close()
  pick_in_menu(first, 5)
  expect move_count(first) == "2" and drawn(first) == "pip . . bea / . ada cleo . / . gus . ."
  first.click("Undo")
  pick_in_menu(first, 5)
  expect move_count(first) == "1"
  first.click("Redo")
  expect move_count(first) == "2"
}

test "picking the very game that's on the screen leaves even its hint and its words" {
  tab = open_level(5)
  for _ in 0..2 { drag(tab, row(2, 1)) }
  if each(true, false) { tab.click("Hint") }
  said = remark(tab)
  pick_in_menu(tab, 5)
  expect remark(tab) == said
}

test "picking the very game that's on the screen leaves the moment that it shows" {
  tab = played(1, [row(1, 1)])
  tab.click("Ada knew from the start.")
  pick_in_menu(tab, 1)
  expect move_count(tab) == "1" and remark(tab) == "Ada knew from the start."
}

test "a game that's picked takes the place of a win, and of all that was said about it" {
  set_time_limit(120s)
  (first, second) = (open_level(1), open_level(1))
  for _ in 0..2 { drag(first, row(0, 1)) }
  drag(second, row(1, 1))
  pick_in_menu(first, 1)
  expect first.texts(css(".chain b")) == ["Ada", "Bea", "Pip"] and first.count(css(".win")) == 0
  expect remark(first) == remark(second)
}

test "picking today's drawer while it's on the screen opens another tab's game" {
  set_time_limit(120s)
  (first, second) = (open_tab("/?day=2027-03-01"), open_tab("/?day=2027-03-01"))
  drag(second, row(0, 1))
  first.click("Drawers")
  first.click(css(".daily a"))
  expect move_count(first) == "1" and drawn(first) == drawn(second)
}

test "a won drawer that's picked again starts afresh, and keeps its best" {
  tab = open_level(1)
  drag(tab, row(0, 2))
  pick_in_menu(tab, 1)
  expect drawn(tab) == first_plan and move_count(tab) == "0"
  expect tab.texts(css("#best")) == ["1"] and tab.count(css(".win")) == 0
  expect tab.is_disabled("Undo")
}

fn ctrl_click(tab: BrowserTab, target: Str) {
  tab.key_down("ctrl")
  tab.click(target)
  tab.key_up("ctrl")
}

test "a link that's opened in a new tab leaves this tab's game alone" {
  tab = open_level(1)
  drag(tab, row(0, 2))
  tab.click("Drawers")
  ctrl_click(tab, css("dialog a[aria-current]"))
  expect move_count(tab) == "1" and tab.count(css(".win")) == 1
}

test "today's won drawer stays after a Ctrl-click, and starts afresh when it's picked" {
  set_time_limit(120s)
  tab = open_tab("/?day=2027-03-01")
  for move in [row(0, 1), column(2, -1), column(0, 2), row(2, -1)] { drag(tab, move) }
  tab.click("Drawers")
  ctrl_click(tab, css(".daily a"))
  expect move_count(tab) == "4" and tab.count(css(".win")) == 1
  tab.click("Drawers")
  tab.click(css(".daily a"))
  expect move_count(tab) == "0" and tab.texts(css("#best")) == ["4"]
  expect drawn(tab) == "knox bea . ada / kit . flo . / . . pip . / . dot . edie"
}

test "a game that couldn't be kept stays when its drawer is picked" {
  tab = open_level(5)
  drag(tab, row(2, 2))
  tab.set_storage_full(true)
  drag(tab, column(1, -1))
  pick_in_menu(tab, 5)
  expect move_count(tab) == "2"
}

test "picking a drawer gives the game that the menu shows, though another tab has played on" {
  set_time_limit(120s)
  (tab, other) = (open_level(each(2, 5)), open_level(5))
  drag(other, row(2, 2))
  tab.click("Drawers")
  if each(true, false) { drag(other, column(1, -1)) } else { other.click("Restart") }
  kept = other.stored(:local, "game/level-5")
  expect tab.texts(css("dialog .kept")) == ["1 move"]
  tab.click(css("dialog a[href$='level=5']"))
  expect move_count(tab) == "1" and drawn(tab) == "pip gus . bea / . . cleo . / . ada . ."

  // A pick changes nothing that's kept, and has no say in the drawer's next opening.
  expect tab.stored(:local, "game/level-5") == kept
  pick_in_menu(tab, 1)
  tab.back()
  expect move_count(tab) == move_count(other)
}

// In drawer 1, a few of these often win or leak.
const doings: List<Text> = [
  "space left space",
  "space right space",
  "space down space",
  "down space right space",
  "z",
  "y",
  "r",
]

fn play_at_random(tab: BrowserTab, edit rng: random.Rng) {
  for _ in 0..rng.below(3) {
    tab.focus(css("#board"))
    press_all(tab, doings[rng.below(doings.size)])
  }
}

fn game_shown(tab: BrowserTab) -> Text {
  "{move_count(tab)}: {drawn(tab)}, {tab.count(css(".piece .known"))} known"
}

test "whatever two tabs have played, a pick gives the game that the menu shows" {
  set_time_limit(120s)
  var rng = random.new(each(0..24))
  (tab, other, onlooker) = (open_level(1), open_level(1), open_level(1))
  mute_for_speed(tab)
  for player in [tab, other] { player.set_frame_rate(4) }
  start = game_shown(tab)
  for _ in 0..4 {
    tab.set_storage_full(rng.below(4) == 0)
    for player in rng.sample([tab, other], 2) { play_at_random(player, edit rng) }
    (before, was_won, could_redo) =
      (game_shown(tab), tab.count(css(".win")) == 1, tab.is_enabled("Redo"))
    tab.click("Drawers")
    is_offered = tab.count(css(".kept")) == 1
    onlooker.reload()
    play_at_random(other, edit rng)
    others = game_shown(other)
    tab.click(css("dialog a[href$='level=1']"))

    // No time has passed, so it has to be at rest already.
    if is_offered {
      expect game_shown(tab) == game_shown(onlooker)
    } else if was_won {
      expect game_shown(tab) == start
    } else {
      expect game_shown(tab) == before and tab.is_enabled("Redo") == could_redo
    }

    expect game_shown(other) == others
  }
}
