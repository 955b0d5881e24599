import random
import test_tabs { BrowserTab, css, open_blank_tab, wait }
import ../helpers { drag, move_count, mute_for_speed, open_level, star_total, win_in }
import ../rules/drawer { row }

fn open_with_progress(address: Str, text: Str) -> BrowserTab {
  tab = open_blank_tab()
  tab.store(:local, "progress", text)
  tab.visit(address)
  wait(1s)
  tab
}

test "a damaged best costs no other, and the next win replaces it" with test_tabs {
  set_time_limit(120s)
  text = `{"fewest_moves": {"level-1": 1, "level-2": ?, "level-3": 3, "level-24": 7}}`
  tab = open_with_progress("/", text.replace("?", each(`"x"`, "null", "1.5", "0", "-5")))
  expect star_total(tab) == "★ 6/72"
  expect tab.texts(css("h2")) == ["Round the Back"] and tab.count(css("#best")) == 0
  drag(tab, row(0, -1))
  tab.visit("/?level=2")
  expect star_total(tab) == "★ 9/72" and tab.texts(css("#best")) == ["1"]
}

test "a best that's too good to be true earns nothing" with test_tabs {
  expect star_total(open_with_progress("/", `{"fewest_moves": {"level-24": 4}}`)) == "★ 0/72"
}

// In JSON, things that aren't a whole number.
const junk: List<Text> = [
  "null",
  "true",
  `""`,
  `"7"`,
  `"\ud800"`,
  "7.5",
  "1e-1",
  "[]",
  "[7]",
  `{"level-1": 7}`,
  "[".repeat(200) + "]".repeat(200),
]

// Each one's id and fewest moves.
const drawers: List<(Text, Int)> = [
  ("level-2", 1), ("level-5", 3), ("level-24", 5), ("day-2027-01-08", 4),
]

// A text to save, and the bests that it should give.
fn random_progress(seed: Int) -> (Text, Map<Text, Int>) {
  var rng = random.new(seed), entries = List<Text>(), expected = Map<Text, Int>()
  for (id, fewest) in drawers {
    // Damage to a name can give a drawer a second entry.
    var sound = List<Int>()
    for _ in 0..rng.below(3) {
      count = fewest + rng.between(-2, 2)
      is_junk = rng.below(3) == 0
      entries.push("\"{id}\": {if is_junk { junk[rng.below(junk.size)] } else { "{count}" }}")
      if not is_junk and count >= fewest { sound.push(count) }
    }

    if sound.min() is some(count) { expected[id] = count }
  }

  rng.shuffle(edit entries)
  ("\{\"fewest_moves\": \{{entries.join(", ")}\}\}", expected)
}

test "whatever is saved, the bests that are read are just the sound ones" (seed: u32) {
  (text, expected) = random_progress(seed)
  expect read_progress(text) == Progress { fewest_moves: expected }
}

test "the page shows just the sound bests, before and after a win" with test_tabs {
  set_time_limit(120s)
  (text, expected) = random_progress(each(0..8))
  tab = open_with_progress("/", text)
  expect bests_shown(tab) == expected
  win_first_level(tab)
  expect bests_shown(tab) == expected
}

fn bests_shown(tab: BrowserTab) -> Map<Text, Int> {
  var shown = Map<Text, Int>()
  for (id, _) in drawers {
    (kind, name) = id.cut('-')
    tab.visit("/?{kind}={name else ""}")
    for count in tab.texts(css("#best")) { shown[id] = count.to_int() else panic("not a count") }
  }

  shown
}

// This plays by key, since the simulated browser has no layout to drag in.
fn win_first_level(tab: BrowserTab) {
  tab.visit("/?level=1")
  mute_for_speed(tab)
  for key in "space right right space".words() { tab.press_in(css("#board"), key) }
  expect tab.texts(css("#best")) == ["1"]
}

test "a whole number is sound however it's written" with test_tabs {
  text = `{"fewest_moves": {"level-5": ?}}`.replace("?", each("30", "30.0", "3e1"))
  expect open_with_progress("/?level=5", text).texts(css("#best")) == ["30"]
}

test "a best of a drawer that this page doesn't have outlasts a save" with test_tabs {
  tab = open_with_progress("/", `{"fewest_moves": {"level-25": 6}}`)
  win_first_level(tab)
  expect tab.stored(:local, "progress") == `{"fewest_moves":{"level-25":6,"level-1":1}}`
}

test "text that can't be read at all counts as no bests, and is set aside at the next win"
    with test_tabs {
  text = each(`{"fewest_moves": {"level-3": 3`, "soup", "[]", "7", `{"fewest_moves": [3]}`)
  tab = open_with_progress("/", text)
  expect star_total(tab) == "★ 0/72"
  win_first_level(tab)
  expect star_total(tab) == "★ 3/72" and tab.stored(:local, "progress.unread") == text
}

test "a leak isn't recorded as a win" with test_tabs {
  tab = open_level(1)
  drag(tab, row(1, 1))
  expect tab.count(css(".leak")) == 1 and tab.count(css(".win, #best")) == 0
}

test "a win that's undone keeps its best, and what's played afterward can't spoil it"
    with test_tabs {
  tab = open_level(1)
  win_in(tab, 2)
  tab.click("Undo")
  expect move_count(tab) == "1" and tab.texts(css("#best")) == ["2"]
  tab.click("Restart")
  drag(tab, row(1, 1))
  expect tab.count(css(".leak")) == 1
  tab.reload()
  expect tab.texts(css("#best")) == ["2"] and star_total(tab) == "★ 2/72"
}

test "wins in two tabs are both kept" with test_tabs {
  (first, second) = (open_level(1), open_level(2))
  win_in(first, 2)
  for move in levels[1].solution { drag(second, move) }
  first.reload()
  expect first.texts(css("#best")) == ["2"] and star_total(first) == "★ 5/72"
}

test "a win keeps the bests that another tab saved while this one was frozen" with test_tabs {
  tab = open_level(1)
  tab.store(:local, "progress", `{"fewest_moves": {"level-1": 1, "level-2": 2}}`, is_heard: false)
  win_in(tab, 2)
  tab.reload()
  expect tab.texts(css("#best")) == ["1"] and star_total(tab) == "★ 5/72"
}

test "a win that storage had no room for is saved with the next" with test_tabs {
  tab = open_level(1)
  tab.set_storage_full(true)
  win_in(tab, 1)
  expect tab.has_text(css("body"), "couldn't be saved")
  tab.set_storage_full(false)
  tab.click("Next drawer")
  wait(1s)
  for move in levels[1].solution { drag(tab, move) }
  tab.reload()
  expect star_total(tab) == "★ 6/72"
}
