import random
import test_tabs { BrowserTab, css, open_blank_tab, wait }
import ../helpers { drag }
import ../rules/drawer { row }

with test_tabs

fn open_with_progress(address: Str, text: Str) -> BrowserTab {
  tab = open_blank_tab()
  tab.store(:local, "progress", text)
  tab.visit(address)
  wait(1s)
  tab
}

fn star_total(tab: BrowserTab) -> Text { tab.texts(css("#star-total")).join("") }

test "a damaged best costs no other, and the next win replaces it" {
  set_time_limit(120s)
  text = `{"fewest_moves": {"level-1": 1, "level-2": ?, "level-3": 3, "level-24": 7}}`
  tab = open_with_progress("/", text.replace("?", each(`"x"`, "null", "1.5", "0", "-5")))
  expect star_total(tab) == "★ 6/72"
  expect tab.texts(css("h2")) == ["Round the Back"] and tab.count(css("#best")) == 0
  drag(tab, row(0, -1))
  tab.visit("/?level=2")
  expect star_total(tab) == "★ 9/72" and tab.texts(css("#best")) == ["1"]
}

test "a best that's too good to be true earns nothing" {
  expect star_total(open_with_progress("/", `{"fewest_moves": {"level-24": 4}}`)) == "★ 0/72"
}

// In JSON, things that aren't a whole number.
const junk: List<Text> = [
  "null",
  "true",
  `""`,
  `"7"`,
  `"\ud800"`,
  "7.5",
  "1e-1",
  "[]",
  "[7]",
  `{"level-1": 7}`,
  "[".repeat(200) + "]".repeat(200),
]

test "whatever is saved, the bests shown are just the sound ones, before and after a win" (
  seed: u32,
) {
  set_time_limit(120s)
  var rng = random.new(seed), entries = List<Text>(), expected = List<(Text, List<Text>)>()
  for (id, address, fewest) in [
    ("level-2", "/?level=2", 1),
    ("level-5", "/?level=5", 3),
    ("level-24", "/?level=24", 5),
    ("day-2027-01-08", "/?day=2027-01-08", 4),
  ] {
    // Damage to a name can give a drawer a second entry.
    var sound = List<Int>()
    for _ in 0..rng.below(3) {
      count = fewest + rng.between(-2, 2)
      is_junk = rng.below(3) == 0
      entries.push("\"{id}\": {if is_junk { junk[rng.below(junk.size)] } else { "{count}" }}")
      if not is_junk and count >= fewest { sound.push(count) }
    }

    expected.push((address, if sound.min() is some(count) { ["{count}"] } else { [] }))
  }

  rng.shuffle(edit entries)
  (address, shown) = expected[rng.below(expected.size)]
  tab = open_with_progress(address, "\{\"fewest_moves\": \{{entries.join(", ")}\}\}")
  expect tab.texts(css("#best")) == shown
  win_first_level(tab)
  tab.visit(address)
  expect tab.texts(css("#best")) == shown
}

// By key and with no sound, this can run in the simulated browser, which is quicker.
fn win_first_level(tab: BrowserTab) {
  tab.visit("/?level=1")
  tab.click("Turn sound off")
  for key in "space right right space".words() { tab.press_in(css("#board"), key) }
  expect tab.texts(css("#best")) == ["1"]
}

test "a whole number is sound however it's written" {
  text = `{"fewest_moves": {"level-5": ?}}`.replace("?", each("30", "30.0", "3e1"))
  expect open_with_progress("/?level=5", text).texts(css("#best")) == ["30"]
}

test "a best of a drawer that this page doesn't have outlasts a save" {
  tab = open_with_progress("/", `{"fewest_moves": {"level-25": 6}}`)
  win_first_level(tab)
  expect tab.stored(:local, "progress") == `{"fewest_moves":{"level-25":6,"level-1":1}}`
}

test "text that can't be read at all counts as no bests, and is set aside at the next win" {
  text = each(`{"fewest_moves": {"level-3": 3`, "soup", "[]", "7", `{"fewest_moves": [3]}`)
  tab = open_with_progress("/", text)
  expect star_total(tab) == "★ 0/72"
  win_first_level(tab)
  expect star_total(tab) == "★ 3/72" and tab.stored(:local, "progress.unread") == text
}
