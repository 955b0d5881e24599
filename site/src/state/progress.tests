import test_tabs { BrowserTab, css, open_blank_tab, wait }
import ../helpers { drag }
import ../rules/drawer { row }

with test_tabs

fn open_with_progress(address: Str, text: Str) -> BrowserTab {
  tab = open_blank_tab()
  tab.store(:local, "progress", text)
  tab.visit(address)
  wait(1s)
  tab
}

fn star_total(tab: BrowserTab) -> Text { tab.texts(css("#star-total")).join("") }

test "a damaged best costs no other, and the next win replaces it" {
  set_time_limit(120s)
  text = `{"fewest_moves": {"level-1": 1, "level-2": ?, "level-3": 3, "level-24": 7}}`
  tab = open_with_progress("/", text.replace("?", each(`"x"`, "null", "1.5", "0", "-5")))
  expect star_total(tab) == "★ 6/72"
  expect tab.texts(css("h2")) == ["Round the Back"] and tab.count(css("#best")) == 0
  drag(tab, row(0, -1))
  tab.visit("/?level=2")
  expect star_total(tab) == "★ 9/72" and tab.texts(css("#best")) == ["1"]
}

test "a best that's too good to be true earns nothing" {
  expect star_total(open_with_progress("/", `{"fewest_moves": {"level-24": 4}}`)) == "★ 0/72"
}
