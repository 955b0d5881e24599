// Steps and questions that the page tests share.
import json
import test_tabs { BoundingBox, BrowserTab, css, open_tab, wait }
import ./rules/drawer { Move }
import ./views/geometry { spot_height, spot_width }

// How drawer 1 starts, as `drawn` gives it.
pub const first_plan = "ada . . / . . bea / pip . ."

// The line under the drawer.
pub const remark_line = css("#news")

pub fn open_level(number: Int) -> BrowserTab {
  tab = open_tab("/?level={number}")
  wait(1s)
  tab
}

pub fn open_for_keys(number: Int) -> BrowserTab {
  tab = open_level(number)
  tab.focus(css("#board"))
  tab
}

// Opens a drawer, and drags each of these slides.
pub fn played(number: Int, slides: [Move]) -> BrowserTab {
  tab = open_level(number)
  for slide in slides { drag(tab, slide) }
  tab
}

// A test that makes a sound has to move to Chromium. With no sound, it can stay in the simulated
// browser, which is quicker.
pub fn mute_for_speed(tab: BrowserTab) { tab.click("Turn sound off") }

// Clicks, and waits for any talk to end.
pub fn click(tab: BrowserTab, label: Str) {
  tab.click(label)
  wait(3s)
}

pub fn pick_in_menu(tab: BrowserTab, number: Int) {
  tab.click("Drawers")
  tab.click(css("dialog a[href$='level={number}']"))
}

// Points at the middle of a spot. Rows and columns may be fractions, or outside the drawer.
pub fn point(tab: BrowserTab, row: F64, column: F64) {
  tab.point_at(css("#board"), (column + 0.5) * spot_width, (row + 0.5) * spot_height)
}

// Drags a line with the mouse, and waits for the talk to end.
pub fn drag(tab: BrowserTab, move: Move) {
  (line, distance) = (F64(move.line.index), F64(move.distance))
  from = max(-distance, 0.0)
  if move.line.axis == :row { point(tab, line, from) } else { point(tab, from, line) }
  tab.pointer_down()
  if move.line.axis == :row {
    point(tab, line, from + distance)
  } else {
    point(tab, from + distance, line)
  }

  tab.pointer_up()
  wait(3s)
}

// Wins the first level, after some moves that slide an empty column to and fro.
pub fn win_in(tab: BrowserTab, count: Int) {
  for i in 1..count {
    drag(tab, drawer.column(1, if i % 2 == 1 { 1 } else { -1 }))
  }

  drag(tab, drawer.row(0, 2))
}

pub fn tap(tab: BrowserTab, row: F64, column: F64) {
  point(tab, row, column)
  tab.pointer_down()
  tab.pointer_up()
  wait(1s)
}

pub fn press_all(tab: BrowserTab, keys: Str) {
  for key in keys.words() { tab.press(key) }
  wait(2s)
}

pub fn hold(tab: BrowserTab, key: Str, repeats: Int) {
  tab.key_down(key)
  for _ in 0..repeats { tab.key_repeat(key) }
  tab.key_up(key)
}

// The keys for that many moves of the cursor's column. Each goes back on the last, so none is a
// nudge.
pub fn down_and_up(count: Size) -> Text {
  List.filled_by(count, i => "space {if i % 2 == 0 { "down" } else { "up" }} space").join(" ")
}

fn board_size(tab: BrowserTab) -> (F64, F64) {
  numbers = (tab.attribute(css("#board"), "viewBox") else "").words()
    .list()
    .filter_map(word => word.to_float())
  (numbers[2], numbers[3])
}

// Reads the drawing back as a plan, such as "ada . / . pip".
pub fn drawn(tab: BrowserTab) -> Text {
  (width, height) = board_size(tab)
  var rows = List<Text>(), y = spot_height / 2.0
  while y < height {
    var names = List<Text>(), x = spot_width / 2.0
    while x < width {
      found = tab.texts(css(".piece[transform='translate({x} {y})'] text"))
      names.push(if found.is_empty() { "." } else { found.join("+").lower_ascii() })
      x += spot_width
    }

    rows.push(names.join(" "))
    y += spot_height
  }

  rows.join(" / ")
}

pub fn move_count(tab: BrowserTab) -> Text { tab.texts(css("#move-count")).join("") }

pub fn remark(tab: BrowserTab) -> Text {
  [said] = tab.texts(remark_line) else panic("there should be just one line")
  said
}

pub fn who_knows_of_party(tab: BrowserTab) -> List<Text> {
  tab.texts(css(".piece:has(.known.rumor-party) text")).sorted()
}

// A dead end's reasons, and then its spoiling move. It's empty if there's no card.
pub fn dead_end_card(tab: BrowserTab) -> List<Text> {
  tab.texts(css(".dead-end p, #spoiling-move"))
}

pub fn stars_shown(tab: BrowserTab) -> Int { tab.count(css(".win .earned")) }

pub fn star_total(tab: BrowserTab) -> Text { tab.texts(css("#star-total")).join("") }

// The browser scrolls by whole pixels, so a fraction of one may be left over.
pub fn is_in_sight(box: BoundingBox, width: Int, height: Int) -> Bool {
  min(box.x, box.y) > -1.0
    and box.x + box.width < F64(width) + 1.0
    and box.y + box.height < F64(height) + 1.0
}

// A kept game, as it's stored. This doesn't use the page's encoder, so a change of format shows.
pub fn kept_text(moves: [Move]) -> Text {
  items = moves.map(move => {
    json.fill(
      `{"line": {"axis": ?, "index": ?}, "distance": ?}`,
      move.line.axis.name,
      move.line.index,
      move.distance,
    )
  })

  "\{\"moves\":[{items.join(",")}]}"
}
