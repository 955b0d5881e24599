// Steps and questions that the page tests share.
import test_tabs { BrowserTab, css, open_tab, wait }
import ./rules/drawer { Move }
import ./views/geometry { spot_height, spot_width }

pub fn open_level(number: Int) -> BrowserTab {
  tab = open_tab("/?level={number}")
  wait(1s)
  tab
}

fn board_size(tab: BrowserTab) -> (F64, F64) {
  numbers = (tab.attribute(css("#board"), "viewBox") else "").words()
    .list()
    .filter_map(word => word.to_float())
  (numbers[2], numbers[3])
}

// Points at the middle of a spot. Rows and columns may be fractions, or outside the drawer.
pub fn point(tab: BrowserTab, row: F64, column: F64) {
  tab.point_at(css("#board"), (column + 0.5) * spot_width, (row + 0.5) * spot_height)
}

// Drags a line with the mouse, and waits for the talk to end.
pub fn drag(tab: BrowserTab, move: Move) {
  (line, distance) = (F64(move.line.index), F64(move.distance))
  from = max(-distance, 0.0)
  if move.line.axis == :row { point(tab, line, from) } else { point(tab, from, line) }
  tab.pointer_down()
  if move.line.axis == :row {
    point(tab, line, from + distance)
  } else {
    point(tab, from + distance, line)
  }

  tab.pointer_up()
  wait(3s)
}

pub fn tap(tab: BrowserTab, row: F64, column: F64) {
  point(tab, row, column)
  tab.pointer_down()
  tab.pointer_up()
  wait(1s)
}

pub fn press_all(tab: BrowserTab, keys: Str) {
  for key in keys.words() { tab.press(key) }
  wait(2s)
}

// The keys for that many moves of the cursor's column. Each goes back on the last, so none is a
// nudge.
pub fn down_and_up(count: Size) -> Text {
  List.filled_by(count, i => "space {if i % 2 == 0 { "down" } else { "up" }} space").join(" ")
}

// Reads the drawing back as a plan, such as "ada . / . pip".
pub fn drawn(tab: BrowserTab) -> Text {
  (width, height) = board_size(tab)
  var rows = List<Text>(), y = spot_height / 2.0
  while y < height {
    var names = List<Text>(), x = spot_width / 2.0
    while x < width {
      found = tab.texts(css(".piece[transform='translate({x} {y})'] text"))
      names.push(if found.is_empty() { "." } else { found.join("+").lower_ascii() })
      x += spot_width
    }

    rows.push(names.join(" "))
    y += spot_height
  }

  rows.join(" / ")
}

pub fn move_count(tab: BrowserTab) -> Text { tab.texts(css("#move-count")).join("") }
