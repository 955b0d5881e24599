import test_tabs { BrowserTab, css }
import ../helpers { drag, open_level }
import ../rules/drawer { Spot, row }

// How many arrows of the link have both a shaft and a head of that rumor's color.
fn arrows(tab: BrowserTab, link: Str, rumor: Rumor) -> Int {
  (color, head) = (".rumor-{rumor.name}", "#arrowhead-{rumor.name}")
  expect tab.attribute(css(head), "class")?.contains("rumor-{rumor.name}") == true
  tab.count(css(".thread{color}[data-link='{link}'][marker-end='url({head})']"))
}

test "each arrow has its rumor's color" with test_tabs {
  tab = open_level(17)
  drag(tab, row(1, 2))
  expect arrows(tab, "fitz pip", :cake) == 1
  expect arrows(tab, "flo pip", :gift) == 1 and arrows(tab, "flo gus", :gift) == 1
  expect tab.count(css(".thread")) == 3
}

test "two rumors between the same two spoons have two arrows, side by side" with test_tabs {
  tab = open_level(3)
  drag(tab, row(1, 1))
  expect arrows(tab, "ada pip", :party) == 1 and arrows(tab, "ada pip", :cake) == 1
  boxes = tab.bounding_boxes(css("[data-link='ada pip']"))
  expect (boxes[0].x - boxes[1].x).abs() > 15.0
}

test "the arrows are masked just where each name is written" with test_tabs {
  tab = open_level(3)
  drag(tab, row(1, 1))
  expect tab.count(css("[mask='url(#name-gaps)'] .thread[data-link='ada pip']")) == 2
  expect tab.count(css("[mask='url(#name-gaps)'] .thread")) == tab.count(css(".thread"))
  for (name, x, y) in [("pip", 168, 68), ("bea", 56, 204), ("ada", 168, 204), ("cleo", 168, 340)] {
    expect tab.count(css("[data-utensil={name}][transform='translate({x} {y})'] text[y='61']")) == 1
    expect tab.count(css("#name-gaps .gap[x='{x}'][y='{y + 61}']")) == 1
  }
}

// Points along a path such as "M0 0Q5 5 10 0".
fn points_on(path: Str) -> List<Point> {
  n = path.replace("M", "").replace("Q", " ").words().list().filter_map(word => word.to_float())
  List.filled_by(21, step => {
    t = F64(step) / 20.0
    (a, b, c) = ((1.0 - t) * (1.0 - t), 2.0 * t * (1.0 - t), t * t)
    Point { x: a * n[0] + b * n[2] + c * n[4], y: a * n[1] + b * n[3] + c * n[5] }
  })
}

test "whichever rumors pass each way between two utensils, no two arrows touch" {
  (row_index, column_index) = each((0, 1), (1, 0), (2, 3))
  ada = center(Spot { row: 0, column: 0 })
  bea = center(Spot { row: row_index, column: column_index })
  var links = List<Whisper>()
  for rumor in Rumor.all {
    match each("there", "back", "untold") {
      "there" => links.push(Whisper { rumor, teller: :ada, listener: :bea, move_number: 1 })
      "back" => links.push(Whisper { rumor, teller: :bea, listener: :ada, move_number: 1 })
      else => {}
    }
  }

  paths = links.map(link => {
    (from, to) = if link.teller == :ada { (ada, bea) } else { (bea, ada) }
    points_on(curve(from, to, lane(link, links)))
  })

  // A shaft is 5 wide, so this leaves at least as much again between two.
  for i, path in paths {
    for other in paths[..i] {
      expect path.all(a => other.all(b => (a.x - b.x).hypot(a.y - b.y) >= 10.0))
    }
  }
}
