import test_tabs { BrowserTab, css, open_blank_tab, wait }
import ../helpers { drag }
import ../levels/chapters { levels }

with test_tabs

// The last drawer's win has one link to today's drawer, and the menu has the other.
fn links_to(tab: BrowserTab, day: Str) -> Int { tab.count(css("a[href$='?day={day}']")) }

// The page's clock starts just after 09:00 UTC on 1 March 2027.
test "all that's said of today changes at the player's own midnight, night after night" {
  set_time_limit(120s)
  (zone, until_midnight, days) = each(
    ("Pacific/Pago_Pago", 2h, ["2027-02-28", "2027-03-01", "2027-03-02"]),
    ("Asia/Kathmandu", 9h + 15m, ["2027-03-01", "2027-03-02", "2027-03-03"]),
  )

  tab = open_blank_tab()
  tab.set_time_zone(zone)
  tab.store(:local, "progress", "\{\"fewest_moves\": \{\"day-{days[0]}\": 5\}\}")
  tab.visit("/?level={levels.size}")
  wait(1s)
  for move in levels[levels.size - 1].solution { drag(tab, move) }
  tab.click("Drawers")
  wait(until_midnight - 1m)
  expect links_to(tab, days[0]) == 2
  expect tab.texts(css(".daily a")) == ["Today’s junk drawer · done in 5"]
  wait(1m)
  expect links_to(tab, days[1]) == 2 and tab.texts(css(".daily a")) == ["Today’s junk drawer"]
  wait(24h)
  expect links_to(tab, days[2]) == 2
}
