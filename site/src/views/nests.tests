import test_tabs { css }
import ../helpers { open_level }

test "a nest lies under both spoons of a pair" with test_tabs {
  tab = open_level(15)
  expect ["x", "y", "width", "height"].filter_map(name => tab.attribute(css(".nest"), name))
    == ["228", "4", "216", "128"]
}
