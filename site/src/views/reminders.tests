import test_tabs { css }
import ../helpers { open_level }

test "only the kinds of cutlery that are in the drawer are explained" with test_tabs {
  expect open_level(1).texts(css(".reminders li")) == [reminder(:spoon)]
  expect open_level(7).texts(css(".reminders li")) == [reminder(:spoon), reminder(:knife)]
  expect open_level(13).count(css(".reminders li")) == 3
}
