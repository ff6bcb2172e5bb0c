import test_tabs { css }
import ./testing/sawyer { open_with, saved_boards }

with test_tabs

test "the help gives the prices and the orders' rules, and keys that are pressed in it don't reach the log" {
  set_time_limit(120s)
  tab = open_with([(0, 0, 20, 4)])
  tab.press("n")
  tab.click("Rules and prices")
  expect tab.texts(css(".help tbody td:nth-child(3)")) == ["$2,000", "$1,500", "$1,100", "$700"]
  expect tab.texts(css(".help tbody td:last-child")) == ["$300", "$250", "$550", "$100"]
  expect tab.has_text(css(".help"), "is paid only when an order has all its boards")
  expect tab.has_text(css(".help"), "saws the picked board's thickness down the middle")
  expect tab.has_text(css(".help .shortcuts"), "Split the board")
  tab.press("delete")
  tab.press("escape")
  expect not tab.is_visible("How to saw a log") and saved_boards(tab).size == 1
}
