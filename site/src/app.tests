import test_tabs { css, open_tab }
import ./testing/sawyer { saw_it }

with test_tabs

test "the first log goes as README.md says" {
  set_time_limit(120s)
  tab = open_tab("/")
  tab.click(css(".orders button", showing: "Mantelpiece"))
  expect tab.texts(css(".tally td:last-child, #total")) == ["$50", "$85"]
  for _ in 0..2 { tab.click("Add Wide plank 26 × 4") }
  expect tab.texts(css(".tally td:last-child, #total")) == ["$50", "$12", "$12", "$109"]
  saw_it(tab)
  expect tab.is_visible("Your larch fetched") and tab.texts(css("#total")) == ["$109"]
}

test "nothing that's clicked or typed at random makes the page panic" {
  set_time_limit(240s)
  tab = open_tab("/")
  tab.set_reduced_motion(true)
  tab.run_random_steps(50)
}
