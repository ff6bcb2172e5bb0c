import test_tabs { css, open_tab }

with test_tabs

test "the sliders roll the log and look along it" {
  tab = open_tab("/")
  tab.type(css("input[max='359']"), "90")
  tab.type(css("input[max='399']"), "250")
  expect tab.texts(css("output")) == ["90°", "250 cm"]
}
