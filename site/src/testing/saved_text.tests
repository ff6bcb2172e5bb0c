// Saved text, put together by hand, so that it can be damaged or in the first release's form.
import test_tabs { BrowserTab, open_blank_tab }

pub fn saved_board(board: (Int, Int, Int, Int)) -> Text {
  (left, top, width, height) = board
  "\{\"left\":{left},\"top\":{top},\"width\":{width},\"height\":{height}}"
}

pub fn saved_log(
  number: Int,
  boards: Str,
  roll: Str = "30",
  is_sawn: Str = "true",
  is_first_release: Bool = false,
) -> Text {
  chalked = "\{\"roll\":{roll},\"plan\":\{\"boards\":[{boards}]}}"
  to_order = if is_first_release { "" } else { `,"is_sawn_to_order":false` }
  "[{number},\{\"setup\":{chalked},\"is_sawn\":{is_sawn}{to_order}}]"
}

pub fn saved_yard(logs: [Text]) -> Text { "\{\"jobs\":[{logs.join(",")}]}" }

pub fn open_saved(text: Str, browser: Str = "tab") -> BrowserTab {
  tab = open_blank_tab(browser: browser)
  tab.store(:local, "yard", text)
  tab.visit("/")
  tab
}

// Opens the first log as the first release would have saved it.
pub fn open_old_save(
  boards: [(Int, Int, Int, Int)],
  roll: Int,
  is_sawn: Bool,
  browser: Str = "tab",
) -> BrowserTab {
  listed = boards.map(saved_board).join(",")
  log = saved_log(1, listed, roll: "{roll}", is_sawn: "{is_sawn}", is_first_release: true)
  open_saved(saved_yard([log]), browser: browser)
}
