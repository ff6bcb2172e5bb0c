import test_tabs { BrowserTab, css, open_tab, wait }
import ./sawyer { chalk_four_boards, open_with, saved_boards, saw_it }
import ./wood/color { Color }
import ./wood/grain { Grain }
import ./wood/point { Point }
import ./wood/tree { Tree }

with test_tabs

test "the lumber is what the tally promised" {
  set_time_limit(120s)
  tab = open_tab("/")
  expect tab.is_disabled("Saw the log")
  chalk_four_boards(tab)
  tab.click("Saw the log")
  expect tab.is_visible("You get one try. It will be cut into 4 boards, worth $129.")
  tab.click("Not yet")
  saw_it(tab)
  expect tab.texts(css(".lumber .price")) == ["$87", "$19", "$14", "$9"]
  expect tab.texts(css(".lumber li p")) == [
    "Rustic 400 cm, 8 sound and 3 dead knots",
    "Clear 277 cm, no knots",
    "Select 201 cm, 1 dead knot",
    "Select 137 cm, 1 sound knot",
  ]
}

test "a sawn log stays sawn, through the keys, a reload and another tab" {
  set_time_limit(120s)
  tab = open_with([(-10, 0, 20, 4)])
  other = open_tab("/")
  tab.click("Add Batten 7 × 4")
  boards = saved_boards(tab)
  saw_it(tab)
  for key in ["control+z", "n", "delete", "]"] { tab.press(key) }
  tab.reload()
  expect saved_boards(tab) == boards
  for each_tab in [tab, other] {
    expect each_tab.count(css(".lumber li")) == 2 and not each_tab.is_visible("Saw the log")
  }
}

// `z` is from the butt, and `down` is from the top of the board as it's laid out.
fn seen_at(tab: BrowserTab, z: F64, down: F64) -> Color {
  canvas = css(".lumber canvas")
  cm = tab.bounding_box(canvas).width / F64(row_span)
  seen = tab.color_at(canvas, (F64(laid_out.row_start) + z) * cm, down * cm)
  Color { r: F64(seen.r), g: F64(seen.g), b: F64(seen.b) }
}

// The average difference in green between a face and the wood along a line through the log.
fn mismatch(tab: BrowserTab, grain: Grain, x: F64, y: F64) -> F64 {
  var total = 0.0
  for z in 10..190 by 6 {
    wood = grain.color_at(grain.layer(F64(z)), Point { x, y }) else panic("the line is in the wood")
    total += (seen_at(tab, F64(z), 8.0).g - wood.g).abs()
  }

  total / 30.0
}

test "a board shows the grain of its top, and of its bottom once it's turned over" {
  set_time_limit(120s)
  grain = Grain(Tree(1))
  tab = open_with([(-13, 14, 26, 4)])
  saw_it(tab)
  expect mismatch(tab, grain, -5.0, 14.0) < 8.0 and mismatch(tab, grain, 5.0, 18.0) > 16.0
  expect seen_at(tab, 198.0, 8.0).r > 150.0 and seen_at(tab, 204.0, 8.0).r < 100.0
  tab.click("Turn them over")
  wait(1s)
  expect mismatch(tab, grain, 5.0, 18.0) < 8.0 and mismatch(tab, grain, -5.0, 14.0) > 16.0
}

test "a board from a rolled log has the grain of the wood that was rolled into its place" {
  set_time_limit(120s)
  tab = open_with([(-13, -18, 26, 4)])
  tab.type("Roll", "180")
  tab.press("enter")
  saw_it(tab)
  expect mismatch(tab, Grain(Tree(1)), 5.0, 18.0) < 8.0
}

test "a board that runs from 208 to 345 cm is laid out there" {
  set_time_limit(120s)
  tab = open_with([(-28, -16, 4, 26)])
  saw_it(tab)
  expect [205.0, 211.0, 342.0, 348.0].map(z => seen_at(tab, z, 20.0).r > 150.0)
    == [false, true, true, false]
}

test "the largest board and the smallest, which both miss the wood, come out as firewood" {
  set_time_limit(120s)
  tab = open_with([(-48, -48, 60, 60), (46, 46, 2, 2)])
  saw_it(tab)
  tab.click("Turn them over")
  wait(1s)
  expect tab.texts(css(".lumber li p")) == ["Firewood 0 cm, no knots", "Firewood 0 cm, no knots"]
  expect tab.texts(css("#total")) == ["$0"] and tab.texts(css("dd")) == ["0", "0", "0%"]
}
