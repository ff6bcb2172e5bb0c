import test_tabs { BrowserTab, css, open_tab, wait }
import ./testing/hands { color_on_end }
import ./testing/sawyer { open_with, saw_it }

with test_tabs

const offer = "See the old sawyer's plan"

fn column_of(tab: BrowserTab, number: Int) -> List<Text> {
  tab.texts(css(".old-plan td:nth-child({number})"))
}

fn numbers_in(cell: Str) -> List<Int> {
  cell.replace(",", "").replace("°", "").words().list().filter_map(word => word.to_int())
}

fn all_saved(tab: BrowserTab) -> List<(Text, Text?)> {
  tab.stored_keys(:local).map(key => (key, tab.stored(:local, key)))
}

test "the plan is only offered after sawing, changes nothing, and fills all three orders" {
  set_time_limit(240s)
  (number, size) = each((1, (15, 3)), (2, (20, 4)), (9999, (21, 3)))
  tab = open_tab("/")
  tab.type("Log number", "{number}")
  tab.press("enter")
  tab.click(css(".orders button:first-of-type"))
  expect tab.texts(css(".row-link")) == ["1 Plank {size.0} × {size.1}"]
  tab.click("Undo")
  expect tab.count(css(".row-link")) == 0
  tab.click("Redo")
  expect not tab.has_text(css("body"), "old sawyer")
  saw_it(tab)
  (receipt, saved) = (tab.texts(css(".receipt")), all_saved(tab))

  tab.click(offer)
  expect tab.has_text(css("body"), "old sawyer")
  roll = numbers_in(tab.texts(css(".old-plan b"))[0])[0]
  (places, sizes) =
    (column_of(tab, 2).map(it => numbers_in(it)), column_of(tab, 3).map(it => numbers_in(it)))
  (lengths, grades) = (column_of(tab, 4), column_of(tab, 5))
  tags = tab.texts(css(".old-plan td .order-tag"))
  tab.click("Close")
  tab.reload()
  expect tab.texts(css(".receipt")) == receipt and all_saved(tab) == saved

  boards = List.filled_by(places.size, i => (places[i][0], places[i][1], sizes[i][0], sizes[i][1]))
  fresh = open_with(boards, number: number, roll: roll, browser: "fresh")
  expect fresh.count(css(".orders .filled")) == 3 and fresh.texts(css(".tally .order-tag")) == tags
  expect fresh.texts(css(".usable")) == lengths and fresh.texts(css(".tally .grade")) == grades
}

// The old sawyer's beam on the first log is Rustic, which is purple. It's the only thing there with
// more blue than green. At the old sawyer's roll, the butt reaches 38 cm to the left.
test "the end shows the old sawyer's roll and boards, and not those that were sawn" {
  set_time_limit(120s)
  tab = open_with([(-25, -10, 16, 20), (-8, -10, 10, 20)])
  tab.type("Look inside", "250")
  saw_it(tab)
  tab.click(offer)
  wait(1s)
  colors = [(20.0, 2.0), (-6.5, 8.0), (-36.0, 0.0)].map(((x, y)) => {
    color_on_end(tab, x, y, canvas: "#old-end")
  })

  expect colors.map(color => color.b > color.g) == [true, false, false] and colors[2].r > 200
}

test "the next log doesn't offer its plan just because the last one did" {
  set_time_limit(120s)
  tab = open_with([(-10, 0, 20, 4)])
  saw_it(tab)
  expect tab.is_visible(offer)
  tab.click("Pull another log")
  expect not tab.is_visible(offer)
}
