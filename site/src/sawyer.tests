// What page tests do to the log. Places are in centimeters from the middle of the butt.
import json
import test_tabs { BrowserTab, css }
import ./rules/yard { Setup, Yard }

pub fn point_on_end(tab: BrowserTab, x: F64, y: F64) {
  scale = tab.bounding_box(css("#end")).width / 100.0
  tab.point_at(css("#end"), (x + 50.0) * scale, (y + 50.0) * scale)
}

// Presses and moves, but doesn't let go.
pub fn hold(tab: BrowserTab, from: (F64, F64), to: (F64, F64)) {
  point_on_end(tab, from.0, from.1)
  tab.pointer_down()
  point_on_end(tab, to.0, to.1)
}

pub fn drag_on_end(tab: BrowserTab, from: (F64, F64), to: (F64, F64)) {
  hold(tab, from, to)
  tab.pointer_up()
}

pub fn saved_setup(tab: BrowserTab, number: Int = 1) -> Setup {
  text = tab.stored(:local, "yard") else return Setup {}
  (json.try_decode<Yard>(text) else panic("the page saves a Yard")).job(number).setup
}

// The left, top, width and height of each board that's saved.
pub fn saved_boards(tab: BrowserTab) -> List<(Int, Int, Int, Int)> {
  saved_setup(tab).plan.boards.map(it => (Int(it.left), Int(it.top), Int(it.width), Int(it.height)))
}
