// What page tests do to the log. Places are in centimeters from the middle of the butt.
import json
import test_tabs { BrowserTab, css, open_blank_tab, wait }
import ./rules/board { Board }
import ./rules/plan { Plan }
import ./rules/yard { Degrees, Job, LogNumber, Setup, Yard }

// Opens a log, with boards of this left, top, width and height already on it.
pub fn open_with(
  boards: [(Int, Int, Int, Int)],
  number: LogNumber = 1,
  roll: Degrees = 0,
  is_phone: Bool = false,
  browser: Str = "tab",
) -> BrowserTab {
  var yard = Yard()
  yard.set_up(number, setup_of(boards, roll))
  open_yard(yard, number: number, is_phone: is_phone, browser: browser)
}

pub fn setup_of(boards: [(Int, Int, Int, Int)], roll: Degrees) -> Setup {
  var plan = Plan()
  for (left, top, width, height) in boards {
    if not plan.add(Board { left, top, width, height }) { panic("the test's boards are apart") }
  }

  Setup { roll, plan }
}

pub fn open_yard(
  yard: Yard,
  number: LogNumber = 1,
  is_phone: Bool = false,
  browser: Str = "tab",
) -> BrowserTab {
  tab = open_blank_tab(browser: browser)
  if is_phone {
    tab.add_touch_screen()
    tab.resize(390, 800)
  }

  tab.store(:local, "yard", json.encode(yard))
  tab.store(:local, "log", "{number}")
  tab.visit("/")
  tab
}

// On log 8765, rolled 125°, the first board lies flat and runs from 186 to 400 cm, and the second
// is on edge and runs from 156 to 334. Each crosses a sound knot and then a dead one.
pub fn open_two_boards() -> BrowserTab {
  open_with([(-26, -10, 20, 7), (-6, -32, 7, 20)], number: 8765, roll: 125)
}

pub fn aim_at(tab: BrowserTab, x: F64, y: F64) {
  scale = tab.bounding_box(css("#end")).width / 100.0
  tab.point_at(css("#end"), (x + 50.0) * scale, (y + 50.0) * scale)
}

// Presses and moves, but doesn't let go.
pub fn hold(tab: BrowserTab, from: (F64, F64), to: (F64, F64)) {
  aim_at(tab, from.0, from.1)
  tab.pointer_down()
  aim_at(tab, to.0, to.1)
}

pub fn drag_on_end(tab: BrowserTab, from: (F64, F64), to: (F64, F64)) {
  hold(tab, from, to)
  tab.pointer_up()
}

// A hand stays where it's put, whatever the page does under it. So its places are the window's
// pixels, and not an element's.
pub type Hand = finger | mouse

fn on_page(tab: BrowserTab, spot: (F64, F64)) -> (F64, F64) {
  page = tab.bounding_box(css("html"))
  (spot.0 - page.x, spot.1 - page.y)
}

pub fn Hand.press(self, tab: BrowserTab, spot: (F64, F64)) {
  (x, y) = on_page(tab, spot)
  match self {
    :finger => tab.finger_down(css("html"), x, y)
    :mouse => {
      tab.point_at(css("html"), x, y)
      tab.pointer_down()
    }
  }
}

pub fn Hand.move_to(self, tab: BrowserTab, spot: (F64, F64)) {
  (x, y) = on_page(tab, spot)
  match self {
    :finger => tab.finger_move(css("html"), x, y)
    :mouse => tab.point_at(css("html"), x, y)
  }
}

pub fn Hand.lift(self, tab: BrowserTab) {
  match self {
    :finger => tab.finger_up()
    :mouse => tab.pointer_up()
  }
}

// It lasts a tenth of a second, and slips a pixel sideways.
pub fn Hand.tap(self, tab: BrowserTab, spot: (F64, F64)) {
  @press(tab, spot)
  wait(100ms)
  @move_to(tab, (spot.0 + 1.0, spot.1))
  @lift(tab)
}

pub fn Hand.drag(self, tab: BrowserTab, from: (F64, F64), to: (F64, F64)) {
  @press(tab, from)
  wait(400ms)
  @move_to(tab, to)
  @lift(tab)
}

// Where in the window this place on the log is now.
pub fn spot_on_end(tab: BrowserTab, x: F64, y: F64) -> (F64, F64) {
  end = tab.bounding_box(css("#end"))
  (end.x + (x + 50.0) * end.width / 100.0, end.y + (y + 50.0) * end.width / 100.0)
}

pub fn middle_of(tab: BrowserTab, target: Str) -> (F64, F64) {
  box = tab.bounding_box(target)
  (box.x + box.width / 2.0, box.y + box.height / 2.0)
}

pub fn scroll_to_foot(tab: BrowserTab) {
  tab.scroll_by(css("html"), 0.0, 5000.0)
  wait(1s)
}

pub fn saved_job(tab: BrowserTab, number: Int = 1) -> Job {
  text = tab.stored(:local, "yard") else return Job {}
  (json.try_decode<Yard>(text) else panic("the page saves a Yard")).job(number)
}

pub fn saved_setup(tab: BrowserTab, number: Int = 1) -> Setup { saved_job(tab, number).setup }

// The left, top, width and height of each board that's saved.
pub fn saved_boards(tab: BrowserTab) -> List<(Int, Int, Int, Int)> {
  saved_setup(tab).plan.boards.map(it => (Int(it.left), Int(it.top), Int(it.width), Int(it.height)))
}

// Four boards on the first log, which between them have most of what a board can have.
pub fn chalk_four_boards(tab: BrowserTab) {
  drag_on_end(tab, (-14.0, -16.0), (8.0, 2.0))
  drag_on_end(tab, (22.0, -12.0), (10.0, -8.0))
  drag_on_end(tab, (-13.0, 14.0), (13.0, 18.0))
  drag_on_end(tab, (-28.0, -16.0), (-24.0, 10.0))
}

// A full plan for the first log, such as a player might end up with.
pub const full_plan: List<(Int, Int, Int, Int)> = [
  (-10, -18, 18, 20),
  (9, -18, 4, 26),
  (14, -16, 4, 25),
  (19, -12, 4, 14),
  (-15, -22, 4, 26),
  (-20, -20, 4, 25),
  (-25, -12, 4, 16),
  (-10, -23, 24, 4),
  (-9, -28, 16, 4),
  (-10, 3, 18, 5),
  (-18, 9, 30, 4),
  (-15, 14, 22, 4),
  (-12, 19, 18, 5),
]

// The first log's orders are for two fence rails, a cabinet side and a mantelpiece. At this roll,
// these boards fill all three.
pub const roll_to_order = 134

pub const plan_to_order: List<(Int, Int, Int, Int)> = [
  (23, -16, 3, 28),
  (-1, -9, 3, 15),
  (-5, -9, 3, 15),
  (3, -8, 19, 12),
]

// The same boards, but with the two fence rails still in one piece.
pub const plan_to_split: List<(Int, Int, Int, Int)> = [
  (-5, -9, 7, 15), (23, -16, 3, 28), (3, -8, 19, 12),
]

pub fn saw_it(tab: BrowserTab) {
  tab.click("Saw the log")
  tab.click("Saw it")
  tab.click("Skip to the lumber")
  wait(1s)
}
