// The plans that page tests start from, and the steps that many of them take.
import json
import test_tabs { BrowserTab, open_blank_tab, wait }
import /site/src/rules/board { Board }
import /site/src/rules/plan { Plan }
import /site/src/rules/yard { Degrees, Job, LogNumber, Setup, Yard }
import ./hands { Hand, drag_on_end }

// Opens a log, with boards of this left, top, width and height already on it.
pub fn open_with(
  boards: [(Int, Int, Int, Int)],
  number: LogNumber = 1,
  roll: Degrees = 0,
  is_phone: Bool = false,
  browser: Str = "tab",
) -> BrowserTab {
  var yard = Yard()
  yard.set_up(number, setup_of(boards, roll))
  open_yard(yard, number: number, is_phone: is_phone, browser: browser)
}

pub fn setup_of(boards: [(Int, Int, Int, Int)], roll: Degrees) -> Setup {
  var plan = Plan()
  for (left, top, width, height) in boards {
    if not plan.add(Board { left, top, width, height }) { panic("the test's boards are apart") }
  }

  Setup { roll, plan }
}

pub fn open_yard(
  yard: Yard,
  number: LogNumber = 1,
  is_phone: Bool = false,
  browser: Str = "tab",
) -> BrowserTab {
  tab = open_blank_tab(browser: browser)
  if is_phone {
    tab.add_touch_screen()
    tab.resize(390, 800)
  }

  tab.store(:local, "yard", json.encode(yard))
  tab.store(:local, "log", "{number}")
  tab.visit("/")
  tab
}

// Log 1 is showing, on a phone for a finger and on a desktop for a mouse.
pub fn open_two_logs(hand: Hand) -> BrowserTab {
  var yard = Yard()
  yard.set_up(1, setup_of(plan_to_order, roll_to_order))
  yard.set_up(2, setup_of([(0, 0, 10, 10)], 20))
  open_yard(yard, is_phone: hand == :finger)
}

// On log 8765, rolled 125°, the first board lies flat and runs from 186 to 400 cm, and the second
// is on edge and runs from 156 to 334. Each crosses a sound knot and then a dead one.
pub fn open_two_boards() -> BrowserTab {
  open_with([(-26, -10, 20, 7), (-6, -32, 7, 20)], number: 8765, roll: 125)
}

pub fn saved_job(tab: BrowserTab, number: Int = 1) -> Job {
  text = tab.stored(:local, "yard") else return Job {}
  (json.try_decode<Yard>(text) else panic("the page saves a Yard")).job(number)
}

pub fn saved_setup(tab: BrowserTab, number: Int = 1) -> Setup { saved_job(tab, number).setup }

// The left, top, width and height of each board that's saved.
pub fn saved_boards(tab: BrowserTab) -> List<(Int, Int, Int, Int)> {
  saved_setup(tab).plan.boards.map(it => (Int(it.left), Int(it.top), Int(it.width), Int(it.height)))
}

// Four boards on the first log, which between them have most of what a board can have.
pub fn chalk_four_boards(tab: BrowserTab) {
  drag_on_end(tab, (-14.0, -16.0), (8.0, 2.0))
  drag_on_end(tab, (22.0, -12.0), (10.0, -8.0))
  drag_on_end(tab, (-13.0, 14.0), (13.0, 18.0))
  drag_on_end(tab, (-28.0, -16.0), (-24.0, 10.0))
}

// A full plan for the first log, such as a player might end up with.
pub const full_plan: List<(Int, Int, Int, Int)> = [
  (-10, -18, 18, 20),
  (9, -18, 4, 26),
  (14, -16, 4, 25),
  (19, -12, 4, 14),
  (-15, -22, 4, 26),
  (-20, -20, 4, 25),
  (-25, -12, 4, 16),
  (-10, -23, 24, 4),
  (-9, -28, 16, 4),
  (-10, 3, 18, 5),
  (-18, 9, 30, 4),
  (-15, 14, 22, 4),
  (-12, 19, 18, 5),
]

// The first log's orders are for two fence rails, a cabinet side and a mantelpiece. At this roll,
// these boards fill all three.
pub const roll_to_order = 134

pub const plan_to_order: List<(Int, Int, Int, Int)> = [
  (23, -16, 3, 28),
  (-1, -9, 3, 15),
  (-5, -9, 3, 15),
  (3, -8, 19, 12),
]

// The same boards, but with the two fence rails still in one piece.
pub const plan_to_split: List<(Int, Int, Int, Int)> = [
  (-5, -9, 7, 15), (23, -16, 3, 28), (3, -8, 19, 12),
]

pub fn saw_it(tab: BrowserTab) {
  tab.click("Saw the log")
  tab.click("Saw it")
  tab.click("Skip to the lumber")
  wait(1s)
}

// A tab that's been frozen in the background doesn't hear what the others save.
pub fn save_unheard(tab: BrowserTab, setup: Setup, is_sawn: Bool) {
  var yard = Yard()
  yard.set_up(1, setup)
  if is_sawn { yard.saw(1, setup) }
  tab.store(:local, "yard", json.encode(yard), is_heard: false)
}
