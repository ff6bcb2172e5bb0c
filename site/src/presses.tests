import test_tabs { BrowserTab, css, wait }
import ./testing/hands { Hand, scroll_to_foot, spot_in, spot_on_end }
import ./testing/sawyer {
  open_two_logs, open_with, plan_to_order, roll_to_order, saved_boards, saved_job, saved_setup,
}

with test_tabs

test "on a phone, a tap that slips by three pixels picks a board without moving it" {
  set_time_limit(120s)
  tab = open_with([(-10, 0, 20, 4)], is_phone: true)
  Hand.finger.tap(tab, spot_on_end(tab, 0.0, 2.0), slip: (3.0, 0.0))
  expect tab.is_visible("Board 1") and saved_boards(tab) == [(-10, 0, 20, 4)]
}

test "on a phone, no tap changes the plan or the roll, but a small move that's slower does" {
  set_time_limit(120s)
  tab = open_with([(-10, 0, 20, 4)], is_phone: true)
  before = saved_setup(tab)

  // These are the board, its corner, the dial and the bare wood.
  for (x, y) in [(0.0, 2.0), (10.0, 4.0), (0.0, -48.0), (0.0, -15.0)] {
    for slip in [(4.0, 0.0), (0.0, -9.0), (-6.0, 6.0)] {
      Hand.finger.tap(tab, spot_on_end(tab, x, y), slip: slip)
      expect saved_setup(tab) == before
    }
  }

  board = spot_on_end(tab, 0.0, 2.0)
  Hand.finger.drag(tab, board, (board.0 + 4.0, board.1))
  expect saved_boards(tab) == [(-9, 0, 20, 4)]
  Hand.finger.tap(tab, board, slip: (0.0, 11.0))
  expect saved_boards(tab) == [(-9, 3, 20, 4)]
}

test "a press that began on one log does nothing to another that's opened before it ends" {
  set_time_limit(120s)
  (hand, other) = each((Hand.finger, Hand.mouse), (:mouse, :finger))
  (target, slide) = each(
    ("Wipe off", 0.0),
    ("Saw the log", 0.0),
    ("Add Beam 18 × 14", 0.0),
    ("Roll", 60.0),
    (css("#end"), 60.0),
  )

  tab = open_two_logs(hand)
  spot = spot_in(tab, target)
  hand.press(tab, spot)
  other.tap(tab, spot_in(tab, "Next log"))
  (second, shown) = (saved_job(tab, number: 2), tab.screen())
  hand.move_to(tab, (spot.0 + slide, spot.1))
  hand.lift(tab)
  expect tab.texts(css("#total")) == ["$22"]
  expect saved_job(tab, number: 2) == second and tab.screen() == shown
}

table Device    | width: Int | height: Int {
  phone         | 390        | 800
  tablet        | 820        | 1180
  narrow_window | 940        | 1000
}

// `picked` is a board's number, or 0 for none.
fn open_at_foot(device: Device, picked: Int) -> BrowserTab {
  tab = open_with(plan_to_order, roll: roll_to_order, is_phone: device != :narrow_window)
  tab.resize(device.width, device.height)
  for _ in 0..picked { tab.press("n") }
  scroll_to_foot(tab)
  tab
}

test "on a phone that's scrolled to its foot, a tap that slips only picks a board" {
  set_time_limit(120s)
  tab = open_with(plan_to_order, roll: roll_to_order, is_phone: true)
  Hand.finger.tap(tab, spot_on_end(tab, 24.5, -2.0))
  scroll_to_foot(tab)
  for (x, name) in [(0.5, "Board 2"), (24.5, "Board 1")] {
    Hand.finger.tap(tab, spot_on_end(tab, x, -2.0))
    expect tab.texts(css(".tools h2, #total")) == [name, "$234"]
    expect saved_boards(tab) == plan_to_order and tab.is_disabled("Undo")
  }
}

test "on a tablet that's scrolled to its foot, a tap that slips moves no board and draws none" {
  set_time_limit(120s)
  (x, y, picked) = each((12.0, -2.0, "Board 4"), (10.0, 14.0, ""))
  tab = open_at_foot(:tablet, 2)
  Hand.finger.tap(tab, spot_on_end(tab, x, y))
  expect saved_boards(tab) == plan_to_order and tab.texts(css(".tools h2")).join("") == picked
}

test "on a tablet that's scrolled to its foot, a drag of 10 cm moves a board by 10" {
  set_time_limit(120s)
  tab = open_at_foot(:tablet, 2)
  Hand.finger.drag(tab, spot_on_end(tab, 12.0, -2.0), spot_on_end(tab, 12.0, 8.0))
  expect saved_boards(tab)[3] == (3, 2, 19, 12) and tab.texts(css("#total")) == ["$197"]
}

test "a tap on the end doesn't click an order that has been scrolled under the finger" {
  set_time_limit(120s)
  tab = open_at_foot(:tablet, 0)
  Hand.finger.press(tab, spot_on_end(tab, 12.0, -2.0))
  tab.press("pageup")
  wait(400ms)
  Hand.finger.lift(tab)
  expect saved_boards(tab) == plan_to_order and tab.is_visible("Board 4")
}

// Places on the plan that fills the orders, and what a press there takes hold of.
table Place | x: F64 | y: F64 | grip: Grip {
  board_1   | 24.5   | -2.0   | :moving(0)
  board_2   | 0.5    | -2.0   | :moving(1)
  board_4   | 12.0   | -2.0   | :moving(3)
  bare_wood | 10.0   | 14.0   | :drawing
  dial      | 0.0    | 48.0   | :rolling
}

type BoardNumber = Int where 0 <= it <= 4
type Centimeters = Int where -8 <= it <= 8

test "however the page is scrolled, even meanwhile, a press goes just as far as the hand does" (
  device: Device,
  hand: Hand,
  picked: BoardNumber,
  place: Place,
  across: Centimeters,
  down: Centimeters,
  is_tap: Bool,
  scrolls_meanwhile: Bool,
) {
  set_time_limit(120s)
  tab = open_at_foot(device, picked)
  before = saved_setup(tab)
  from = Point { x: place.x, y: place.y }
  to = from + Point { x: F64(across), y: F64(down) }
  (start, end) = (spot_on_end(tab, from.x, from.y), spot_on_end(tab, to.x, to.y))
  hand.press(tab, start)
  if scrolls_meanwhile { tab.press("pageup") }
  wait(400ms)
  hand.move_to(tab, if is_tap { (start.0 + 1.0, start.1) } else { end })
  hand.lift(tab)
  expected = if is_tap or to == from { before } else { place.grip.dragged(before, from, to) }
  expect saved_setup(tab) == expected
}

// A tap's click goes to whatever is under the finger when it's lifted, which could be the Roll
// slider or the rack. And the next tap is aimed at where things were.
test "however much there is to say of the board that's picked, the page holds still" {
  set_time_limit(120s)
  (device, picked) = (each(Device.all), each(1, 2))
  tab = open_at_foot(device, picked)
  end = tab.bounding_box(css("#end"))
  for place in Place.all {
    Hand.finger.tap(tab, spot_on_end(tab, place.x, place.y))
    expect tab.bounding_box(css("#end")) == end
  }
}
