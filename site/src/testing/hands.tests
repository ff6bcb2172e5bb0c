// How page tests press on things. Places on the end are in centimeters from the middle of the butt.
import test_tabs { BrowserTab, TestColor, css, wait }

// A hand stays where it's put, whatever the page does under it. So a spot is in the window's
// pixels, and not an element's.
pub type Spot = (F64, F64)

pub type Hand = finger | mouse

// `across` and `down` are shares of the target's width and height.
pub fn spot_in(tab: BrowserTab, target: Str, across: F64 = 0.5, down: F64 = 0.5) -> Spot {
  box = tab.bounding_box(target)
  (box.x + box.width * across, box.y + box.height * down)
}

// A canvas of the end is a meter square, with the middle of the butt at its own middle.
fn pixels_along(side: F64, centimeters: F64) -> F64 { (centimeters + 50.0) * (side / 100.0) }

// Where in the window this place on the end is now.
pub fn spot_on_end(tab: BrowserTab, x: F64, y: F64) -> Spot {
  end = tab.bounding_box(css("#end"))
  (end.x + pixels_along(end.width, x), end.y + pixels_along(end.width, y))
}

pub fn color_on_end(tab: BrowserTab, x: F64, y: F64, canvas: Str = "#end") -> TestColor {
  side = tab.bounding_box(css(canvas)).width
  tab.color_at(css(canvas), pixels_along(side, x), pixels_along(side, y))
}

fn on_page(tab: BrowserTab, spot: Spot) -> (F64, F64) {
  page = tab.bounding_box(css("html"))
  (spot.0 - page.x, spot.1 - page.y)
}

pub fn Hand.press(self, tab: BrowserTab, spot: Spot, finger: Int = 1) {
  (x, y) = on_page(tab, spot)
  match self {
    :finger => tab.finger_down(css("html"), x, y, finger: finger)
    :mouse => {
      tab.point_at(css("html"), x, y)
      tab.pointer_down()
    }
  }
}

pub fn Hand.move_to(self, tab: BrowserTab, spot: Spot, finger: Int = 1) {
  (x, y) = on_page(tab, spot)
  match self {
    :finger => tab.finger_move(css("html"), x, y, finger: finger)
    :mouse => tab.point_at(css("html"), x, y)
  }
}

pub fn Hand.lift(self, tab: BrowserTab, finger: Int = 1) {
  match self {
    :finger => tab.finger_up(finger: finger)
    :mouse => tab.pointer_up()
  }
}

// Presses, rests and moves, but doesn't let go.
pub fn Hand.hold(self, tab: BrowserTab, from: Spot, to: Spot, rest: Duration = 0s) {
  @press(tab, from)
  if rest > 0s { wait(rest) }
  @move_to(tab, to)
}

// The usual rest is too long for a tap.
pub fn Hand.drag(self, tab: BrowserTab, from: Spot, to: Spot, rest: Duration = 400ms) {
  @hold(tab, from, to, rest: rest)
  @lift(tab)
}

// It lasts a tenth of a second, and slips by some pixels.
pub fn Hand.tap(self, tab: BrowserTab, spot: Spot, slip: (F64, F64) = (1.0, 0.0)) {
  @drag(tab, spot, (spot.0 + slip.0, spot.1 + slip.1), rest: 100ms)
}

// A quick drag of the mouse, which is how most tests chalk and move their boards.
pub fn drag_on_end(tab: BrowserTab, from: (F64, F64), to: (F64, F64)) {
  Hand.mouse.drag(tab, spot_on_end(tab, from.0, from.1), spot_on_end(tab, to.0, to.1), rest: 0s)
}

pub fn scroll_to_foot(tab: BrowserTab) {
  tab.scroll_by(css("html"), 0.0, 5000.0)
  wait(1s)
}
