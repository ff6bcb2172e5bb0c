import test_tabs { BrowserTab, css, wait }
import ./testing/sawyer { open_two_boards, open_with, saw_it }
import ./wood/grain { Grain }
import ./wood/point { Point, Point3 }
import ./wood/probe { wood_at }
import ./wood/tree { Tree }

with test_tabs

fn start_sawing(is_motion_reduced: Bool = false) -> BrowserTab {
  tab = open_with([(-10, -10, 20, 16)])
  tab.set_frame_rate(4)
  tab.set_reduced_motion(is_motion_reduced)
  tab.click("Saw the log")
  tab.click("Saw it")
  tab
}

// The beam's top is pale, and the bark that covers it is dark.
fn shows_beam_at(tab: BrowserTab, z: F64) -> Bool {
  point = camera.project(Point3 { y: -10.0, z })
  scale = tab.bounding_box(css("#saw")).width / camera.long_span
  tab.color_at(css("#saw"), point.x * scale, (point.y + headroom) * scale).r > 165
}

test "the saw uncovers the boards from the butt onward, and then the lumber is laid out" {
  set_time_limit(120s)
  tab = start_sawing()
  wait(3s)
  expect shows_beam_at(tab, 100.0) and not shows_beam_at(tab, 350.0)
  expect not tab.is_visible("The lumber")
  wait(4s)
  expect shows_beam_at(tab, 350.0) and tab.is_visible("The lumber")
}

test "leaving in the middle of the cut doesn't give a second try" {
  set_time_limit(120s)
  tab = start_sawing()
  wait(1s)
  tab.click("Next log")
  tab.click("Previous log")
  expect tab.is_visible("The lumber")
  for label in ["Next log", "Add Beam 18 × 14", "Saw the log", "Saw it"] { tab.click(label) }
  tab.reload()
  expect tab.is_visible("Your walnut fetched")
}

test "someone who has asked for less motion goes straight to the lumber" {
  set_time_limit(120s)
  expect start_sawing(is_motion_reduced: true).is_visible("The lumber")
}

// A side of a sawn board, as a corner and two edges. The board has drifted outward by three
// quarters of `middle`, and its right side is shaded by a fifth.
data Side { corner: Point3, along: Point3, across: Point3, middle: Point, light: F64 = 0.8 }

// The average difference in green between 30 pixels and the wood that each should show.
fn Side.mismatch(self, tab: BrowserTab, grain: Grain, pixel_ratio: F64 = 1.0) -> F64 {
  cm = tab.bounding_box(css("#saw")).width.round() * pixel_ratio / camera.long_span
  drawn = camera.project(@corner + (@middle * 0.75).at_depth(0.0)) + Point { y: headroom }
  (along, across) = (
    camera.project(@along) - camera.project(Point3 {}),
    camera.project(@across) - camera.project(Point3 {}),
  )
  area = along.x * across.y - along.y * across.x
  var total = 0.0
  for sample in 0..30 {
    aim = (drawn + along * (F64(sample / 3 + 1) / 11.0) + across * (F64(sample % 3 + 2) / 6.0)) * cm
    pixel = Point { x: aim.x.floor(), y: aim.y.floor() }

    // A pixel covers several rings, so this takes the wood at 16 points in it.
    var green = 0.0
    for point in 0..16 {
      at = (pixel + Point { x: F64(point % 4) + 0.5, y: F64(point / 4) + 0.5 } / 4.0) / cm - drawn
      place = @corner
        + @along * ((at.x * across.y - at.y * across.x) / area)
        + @across * ((along.x * at.y - along.y * at.x) / area)
      wood = wood_at(grain, 125, place.x, place.y, place.z) else panic("the side is in the wood")
      green += wood.g * @light / 16.0
    }

    middle = (pixel + Point { x: 0.5, y: 0.5 }) / pixel_ratio
    total += (F64(tab.color_at(css("#saw"), middle.x, middle.y).g) - green).abs()
  }

  total / 30.0
}

test "each board leaves the saw with its own wood on its side" {
  set_time_limit(120s)
  tab = open_two_boards()
  saw_it(tab)
  flat_side = Side {
    corner: Point3 { x: -6.0, y: -10.0, z: 186.0 },
    along: Point3 { z: 214.0 },
    across: Point3 { y: 7.0 },
    middle: Point { x: -16.0, y: -6.5 },
  }

  upright_side = Side {
    corner: Point3 { x: 1.0, y: -32.0, z: 156.0 },
    along: Point3 { z: 178.0 },
    across: Point3 { y: 20.0 },
    middle: Point { x: -2.5, y: -22.0 },
  }

  grain = Grain(Tree(8765))
  expect flat_side.mismatch(tab, grain) < 8.0 and upright_side.mismatch(tab, grain) < 8.0
}

// A top is seen so nearly edge on that it takes a dense screen to show its rings.
test "a board leaves the saw with its own wood on its top" {
  set_time_limit(120s)
  tab = open_two_boards()
  tab.resize(1280, 800, pixel_ratio: 5.0)
  saw_it(tab)
  top = Side {
    corner: Point3 { x: -26.0, y: -10.0, z: 186.0 },
    along: Point3 { z: 214.0 },
    across: Point3 { x: 20.0 },
    middle: Point { x: -16.0, y: -6.5 },
    light: 1.0,
  }

  expect top.mismatch(tab, Grain(Tree(8765)), pixel_ratio: 5.0) < 8.0
}
