import test_tabs { BrowserTab, css, wait }
import ./sawyer { open_with }
import ./wood/point { Point3 }

with test_tabs

fn start_sawing(is_motion_reduced: Bool = false) -> BrowserTab {
  tab = open_with([(-10, -10, 20, 16)])
  tab.set_frame_rate(4)
  tab.set_reduced_motion(is_motion_reduced)
  tab.click("Saw the log")
  tab.click("Saw it")
  tab
}

// The beam's top is pale, and the bark that covers it is dark.
fn shows_beam_at(tab: BrowserTab, z: F64) -> Bool {
  point = camera.project(Point3 { y: -10.0, z })
  scale = tab.bounding_box(css("#saw")).width / camera.long_span
  tab.color_at(css("#saw"), point.x * scale, (point.y + headroom) * scale).r > 165
}

test "the saw uncovers the boards from the butt onward, and then the lumber is laid out" {
  set_time_limit(120s)
  tab = start_sawing()
  wait(3s)
  expect shows_beam_at(tab, 100.0) and not shows_beam_at(tab, 350.0)
  expect not tab.is_visible("The lumber")
  wait(4s)
  expect shows_beam_at(tab, 350.0) and tab.is_visible("The lumber")
}

test "leaving in the middle of the cut doesn't give a second try" {
  set_time_limit(120s)
  tab = start_sawing()
  wait(1s)
  tab.click("Next log")
  tab.click("Previous log")
  expect tab.is_visible("The lumber")
  for label in ["Next log", "Add Beam 18 × 14", "Saw the log", "Saw it"] { tab.click(label) }
  tab.reload()
  expect tab.is_visible("Your walnut fetched")
}

test "someone who has asked for less motion goes straight to the lumber" {
  set_time_limit(120s)
  expect start_sawing(is_motion_reduced: true).is_visible("The lumber")
}
