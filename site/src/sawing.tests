import test_tabs { BrowserTab, css, wait }
import ./testing/patches { Drawn, Patch, Wood }
import ./testing/sawyer { open_two_boards, open_with, saw_it }
import ./wood/grain { Grain }
import ./wood/point { Point, Point3 }
import ./wood/tree { Tree }

with test_tabs

fn start_sawing(is_motion_reduced: Bool = false) -> BrowserTab {
  tab = open_with([(-10, -10, 20, 16)])
  tab.set_frame_rate(4)
  tab.set_reduced_motion(is_motion_reduced)
  tab.click("Saw the log")
  tab.click("Saw it")
  tab
}

// The beam's top is pale, and the bark that covers it is dark.
fn shows_beam_at(tab: BrowserTab, z: F64) -> Bool {
  point = camera.project(Point3 { y: -10.0, z })
  scale = tab.bounding_box(css("#saw")).width / camera.long_span
  tab.color_at(css("#saw"), point.x * scale, (point.y + headroom) * scale).r > 165
}

test "the saw uncovers the boards from the butt onward, and then the lumber is laid out" {
  set_time_limit(120s)
  tab = start_sawing()
  wait(3s)
  expect shows_beam_at(tab, 100.0) and not shows_beam_at(tab, 350.0)
  expect not tab.is_visible("The lumber")
  wait(4s)
  expect shows_beam_at(tab, 350.0) and tab.is_visible("The lumber")
}

test "leaving in the middle of the cut doesn't give a second try" {
  set_time_limit(120s)
  tab = start_sawing()
  wait(1s)
  tab.click("Next log")
  tab.click("Previous log")
  expect tab.is_visible("The lumber")
  for label in ["Next log", "Add Beam 18 × 14", "Saw the log", "Saw it"] { tab.click(label) }
  tab.reload()
  expect tab.is_visible("Your walnut fetched")
}

test "someone who has asked for less motion goes straight to the lumber" {
  set_time_limit(120s)
  expect start_sawing(is_motion_reduced: true).is_visible("The lumber")
}

// A side of one of the two boards, as a corner and two edges. The board has drifted outward by
// three quarters of `middle`. This leaves out a sixth at each long edge, where the outline is
// drawn.
fn side_of(middle: Point, corner: Point3, along: Point3, across: Point3, light: F64) -> Patch {
  wood = Wood { roll: 125, corner: corner + across / 6.0, along, across: across * (4.0 / 6.0) }
  drawn = Drawn {
    canvas: "#saw",
    span: camera.long_span,
    corner: camera.project(wood.corner + (middle * 0.75).at_depth(0.0)) + Point { y: headroom },
    along: camera.project(wood.along) - camera.project(Point3 {}),
    across: camera.project(wood.across) - camera.project(Point3 {}),
  }

  Patch { wood, drawn, columns: 10, rows: 3, light }
}

// A board's right side is shaded by a fifth.
test "each board leaves the saw with its own wood on its side" {
  set_time_limit(120s)
  tab = open_two_boards()
  saw_it(tab)
  flat_side = side_of(
    middle: Point { x: -16.0, y: -6.5 },
    corner: Point3 { x: -6.0, y: -10.0, z: 186.0 },
    along: Point3 { z: 214.0 },
    across: Point3 { y: 7.0 },
    light: 0.8,
  )

  upright_side = side_of(
    middle: Point { x: -2.5, y: -22.0 },
    corner: Point3 { x: 1.0, y: -32.0, z: 156.0 },
    along: Point3 { z: 178.0 },
    across: Point3 { y: 20.0 },
    light: 0.8,
  )

  grain = Grain(Tree(8765))
  expect flat_side.mismatch(tab, grain) < 8.0 and upright_side.mismatch(tab, grain) < 8.0
}

// A top is seen so nearly edge on that it takes a dense screen to show its rings.
test "a board leaves the saw with its own wood on its top" {
  set_time_limit(120s)
  tab = open_two_boards()
  tab.resize(1280, 800, pixel_ratio: 5.0)
  saw_it(tab)
  top = side_of(
    middle: Point { x: -16.0, y: -6.5 },
    corner: Point3 { x: -26.0, y: -10.0, z: 186.0 },
    along: Point3 { z: 214.0 },
    across: Point3 { x: 20.0 },
    light: 1.0,
  )

  expect top.mismatch(tab, Grain(Tree(8765)), pixel_ratio: 5.0) < 8.0
}
