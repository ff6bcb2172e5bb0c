import test_tabs { BrowserTab, TestColor, css, open_tab }
import ./testing/hands { drag_on_end }
import ./testing/sawyer { full_plan, open_two_boards, open_with }
import ./wood/point { Point3 }
import ./wood/tree { Tree }

with test_tabs

fn pixel_of(tab: BrowserTab, place: Point3) -> (F64, F64) {
  point = camera.project(place) * (tab.bounding_box(css("#long")).width / camera.long_span)
  (point.x, point.y)
}

fn color_on(tab: BrowserTab, place: Point3) -> TestColor {
  (x, y) = pixel_of(tab, place)
  tab.color_at(css("#long"), x, y)
}

// This plank is Select, which is blue, and the tally's test has it meeting the bark at 201 cm.
test "the picked board has its grade's color up to the bark, and is red from there on" {
  tab = open_tab("/")
  drag_on_end(tab, (-13.0, 14.0), (13.0, 18.0))
  kept = color_on(tab, Point3 { y: 14.0, z: 190.0 })
  lost = color_on(tab, Point3 { y: 14.0, z: 212.0 })
  expect kept.b > kept.r + 60 and lost.r > lost.b + 60
}

test "a drag along the log looks inside it, and stops at its ends" {
  tab = open_tab("/")
  (x, y) = pixel_of(tab, Point3 { z: 250.0 })
  tab.point_at(css("#long"), x, y)
  expect tab.value("Look inside") == "0"
  tab.pointer_down()
  expect tab.value("Look inside") == "250"
  tab.point_at(css("#long"), tab.bounding_box(css("#long")).width - 1.0, y)
  tab.pointer_up()
  tab.point_at(css("#long"), x, y)
  expect tab.is_visible("399 cm")
}

// The board on edge is Common, which is yellow. These places are along its right face.
test "a board that starts partway along is drawn just there, and the rest is red once it's picked" {
  set_time_limit(120s)
  tab = open_two_boards()
  places = [145.0, 165.0, 325.0, 345.0].map(z => Point3 { x: 1.0, y: -25.0, z })
  expect places.map(place => color_on(tab, place).g > 135) == [false, true, true, false]
  tab.click("Board 2, Plank 7 × 20")
  colors = places.map(place => color_on(tab, place))
  expect colors.map(color => color.g > 135) == [false, true, true, false]
  expect colors.map(color => color.r > color.g + 60) == [true, false, false, true]
}

test "the branches roll with the log, and the picked board's knots are marked where they cross it" {
  set_time_limit(120s)
  tab = open_two_boards()
  sound = color_on(tab, Point3 { x: 3.3, y: 24.4, z: 261.8 })
  dead = color_on(tab, Point3 { x: 21.4, y: 15.4, z: 121.0 })
  expect sound.r > sound.g + 55 and dead.r < 80
  tab.click("Board 2, Plank 7 × 20")
  expect color_on(tab, Point3 { x: -5.9, y: -11.1, z: 213.1 })
    == TestColor { r: 154, g: 74, b: 23, a: 255 }
  expect color_on(tab, Point3 { x: -0.8, y: -15.8, z: 314.9 })
    == TestColor { r: 18, g: 10, b: 4, a: 255 }
}

test "with 13 boards and none picked, every knot still shows in its own color" {
  set_time_limit(120s)
  tab = open_with(full_plan)
  for branch in Tree(1).branches {
    color = color_on(tab, branch.middle(0.6))
    expect if branch.is_dead { color.r < 90 } else { color.r > color.g + 55 }
  }
}
