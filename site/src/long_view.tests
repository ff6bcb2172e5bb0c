import test_tabs { BrowserTab, TestColor, css, open_tab }
import ./sawyer { drag_on_end }
import ./wood/point { Point3 }

with test_tabs

fn pixel_of(tab: BrowserTab, place: Point3) -> (F64, F64) {
  point = camera.project(place) * (tab.bounding_box(css("#long")).width / camera.long_span)
  (point.x, point.y)
}

fn color_on(tab: BrowserTab, place: Point3) -> TestColor {
  (x, y) = pixel_of(tab, place)
  tab.color_at(css("#long"), x, y)
}

// This plank is Select, which is blue, and the tally's test has it meeting the bark at 201 cm.
test "the picked board has its grade's color up to the bark, and is red from there on" {
  tab = open_tab("/")
  drag_on_end(tab, (-13.0, 14.0), (13.0, 18.0))
  kept = color_on(tab, Point3 { y: 14.0, z: 190.0 })
  lost = color_on(tab, Point3 { y: 14.0, z: 212.0 })
  expect kept.b > kept.r + 60 and lost.r > lost.b + 60
}

test "a drag along the log looks inside it, and stops at its ends" {
  tab = open_tab("/")
  (x, y) = pixel_of(tab, Point3 { z: 250.0 })
  tab.point_at(css("#long"), x, y)
  expect tab.value("Look inside") == "0"
  tab.pointer_down()
  expect tab.value("Look inside") == "250"
  tab.point_at(css("#long"), tab.bounding_box(css("#long")).width - 1.0, y)
  tab.pointer_up()
  tab.point_at(css("#long"), x, y)
  expect tab.is_visible("399 cm")
}
