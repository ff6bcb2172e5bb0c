import test_tabs { TestColor, css, open_tab, wait }
import ./testing/hands { color_on_end, drag_on_end }
import ./testing/sawyer { full_plan, open_with, saved_boards, saved_setup }
import ./wood/tree { Tree }

with test_tabs

test "a drag on the wood draws a board in whole centimeters, and a click draws nothing" {
  tab = open_tab("/")
  drag_on_end(tab, (5.0, 5.0), (5.2, 5.1))
  expect saved_boards(tab) == []
  drag_on_end(tab, (10.3, 4.2), (-9.8, -0.3))
  expect saved_boards(tab) == [(-10, 0, 20, 4)]
  tab.reload()
  expect tab.attribute(css("#end"), "aria-label") == "The end of the log, with 1 board on it"
}

test "drawing, moving and stretching all stop a blade short of another board" {
  tab = open_tab("/")
  drag_on_end(tab, (-10.0, 0.0), (10.0, 4.0))
  drag_on_end(tab, (-5.0, -12.0), (5.0, 3.0))
  expect saved_boards(tab) == [(-10, 0, 20, 4), (-5, -12, 10, 11)]
  drag_on_end(tab, (0.0, -6.0), (2.0, 6.0))
  expect saved_boards(tab)[1] == (-3, 5, 10, 11)
  drag_on_end(tab, (7.0, 5.0), (12.0, -3.0))
  expect saved_boards(tab) == [(-10, 0, 20, 4), (-3, 5, 15, 11)]
}

test "a drag that starts right beside a board still draws one" {
  tab = open_tab("/")
  drag_on_end(tab, (-10.0, 0.0), (10.0, 4.0))
  drag_on_end(tab, (-6.0, 4.3), (6.0, 9.0))
  expect saved_boards(tab)[1] == (-6, 5, 12, 4)
}

test "dragging the dial or the slider rolls the log, and the boards stay where they are" {
  tab = open_tab("/")
  drag_on_end(tab, (-10.0, 0.0), (10.0, 4.0))
  drag_on_end(tab, (0.0, -48.0), (-48.0, 0.0))
  expect saved_setup(tab).roll == 270 and tab.is_visible("270°")
  tab.type("Roll", "45")
  tab.press("enter")
  expect saved_setup(tab).roll == 45 and saved_boards(tab) == [(-10, 0, 20, 4)]
}

// At the butt, the first log has wood 38 cm below the middle. At 2 m it has bent up and away.
test "looking inside shows the slice at that depth, and rolling turns it" {
  set_time_limit(120s)
  tab = open_tab("/")
  wait(1s)
  expect color_on_end(tab, 0.0, 38.0).r > 200
  expect color_on_end(tab, 0.0, -41.0).r < 150
  tab.type("Roll", "180")
  expect color_on_end(tab, 0.0, -38.0).r > 200
  tab.type("Look inside", "200")
  wait(1s)
  expect color_on_end(tab, 0.0, -38.0).r < 150
}

// A Rustic board is purple, which has more blue than green, and the wood has more green than blue.
test "a board is painted just where it is, in its grade's color" {
  set_time_limit(120s)
  tab = open_tab("/")
  drag_on_end(tab, (-14.0, -16.0), (8.0, 2.0))
  for (x, y, is_board) in [
    (-13.2, -13.0, true),
    (-14.8, -13.0, false),
    (7.2, -2.0, true),
    (8.8, -2.0, false),
    (-11.0, -15.2, true),
    (-11.0, -16.8, false),
    (-3.0, 1.2, true),
    (-3.0, 2.8, false),
  ] {
    color = color_on_end(tab, x, y)
    expect (color.b > color.g) == is_board
  }
}

// As it grew, the butt bulges at the upper left, and a dead knot points straight up from the pith.
test "a quarter roll turns the picture of the butt and the knots' shadows clockwise" {
  set_time_limit(120s)
  tab = open_tab("/")
  tab.type("Roll", "90")
  wait(1s)
  reds = [(26.0, -28.0), (-26.0, 28.0), (18.0, 2.5), (-18.0, -2.5)].map(((x, y)) => {
    color_on_end(tab, x, y).r
  })

  expect reds.map(red => red > 160) == [true, false, false, true]
}

// The dashes cover a little over half of the line, and walnut is nowhere as pale as chalk.
test "the dashed line follows the wood that runs the whole length of a rolled log" {
  set_time_limit(120s)
  tab = open_with([], number: 9997, roll: 125)
  wait(1s)
  corners = core_outline(Tree(9997).rolled(125).bark)
  chalked = corners.count(corner => color_on_end(tab, corner.x, corner.y).b > 190)
  expect chalked > corners.size / 3
}

// These are the middles of boards 8 and 9, which are Common. Knots cross both of their labels, and
// the dashed line crosses the second. The places are just clear of the letters.
test "a label is on a plate of its grade's color, with nothing running through it" {
  set_time_limit(120s)
  tab = open_with(full_plan)
  tab.resize(1920, 1080)
  wait(1s)
  for (x, y) in [(2.0, -21.0), (-1.0, -26.0)] {
    for step in -5..10 {
      color = color_on_end(tab, x + 0.5 * F64(step), y + 1.1)
      expect color == TestColor { r: 0xf7, g: 0xdc, b: 0x5c, a: 255 }
    }
  }
}
