import test_tabs { BrowserTab, TestColor, css, open_tab, wait }
import ./testing/sawyer { chalk_four_boards, open_two_boards, open_with, saved_boards, saw_it }
import ./wood/color { Color }
import ./wood/grain { Grain }
import ./wood/point { Point, Point3 }
import ./wood/probe { wood_at }
import ./wood/tree { Tree }

with test_tabs

test "the lumber is what the tally promised" {
  set_time_limit(120s)
  tab = open_tab("/")
  expect tab.is_disabled("Saw the log")
  chalk_four_boards(tab)
  tab.click("Saw the log")
  expect tab.is_visible("You get one try. It will be cut into 4 boards, worth $129.")
  tab.click("Not yet")
  saw_it(tab)
  expect tab.texts(css(".lumber .price")) == ["$87", "$19", "$14", "$9"]
  expect tab.texts(css(".lumber li p")) == [
    "Rustic 400 cm, 8 sound and 3 dead knots",
    "Clear 277 cm, no knots",
    "Select 201 cm, 1 dead knot",
    "Select 137 cm, 1 sound knot",
  ]
}

test "a sawn log stays sawn, through the keys, a reload and another tab" {
  set_time_limit(120s)
  tab = open_with([(-10, 0, 20, 4)])
  other = open_tab("/")
  tab.click("Add Batten 7 × 4")
  boards = saved_boards(tab)
  saw_it(tab)
  for key in ["control+z", "n", "delete", "]"] { tab.press(key) }
  tab.reload()
  expect saved_boards(tab) == boards
  for each_tab in [tab, other] {
    expect each_tab.count(css(".lumber li")) == 2 and not each_tab.is_visible("Saw the log")
  }
}

// `z` is from the butt, and `down` is from the top of the board as it's laid out.
fn seen_at(tab: BrowserTab, z: F64, down: F64) -> Color {
  canvas = css(".lumber canvas")
  cm = tab.bounding_box(canvas).width / F64(row_span)
  seen = tab.color_at(canvas, (F64(laid_out.row_start) + z) * cm, down * cm)
  Color { r: F64(seen.r), g: F64(seen.g), b: F64(seen.b) }
}

// The average difference in green between a face and the wood along a line through the log.
fn mismatch(tab: BrowserTab, grain: Grain, x: F64, y: F64) -> F64 {
  var total = 0.0
  for z in 10..190 by 6 {
    wood = grain.color_at(grain.layer(F64(z)), Point { x, y }) else panic("the line is in the wood")
    total += (seen_at(tab, F64(z), 8.0).g - wood.g).abs()
  }

  total / 30.0
}

test "a board shows the grain of its top, and of its bottom once it's turned over" {
  set_time_limit(120s)
  grain = Grain(Tree(1))
  tab = open_with([(-13, 14, 26, 4)])
  saw_it(tab)
  expect mismatch(tab, grain, -5.0, 14.0) < 8.0 and mismatch(tab, grain, 5.0, 18.0) > 16.0
  expect seen_at(tab, 198.0, 8.0).r > 150.0 and seen_at(tab, 204.0, 8.0).r < 100.0
  tab.click("Turn them over")
  wait(1s)
  expect mismatch(tab, grain, 5.0, 18.0) < 8.0 and mismatch(tab, grain, -5.0, 14.0) > 16.0
}

test "a board from a rolled log has the grain of the wood that was rolled into its place" {
  set_time_limit(120s)
  tab = open_with([(-13, -18, 26, 4)])
  tab.type("Roll", "180")
  tab.press("enter")
  saw_it(tab)
  expect mismatch(tab, Grain(Tree(1)), 5.0, 18.0) < 8.0
}

test "a board that runs from 208 to 345 cm is laid out there" {
  set_time_limit(120s)
  tab = open_with([(-28, -16, 4, 26)])
  saw_it(tab)
  expect [205.0, 211.0, 342.0, 348.0].map(z => seen_at(tab, z, 20.0).r > 150.0)
    == [false, true, true, false]
}

test "the largest board and the smallest, which both miss the wood, come out as firewood" {
  set_time_limit(120s)
  tab = open_with([(-48, -48, 60, 60), (46, 46, 2, 2)])
  saw_it(tab)
  tab.click("Turn them over")
  wait(1s)
  expect tab.texts(css(".lumber li p")) == ["Firewood 0 cm, no knots", "Firewood 0 cm, no knots"]
  expect tab.texts(css("#total")) == ["$0"] and tab.texts(css("dd")) == ["0", "0", "0%"]
}

fn saw_two_boards() -> BrowserTab {
  tab = open_two_boards()
  saw_it(tab)
  tab
}

fn canvas_of(row: Int) -> Text { css(".lumber li:nth-child({row}) canvas") }

// A rectangle of wood in the rolled log, and where it should be laid out: in which row, and how
// many centimeters to the right of the butt.
data Patch { row: Int, from: F64, top_left: Point3, top_right: Point3, bottom_left: Point3 }

// The face of a board from `start` to `end`, with the corner `upper` of its outline along the top.
fn face(row: Int, start: F64, end: F64, upper: (F64, F64), lower: (F64, F64)) -> Patch {
  Patch {
    row,
    from: start,
    top_left: Point3 { x: upper.0, y: upper.1, z: start },
    top_right: Point3 { x: upper.0, y: upper.1, z: end },
    bottom_left: Point3 { x: lower.0, y: lower.1, z: start },
  }
}

// The end that goes with a face stands to the left of the butt, with that face on its right.
// `inward` goes from the face to the back of the board.
fn Patch.end(self, inward: Point) -> Patch {
  (back, first_slice) = (inward.at_depth(0.5), Point3 { z: 0.5 })
  Patch {
    row: @row,
    from: -5.0 - inward.length(),
    top_left: @top_left + back,
    top_right: @top_left + first_slice,
    bottom_left: @bottom_left + back,
  }
}

// The average difference in green between 30 pixels and the wood that each should show.
fn Patch.mismatch(self, tab: BrowserTab, grain: Grain) -> F64 {
  (rightward, downward) = (@top_right - @top_left, @bottom_left - @top_left)
  (width, height) = (rightward.length(), downward.length())
  box = tab.bounding_box(canvas_of(@row))
  (cm, left) = (box.width.round() / F64(row_span), F64(laid_out.row_start) + @from)
  var total = 0.0
  for column in 1..=5 {
    for row in 1..=6 {
      x = ((left + width * F64(column) / 6.0) * cm).floor()
      y = (height * F64(row) / 7.0 * cm).floor()

      // A pixel can be wider than a ring, so this takes the wood at nine points in it.
      var green = 0.0
      for point in 0..9 {
        across = (x + (F64(point % 3) + 0.5) / 3.0) / cm - left
        down = (y + (F64(point / 3) + 0.5) / 3.0) / cm
        place = @top_left + rightward * (across / width) + downward * (down / height)
        wood = wood_at(grain, 125, place.x, place.y, place.z) else panic("the patch is in the wood")
        green += wood.g / 9.0
      }

      total += (F64(tab.color_at(canvas_of(@row), x + 0.5, y + 0.5).g) - green).abs()
    }
  }

  total / 30.0
}

const top_face = face(1, 186.0, 400.0, (-26.0, -10.0), (-6.0, -10.0))
const bottom_face = face(1, 186.0, 400.0, (-6.0, -3.0), (-26.0, -3.0))
const right_face = face(2, 156.0, 334.0, (1.0, -32.0), (1.0, -12.0))
const left_face = face(2, 156.0, 334.0, (-6.0, -12.0), (-6.0, -32.0))

test "flat or on edge, a board shows its own face and end, and the other side once it's turned" {
  set_time_limit(120s)
  fronts = [top_face, top_face.end(Point { y: 7.0 }), right_face, right_face.end(Point { x: -7.0 })]
  backs = [
    bottom_face,
    bottom_face.end(Point { y: -7.0 }),
    left_face,
    left_face.end(Point { x: 7.0 }),
  ]

  (tab, grain) = (saw_two_boards(), Grain(Tree(8765)))
  for (shown, hidden) in [(fronts, backs), (backs, fronts), (fronts, backs)] {
    for patch in shown { expect patch.mismatch(tab, grain) < 8.0 }
    for patch in hidden { expect patch.mismatch(tab, grain) > 16.0 }
    tab.click("Turn them over")
    wait(1s)
  }
}

test "going straight from one sawn log to another doesn't leave the first one's wood on show" {
  set_time_limit(120s)
  tab = saw_two_boards()
  tab.click("Next log")
  for _ in 0..2 { tab.click("Add Plank 18 × 4") }
  saw_it(tab)
  tab.click("Previous log")
  wait(1s)
  grain = Grain(Tree(8765))
  expect top_face.mismatch(tab, grain) < 8.0 and right_face.mismatch(tab, grain) < 8.0
}

// This is the color at the height of the arrows, under a board that's 20 cm broad.
fn color_under(tab: BrowserTab, row: Int, z: Int) -> TestColor {
  cm = tab.bounding_box(canvas_of(row)).width / F64(row_span)
  tab.color_at(canvas_of(row), F64(laid_out.row_start + z) * cm, 24.3 * cm)
}

test "there's an arrow under each knot and nowhere else, and it's dark if the knot is dead" {
  set_time_limit(120s)
  tab = saw_two_boards()
  for (row, sound, dead) in [(1, 213, 258), (2, 213, 315)] {
    (bright, dark) = (color_under(tab, row, sound), color_under(tab, row, dead))
    expect bright.a == 255 and bright.r > 200 and dark.a == 255 and dark.r < 100
    for z in 0..=400 by 3 {
      expect min((z - sound).abs(), (z - dead).abs()) <= 2 or color_under(tab, row, z).a == 0
    }
  }
}
