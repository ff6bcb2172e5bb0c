import test_tabs { BrowserTab, TestColor, css, open_tab, wait }
import ./testing/patches { Drawn, Patch, Wood }
import ./testing/sawyer { chalk_four_boards, open_two_boards, open_with, saved_boards, saw_it }
import ./wood/grain { Grain }
import ./wood/point { Point, Point3 }
import ./wood/tree { Tree }

with test_tabs

test "the lumber is what the tally promised" {
  set_time_limit(120s)
  tab = open_tab("/")
  expect tab.is_disabled("Saw the log")
  chalk_four_boards(tab)
  tab.click("Saw the log")
  expect tab.is_visible("You get one try. It will be cut into 4 boards, worth $129.")
  tab.click("Not yet")
  saw_it(tab)
  expect tab.texts(css(".lumber .price")) == ["$87", "$19", "$14", "$9"]
  expect tab.texts(css(".lumber li p")) == [
    "Rustic 400 cm, 8 sound and 3 dead knots",
    "Clear 277 cm, no knots",
    "Select 201 cm, 1 dead knot",
    "Select 137 cm, 1 sound knot",
  ]
}

test "a sawn log stays sawn, through the keys, a reload and another tab" {
  set_time_limit(120s)
  tab = open_with([(-10, 0, 20, 4)])
  other = open_tab("/")
  tab.click("Add Batten 7 × 4")
  boards = saved_boards(tab)
  saw_it(tab)
  for key in ["control+z", "n", "delete", "]"] { tab.press(key) }
  tab.reload()
  expect saved_boards(tab) == boards
  for each_tab in [tab, other] {
    expect each_tab.count(css(".lumber li")) == 2 and not each_tab.is_visible("Saw the log")
  }
}

fn canvas_of(row: Int) -> Text { ".lumber li:nth-child({row}) canvas" }

// `z` is from the butt, and `down` is from the top of the board as it's laid out.
fn seen_at(tab: BrowserTab, z: F64, down: F64, row: Int = 1) -> TestColor {
  canvas = css(canvas_of(row))
  cm = tab.bounding_box(canvas).width / F64(row_span)
  tab.color_at(canvas, (F64(laid_out.row_start) + z) * cm, down * cm)
}

// Wood that should be laid out on this canvas, `from` centimeters to the right of the butt.
fn laid_flat(wood: Wood, canvas: Str, from: F64) -> Patch {
  drawn = Drawn {
    canvas,
    span: F64(row_span),
    corner: Point { x: F64(laid_out.row_start) + from },
    along: Point { x: wood.along.length() },
    across: Point { y: wood.across.length() },
  }

  Patch { wood, drawn, columns: 5, rows: 6 }
}

// The face of a board from `start` to `end`, with the corner `upper` of its outline along the top.
fn face(row: Int, roll: Int, start: F64, end: F64, upper: (F64, F64), lower: (F64, F64)) -> Patch {
  wood = Wood {
    roll,
    corner: Point3 { x: upper.0, y: upper.1, z: start },
    along: Point3 { z: end - start },
    across: Point3 { x: lower.0 - upper.0, y: lower.1 - upper.1 },
  }

  laid_flat(wood, canvas_of(row), start)
}

// The end that goes with a face stands to the left of the butt, with that face on its right.
// `inward` goes from the face to the back of the board.
fn end_of(front: Patch, inward: Point) -> Patch {
  corner = front.wood.corner + inward.at_depth(0.5)
  wood = Wood { ..front.wood, corner, along: (inward * -1.0).at_depth(0.0) }
  laid_flat(wood, front.drawn.canvas, -5.0 - inward.length())
}

// These are lines along the top and the bottom of (-13, 14, 26, 4), each 8 cm down its face.
const top_line = Patch {
  ..face(1, 0, 4.0, 190.0, (-13.0, 14.0), (3.0, 14.0)),
  columns: 30,
  rows: 1,
}

const bottom_line = Patch {
  ..face(1, 0, 4.0, 190.0, (13.0, 18.0), (-3.0, 18.0)),
  columns: 30,
  rows: 1,
}

test "a board shows the grain of its top, and of its bottom once it's turned over" {
  set_time_limit(120s)
  grain = Grain(Tree(1))
  tab = open_with([(-13, 14, 26, 4)])
  saw_it(tab)
  expect top_line.mismatch(tab, grain) < 8.0 and bottom_line.mismatch(tab, grain) > 16.0
  expect seen_at(tab, 198.0, 8.0).r > 150 and seen_at(tab, 204.0, 8.0).r < 100
  tab.click("Turn them over")
  wait(1s)
  expect bottom_line.mismatch(tab, grain) < 8.0 and top_line.mismatch(tab, grain) > 16.0
}

test "a board from a rolled log has the grain of the wood that was rolled into its place" {
  set_time_limit(120s)
  tab = open_with([(-13, -18, 26, 4)])
  tab.type("Roll", "180")
  tab.press("enter")
  saw_it(tab)
  expect bottom_line.mismatch(tab, Grain(Tree(1))) < 8.0
}

test "a board that runs from 208 to 345 cm is laid out there" {
  set_time_limit(120s)
  tab = open_with([(-28, -16, 4, 26)])
  saw_it(tab)
  expect [205.0, 211.0, 342.0, 348.0].map(z => seen_at(tab, z, 20.0).r > 150)
    == [false, true, true, false]
}

test "the largest board and the smallest, which both miss the wood, come out as firewood" {
  set_time_limit(120s)
  tab = open_with([(-48, -48, 60, 60), (46, 46, 2, 2)])
  saw_it(tab)
  tab.click("Turn them over")
  wait(1s)
  expect tab.texts(css(".lumber li p")) == ["Firewood 0 cm, no knots", "Firewood 0 cm, no knots"]
  expect tab.texts(css("#total")) == ["$0"] and tab.texts(css("dd")) == ["0", "0", "0%"]
}

fn saw_two_boards() -> BrowserTab {
  tab = open_two_boards()
  saw_it(tab)
  tab
}

const top_face = face(1, 125, 186.0, 400.0, (-26.0, -10.0), (-6.0, -10.0))
const bottom_face = face(1, 125, 186.0, 400.0, (-6.0, -3.0), (-26.0, -3.0))
const right_face = face(2, 125, 156.0, 334.0, (1.0, -32.0), (1.0, -12.0))
const left_face = face(2, 125, 156.0, 334.0, (-6.0, -12.0), (-6.0, -32.0))

test "flat or on edge, a board shows its own face and end, and the other side once it's turned" {
  set_time_limit(120s)
  fronts = [
    top_face,
    end_of(top_face, Point { y: 7.0 }),
    right_face,
    end_of(right_face, Point { x: -7.0 }),
  ]
  backs = [
    bottom_face,
    end_of(bottom_face, Point { y: -7.0 }),
    left_face,
    end_of(left_face, Point { x: 7.0 }),
  ]

  (tab, grain) = (saw_two_boards(), Grain(Tree(8765)))
  for (shown, hidden) in [(fronts, backs), (backs, fronts), (fronts, backs)] {
    for patch in shown { expect patch.mismatch(tab, grain) < 8.0 }
    for patch in hidden { expect patch.mismatch(tab, grain) > 16.0 }
    tab.click("Turn them over")
    wait(1s)
  }
}

test "going straight from one sawn log to another doesn't leave the first one's wood on show" {
  set_time_limit(120s)
  tab = saw_two_boards()
  tab.click("Next log")
  for _ in 0..2 { tab.click("Add Plank 18 × 4") }
  saw_it(tab)
  tab.click("Previous log")
  wait(1s)
  grain = Grain(Tree(8765))
  expect top_face.mismatch(tab, grain) < 8.0 and right_face.mismatch(tab, grain) < 8.0
}

// This is the color at the height of the arrows, under a board that's 20 cm broad.
fn color_under(tab: BrowserTab, row: Int, z: Int) -> TestColor {
  seen_at(tab, F64(z), 24.3, row: row)
}

test "there's an arrow under each knot and nowhere else, and it's dark if the knot is dead" {
  set_time_limit(120s)
  tab = saw_two_boards()
  for (row, sound, dead) in [(1, 213, 258), (2, 213, 315)] {
    (bright, dark) = (color_under(tab, row, sound), color_under(tab, row, dead))
    expect bright.a == 255 and bright.r > 200 and dark.a == 255 and dark.r < 100
    for z in 0..=400 by 3 {
      expect min((z - sound).abs(), (z - dead).abs()) <= 2 or color_under(tab, row, z).a == 0
    }
  }
}
