// A board's outline on the end of the log, in whole centimeters from the middle of the butt.
import json { Json }

pub const blade_width = 1
pub const min_side = 2
pub const max_side = 60

// A thinner board has no room for two halves and the blade.
pub const thinnest_to_split = 2 * min_side + blade_width

// The saw reaches this far from the middle, both across and up and down.
pub const saw_reach = 48

pub type Side = Int where min_side <= it <= max_side, "A side is a whole number from 2 to 60 cm."
pub type Position = Int where -saw_reach <= it <= saw_reach

// As on the screen, x grows to the right and y grows downward.
pub data Board { left: Position, top: Position, width: Side, height: Side }
  where left + width <= saw_reach and top + height <= saw_reach

pub Board is Json

// Returns none if the saw can't cut a board of that size there.
pub fn board_at(left: Int, top: Int, width: Int, height: Int) -> Board? {
  spec is_cuttable = 2 <= width <= 60 and 2 <= height <= 60
  spec is_in_reach = -48 <= left and left + width <= 48 and -48 <= top and top + height <= 48
  claim (result is not none) == (is_cuttable and is_in_reach)
  claim if result is some(board) {
    board.left == left and board.top == top and board.width == width and board.height == height
  }

  (x, y) = (try Position.of(left), try Position.of(top))
  (across, down) = (try Side.of(width), try Side.of(height))
  if x + across > saw_reach or y + down > saw_reach { return none }
  Board { left: x, top: y, width: across, height: down }
}

pub fn Board.right(self) -> Int { @left + @width }

pub fn Board.bottom(self) -> Int { @top + @height }

pub fn Board.thickness(self) -> Int { min(@width, @height) }

pub fn Board.breadth(self) -> Int { max(@width, @height) }

// The two boards that this gives if its thickness is sawn down the middle, with the upper or left
// one first. Sizes are whole, so an even thickness loses a spare centimeter along with the cut.
pub fn Board.halves(self) -> (Board, Board)? {
  claim (result is none) == (@width < 5 or @height < 5)
  claim if result is some((upper, lower)) and @height < @width {
    upper == Board { ..self, height: upper.height }
      and lower == Board { ..upper, top: lower.top }
      and lower.top + lower.height == @top + @height
      and 1 <= lower.top - (upper.top + upper.height) <= 2
  }

  claim if result is some((left, right)) and @height >= @width {
    left == Board { ..self, width: left.width }
      and right == Board { ..left, left: right.left }
      and right.left + right.width == @left + @width
      and 1 <= right.left - (left.left + left.width) <= 2
  }

  if @thickness() < thinnest_to_split { return none }
  half = (@thickness() - blade_width) / 2
  if @height < @width {
    (Board { ..self, height: half }, Board { ..self, top: @bottom() - half, height: half })
  } else {
    (Board { ..self, width: half }, Board { ..self, left: @right() - half, width: half })
  }
}

// Whether the blade can pass between the two.
pub fn are_apart(a: Board, b: Board) -> Bool {
  a.right() + blade_width <= b.left
    or b.right() + blade_width <= a.left
    or a.bottom() + blade_width <= b.top
    or b.bottom() + blade_width <= a.top
}

// No point of one board is within a centimeter of any point of the other. The points are in
// millimeters.
pub proof fn blade_fits_between(a: Board, b: Board, in_a: (Int, Int), in_b: (Int, Int)) {
  require are_apart(a, b)
  require 10 * a.left <= in_a.0 <= 10 * (a.left + a.width)
  require 10 * a.top <= in_a.1 <= 10 * (a.top + a.height)
  require 10 * b.left <= in_b.0 <= 10 * (b.left + b.width)
  require 10 * b.top <= in_b.1 <= 10 * (b.top + b.height)
  claim max(in_a.0 - in_b.0, in_b.0 - in_a.0) >= 10 or max(in_a.1 - in_b.1, in_b.1 - in_a.1) >= 10
}

// The blade asks for no more room than that: two boards that aren't apart touch or overlap.
pub proof fn only_touching_boards_clash(a: Board, b: Board) {
  require not are_apart(a, b)
  claim max(a.left, b.left) <= min(a.left + a.width, b.left + b.width)
  claim max(a.top, b.top) <= min(a.top + a.height, b.top + b.height)
}
