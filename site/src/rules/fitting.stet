// Finds room for a board, so that one that's dragged comes to rest a blade's width from its
// neighbors. These only propose a place. The Plan still decides whether to take it.
import ./board { Board, blade_width, board_at, max_side, min_side, saw_reach }
import ./plan { Plan }

// Where a board would be if nothing were in its way.
pub data Wish { left: Int, top: Int, width: Int, height: Int }

pub fn wish_for(board: Board) -> Wish {
  Wish { left: board.left, top: board.top, width: board.width, height: board.height }
}

pub fn wish_around(x: Int, y: Int, width: Int, height: Int) -> Wish {
  Wish { left: x - width / 2, top: y - height / 2, width, height }
}

// The free place that's nearest to the wish. Along each axis, that's either where it was wished
// for, or against a neighbor, or at the limit of the saw.
pub fn nearest_place(plan: Plan, wish: Wish, in_place_of: Int? = none) -> Board? {
  claim if result is some(found) {
    found.width == wish.width
      and found.height == wish.height
      and plan.has_room_for(found, in_place_of)
  }

  var lefts: List<Int> = [wish.left, -saw_reach, saw_reach - wish.width]
  var tops: List<Int> = [wish.top, -saw_reach, saw_reach - wish.height]
  for other in plan.boards {
    lefts.extend([other.left - blade_width - wish.width, other.right() + blade_width])
    tops.extend([other.top - blade_width - wish.height, other.bottom() + blade_width])
  }

  var nearest: Board? = none, least = Int.max_value()
  for left in lefts {
    for top in tops {
      distance = (left - wish.left).pow(2) + (top - wish.top).pow(2)
      if distance >= least { continue }
      board = board_at(left, top, wish.width, wish.height) else continue
      if plan.has_room_for(board, in_place_of) { (nearest, least) = (board, distance) }
    }
  }

  nearest
}

// The largest board that has one corner at `anchor`, and goes no farther than `to`.
pub fn stretched(
  plan: Plan,
  anchor: (Int, Int),
  to: (Int, Int),
  in_place_of: Int? = none,
) -> Board? {
  (across, down) = (to.0 - anchor.0, to.1 - anchor.1)
  var largest: Board? = none, most = 0
  for width in reverse min_side..=across.abs().clamp(min_side, max_side) {
    for height in reverse min_side..=down.abs().clamp(min_side, max_side) {
      if width * height <= most { break }
      left = if across < 0 { anchor.0 - width } else { anchor.0 }
      top = if down < 0 { anchor.1 - height } else { anchor.1 }
      board = board_at(left, top, width, height) else continue
      if plan.has_room_for(board, in_place_of) { (largest, most) = (board, width * height) }
    }
  }

  largest
}

// A board with a new size. It keeps its top left corner if it can, and otherwise grows the other
// way, but it still covers its old place.
pub fn resized(plan: Plan, index: Int, width: Int, height: Int) -> Board? {
  board = try plan.boards.get(index)
  for up in 0..=max(0, height - board.height) {
    for back in 0..=max(0, width - board.width) {
      grown = board_at(board.left - back, board.top - up, width, height) else continue
      if plan.has_room_for(grown, in_place_of: index) { return grown }
    }
  }

  none
}
