// What a drag on the end of the log does. Points are in centimeters from the middle of the butt.
import ./places { corners_of, middle_of, point_of }
import ./rules/board { Board, saw_reach }
import ./rules/fitting { Wish, nearest_place, stretched, wish_around, wish_for }
import ./rules/plan { Plan }
import ./rules/yard { Setup }
import ./wood/point { Point, whole }

pub type Grip =
  | rolling
  | drawing
  | moving(index: Int)
  | stretching(index: Int, corner: (Int, Int), anchor: (Int, Int))
  | carrying(width: Int, height: Int)

// What a press takes hold of. `wood` is the outline of the slice that's showing, and `slack` is how
// far the pointer may miss a corner by.
pub fn grip_at(point: Point, plan: Plan, selected: Int?, wood: [Point], slack: F64) -> Grip {
  if selected is some(index) and plan.boards.get(index) is some(board) {
    // On a small board, the middle has to be left for moving it.
    reach = min(slack, (point - middle_of(board)).length())
    corners = corners_of(board)
    for i, corner in corners {
      if (point - point_of(corner)).length() < reach {
        return :stretching(index, corner, corners[(i + 2) % 4])
      }
    }
  }

  if plan.boards.find_where(board => covers(board, point)) is some(index) { return :moving(index) }
  if is_inside(wood, point) { :drawing } else { :rolling }
}

fn covers(board: Board, point: Point) -> Bool {
  F64(board.left) <= point.x <= F64(board.right())
    and F64(board.top) <= point.y <= F64(board.bottom())
}

fn is_inside(polygon: [Point], point: Point) -> Bool {
  for i, from in polygon {
    edge = polygon[(i + 1) % polygon.size] - from
    if (point - from).dot(Point { x: -edge.y, y: edge.x }) < 0.0 { return false }
  }

  true
}

// The setup after a drag. It's worked out from how things were at the press, so that dragging back
// to the start puts everything back.
pub fn Grip.dragged(self, before: Setup, from: Point, to: Point) -> Setup {
  spec boards = before.plan.boards
  claim if self is :rolling { result.plan == before.plan } else { result.roll == before.roll }

  // A drag never loses a board, or shifts one that it isn't holding.
  claim boards.size <= result.plan.boards.size <= boards.size + 1
  claim every i, board in boards {
    result.plan.boards[i] == board
      or (self is :moving(held) | :stretching(held, _, _) and held == i)
  }

  var roll = before.roll, plan = before.plan
  (across, down) = (whole(to.x - from.x), whole(to.y - from.y))
  match self {
    :rolling => roll = (roll + whole((to.angle() - from.angle()).to_degrees())).floor_mod(360)
    :drawing => if drawn(plan, from, to) is some(board) { plan.add(board) }
    :moving(index) => {
      was = wish_for(plan.boards[index])
      wish = Wish { ..was, left: was.left + across, top: was.top + down }
      if nearest_place(plan, wish, in_place_of: index) is some(board) { plan.replace(index, board) }
    }
    :stretching(index, corner, anchor) => {
      found = stretched(plan, anchor, (corner.0 + across, corner.1 + down), in_place_of: index)
      if found is some(board) { plan.replace(index, board) }
    }
    :carrying(width, height) => if max(to.x.abs(), to.y.abs()) <= F64(saw_reach) {
      wish = wish_around(whole(to.x), whole(to.y), width, height)
      if nearest_place(plan, wish) is some(board) { plan.add(board) }
    }
  }

  Setup { roll, plan }
}

// A drag that starts in the blade's path, right beside a board, starts a centimeter along instead.
fn drawn(plan: Plan, from: Point, to: Point) -> Board? {
  (x, y) = (whole(from.x), whole(from.y))
  (next_x, next_y) = (x + whole((to.x - from.x).sign()), y + whole((to.y - from.y).sign()))
  for anchor in [(x, y), (x, next_y), (next_x, y), (next_x, next_y)] {
    if stretched(plan, anchor, (whole(to.x), whole(to.y))) is some(board) { return board }
  }

  none
}
