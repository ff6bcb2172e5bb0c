// The changes that buttons and keys make to the plan. Each one says so if it can't be made.
import ./complaints
import ./mill
import ./rules/board { Board, Side, board_at, thinnest_to_split }
import ./rules/fitting { Wish, nearest_place, resized, wish_around, wish_for }
import ./rules/plan { Plan }
import ./rules/yard { Setup }
import ./survey
import ./wood/point { whole }

fn commit(plan: Plan) { mill.commit(Setup { ..mill.setup, plan }) }

// Puts a new board as near to the heart as there's room.
pub fn add(width: Int, height: Int) {
  heart = survey.tree.heart(mill.roll)
  add_near(wish_around(whole(heart.x), whole(heart.y), width, height))
}

fn add_near(wish: Wish) {
  var plan = copy mill.setup.plan
  if nearest_place(plan, wish) is some(board) and plan.add(board) {
    commit(plan)
    mill.select(plan.boards.size - 1)
  } else if plan.is_full() {
    complaints.saw_is_full()
  } else {
    complaints.show("There's no room for another board of that size.")
  }
}

pub fn duplicate() {
  if mill.selected_piece is some(piece) { add_near(wish_for(piece.board)) }
}

pub fn split() {
  index = mill.selected else return
  board = mill.selected_piece?.board else return
  var plan = copy mill.setup.plan
  if plan.split(index) {
    // A drag that's still under way gets a step of its own, so that Undo takes back just the split.
    mill.commit(mill.setup)
    commit(plan)
  } else if board.halves() is none {
    complaints.show(
      "Board {index + 1} is too thin to split. It has to be at least {thinnest_to_split} cm thick."
    )
  } else {
    complaints.saw_is_full()
  }
}

pub fn remove() {
  index = mill.selected else return
  var plan = copy mill.setup.plan
  plan.remove(index)
  commit(plan)
  mill.select(none)
}

pub fn clear() {
  commit(Plan())
  mill.select(none)
}

pub fn nudge(across: Int, down: Int) {
  board = mill.selected_piece?.board else return
  put_in_place(board_at(board.left + across, board.top + down, board.width, board.height), "move")
}

pub fn resize(width: Int, height: Int) {
  index = mill.selected else return
  if Side.of(width) is none or Side.of(height) is none {
    complaints.not_a_side()
  } else {
    put_in_place(resized(mill.setup.plan, index, width, height), "be {width} × {height}")
  }
}

// Stands a flat board on its edge, or lays it down again.
pub fn turn() {
  board = mill.selected_piece?.board else return
  (x, y) = (board.left + board.width / 2, board.top + board.height / 2)
  wish = wish_around(x, y, board.height, board.width)
  put_in_place(nearest_place(mill.setup.plan, wish, in_place_of: mill.selected), "turn")
}

fn put_in_place(found: Board?, attempt: Str) {
  index = mill.selected else return
  var plan = copy mill.setup.plan
  if found is some(board) and plan.replace(index, board) {
    commit(plan)
  } else {
    complaints.show("Board {index + 1} has no room to {attempt}.")
  }
}

pub fn roll_by(degrees: Int) {
  mill.commit(Setup { ..mill.setup, roll: (mill.roll + degrees).floor_mod(360) })
}

pub fn select_next() {
  if not survey.pieces.is_empty() {
    mill.select(((mill.selected else -1) + 1) % survey.pieces.size)
  }
}
