// The changes that buttons and keys make to the plan and the roll. Each one says so if it can't be
// made.
import ./complaints
import ./drags
import ./history
import ./mill
import ./pick
import ./rules/board { Board, Side, board_at, thinnest_to_split }
import ./rules/fitting { Wish, nearest_place, resized, wish_around, wish_for }
import ./rules/plan { Plan }
import ./rules/yard { Setup }
import ./survey
import ./wood/point { whole }

fn change_plan(plan: Plan) { history.commit(Setup { ..mill.setup, plan }) }

// Puts a new board as near to the heart as there's room.
pub fn add(width: Int, height: Int) {
  heart = survey.tree.heart(mill.roll)
  add_near(wish_around(whole(heart.x), whole(heart.y), width, height))
}

fn add_near(wish: Wish) {
  var plan = copy mill.setup.plan
  if nearest_place(plan, wish) is some(board) and plan.add(board) {
    change_plan(plan)
    pick.set(plan.boards.size - 1)
  } else if plan.is_full() {
    complaints.saw_is_full()
  } else {
    complaints.show("There's no room for another board of that size.")
  }
}

pub fn duplicate() {
  if pick.piece is some(piece) { add_near(wish_for(piece.board)) }
}

pub fn split() {
  index = pick.index else return
  board = pick.piece?.board else return
  var plan = copy mill.setup.plan
  if plan.split(index) {
    // A drag that's still under way gets a step of its own, so that Undo takes back just the split.
    drags.finish()
    change_plan(plan)
  } else if board.halves() is none {
    complaints.show(
      "Board {index + 1} is too thin to split. It has to be at least {thinnest_to_split} cm thick."
    )
  } else {
    complaints.saw_is_full()
  }
}

pub fn remove() {
  index = pick.index else return
  var plan = copy mill.setup.plan
  plan.remove(index)
  change_plan(plan)
  pick.set(none)
}

pub fn clear() {
  change_plan(Plan())
  pick.set(none)
}

pub fn nudge(across: Int, down: Int) {
  board = pick.piece?.board else return
  put_in_place(board_at(board.left + across, board.top + down, board.width, board.height), "move")
}

pub fn resize(width: Int, height: Int) {
  index = pick.index else return
  if Side.of(width) is none or Side.of(height) is none {
    complaints.not_a_side()
  } else {
    put_in_place(resized(mill.setup.plan, index, width, height), "be {width} × {height}")
  }
}

// Stands a flat board on its edge, or lays it down again.
pub fn turn() {
  board = pick.piece?.board else return
  (x, y) = (board.left + board.width / 2, board.top + board.height / 2)
  wish = wish_around(x, y, board.height, board.width)
  put_in_place(nearest_place(mill.setup.plan, wish, in_place_of: pick.index), "turn")
}

fn put_in_place(found: Board?, attempt: Str) {
  index = pick.index else return
  var plan = copy mill.setup.plan
  if found is some(board) and plan.replace(index, board) {
    change_plan(plan)
  } else {
    complaints.show("Board {index + 1} has no room to {attempt}.")
  }
}

pub fn roll_by(degrees: Int) {
  history.commit(Setup { ..mill.setup, roll: (mill.roll + degrees).floor_mod(360) })
}
