// The changes that buttons and keys make to the plan. Each one says so if it can't be made.
import widgets/toasts
import ./mill
import ./rules/fitting { Wish, nearest_place, wish_around }
import ./rules/plan { Plan, max_boards }
import ./rules/yard { Setup }
import ./wood/point { whole }
import ./wood/tree { turn_of }

fn commit(plan: Plan) { mill.commit(Setup { ..mill.setup, plan }) }

// Puts a new board as near to the heart as there's room. That's off center, since the log bends.
pub fn add(width: Int, height: Int) {
  heart = (mill.tree.shape.middle(200.0) / 2.0).turned(turn_of(mill.roll))
  add_near(wish_around(whole(heart.x), whole(heart.y), width, height))
}

fn add_near(wish: Wish) {
  var plan = copy mill.setup.plan
  if nearest_place(plan, wish) is some(board) and plan.add(board) {
    commit(plan)
    mill.select(plan.boards.size - 1)
  } else if plan.is_full() {
    toasts.show("The saw takes at most {max_boards} boards.")
  } else {
    toasts.show("There's no room for another board of that size.")
  }
}
