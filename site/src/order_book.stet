// Makes up a log's orders from its number. The old sawyer chalks a plan first, and each order asks
// for no more than that plan's boards give, so all three can be filled at once.
//
// A receipt depends on these, so a number has to go on giving the same orders, as order_book.tests
// checks. Like wood/, this draws only in ways that Stet keeps the same in every release.
import random { Rng }
import ./rules/board { Board, Side, blade_width }
import ./rules/grades { Grade }
import ./rules/lumber { Piece }
import ./rules/orders { Count, Order }
import ./rules/plan { Plan }
import ./rules/sharing { Orders }
import ./rules/yard { Degrees, Setup }
import ./wood/point { whole }
import ./wood/tree { Tree }

pub data OrderBook { orders: Orders, old_sawyers_setup: Setup }

// The old sawyer puts beams through the heart, with fine planks on their right and rough ones on
// their left, and rolls the log until they're all good enough for their uses.
type Stack = beams | fine | rough

// An order for each use has a width, a count and a grade within these limits.
table Use | label: Str | stack: Stack | thickness: Side | narrowest: Side | widest: Side
    | most: Count | best: Grade | worst: Grade {
  ridge    | "Ridge beams"   | :beams | 14 | 16 | 20 | 2 | :common | :rustic
  mantel   | "Mantelpiece"   | :beams | 12 | 18 | 22 | 1 | :common | :rustic
  sills    | "Barn sills"    | :beams | 16 | 16 | 20 | 2 | :rustic | :rustic
  posts    | "Porch posts"   | :beams | 10 | 10 | 14 | 3 | :common | :rustic
  joists   | "Floor joists"  | :beams | 8  | 14 | 18 | 4 | :common | :rustic
  panels   | "Door panels"   | :fine  | 2  | 18 | 26 | 4 | :clear  | :select
  shelves  | "Bookshelves"   | :fine  | 3  | 18 | 26 | 4 | :clear  | :select
  cabinets | "Cabinet sides" | :fine  | 3  | 24 | 28 | 2 | :clear  | :select
  treads   | "Stair treads"  | :fine  | 4  | 22 | 28 | 3 | :select | :select
  tables   | "Tabletops"     | :fine  | 4  | 20 | 26 | 3 | :clear  | :select
  counters | "Bar tops"      | :fine  | 5  | 20 | 28 | 2 | :clear  | :select
  siding   | "Barn siding"   | :rough | 2  | 16 | 22 | 4 | :common | :common
  floors   | "Floorboards"   | :rough | 3  | 12 | 20 | 4 | :select | :common
  fences   | "Fence rails"   | :rough | 3  | 12 | 16 | 4 | :common | :rustic
  wagons   | "Wagon beds"    | :rough | 4  | 16 | 22 | 3 | :common | :common
  docks    | "Dock planks"   | :rough | 4  | 14 | 20 | 3 | :common | :rustic
  benches  | "Bench seats"   | :rough | 5  | 16 | 24 | 2 | :select | :common
}

const shortest_board = 160

// Most logs need one or two, and log 4233 needs the most, which is 16.
const most_rounds = 30

// What a customer has in mind, before the log has settled the length and the grade.
data Request { use: Use, count: Count, width: Side }

pub fn order_book_for(tree: Tree) -> OrderBook {
  var rng = random.stream(tree.number, 1)
  for _ in 0..most_rounds {
    // On most logs both kinds of plank are as thick, so that the orders compete for boards.
    fine = request(edit rng, :fine)
    rough = request(edit rng, :rough, if rng.below(4) > 0 { fine.use.thickness } else { none })
    beams = request(edit rng, :beams)
    for roll in rng.below(30)..360 by 30 {
      if try_roll(edit rng, tree, roll, [fine, rough, beams]) is some(book) { return book }
    }
  }

  panic("every log has been tried, and none needs so many rounds")
}

fn request(edit rng: Rng, stack: Stack, thickness: Side? = none) -> Request {
  uses =
    Use.all.filter(use => use.stack == stack and (thickness is none or thickness == use.thickness))
  use = uses[rng.below(uses.size)]

  // Single boards are the easiest to find, so without this many logs would ask for nothing else.
  fewest = if stack == :rough { 2 } else { 1 }
  Request {
    use,
    count: fewest + rng.below(use.most - fewest + 1),
    width: use.narrowest + rng.below(use.widest - use.narrowest + 1),
  }
}

fn try_roll(edit rng: Rng, tree: Tree, roll: Degrees, requests: [Request; 3]) -> OrderBook? {
  (trunk, heart) = (tree.rolled(roll), tree.heart(roll))

  // On some logs the pith is far from the heart, and no roll is clean unless the stacks shift too.
  x = whole(heart.x) + rng.below(13) - 4
  y = whole(heart.y) + rng.below(17) - 8
  var plan = Plan(), orders = List<Order>()
  for request in requests {
    boards = request.boards(x, y, beam_width: requests[2].width)
    orders.push(try request.order(edit rng, boards.map(board => trunk.cut(board))))
    for board in boards {
      if not plan.add(board) { panic("the stacks are a blade apart") }
    }
  }

  rng.shuffle(edit orders)
  OrderBook { orders: [orders[0], orders[1], orders[2]], old_sawyers_setup: Setup { roll, plan } }
}

// The request's stack, for a heart that's at x and y.
fn Request.boards(self, x: Int, y: Int, beam_width: Int) -> List<Board> {
  (thickness, beam_left) = (@use.thickness, x - beam_width / 2)
  pitch = thickness + blade_width
  List.filled_by(@count, i => {
    (left, top, width, height) = match @use.stack {
      :beams => (beam_left, y - @count * pitch / 2 + i * pitch, @width, thickness)
      :fine => (beam_left + beam_width + blade_width + i * pitch, y - @width / 2, thickness, @width)
      :rough => (beam_left - (i + 1) * pitch, y - @width / 2, thickness, @width)
    }

    Board { left, top, width, height }
  })
}

// An order that all these pieces suit, or none if they aren't good enough to be asked for.
fn Request.order(self, edit rng: Rng, pieces: [Piece]) -> Order? {
  shortest = try pieces.map(piece => piece.run.length()).min()
  worst_grade = try (pieces.map(piece => piece.grade) + [@use.best]).max_by(grade => Int(grade))
  if shortest < shortest_board or Int(worst_grade) > Int(@use.worst) { return none }
  Order {
    purpose: @use.label,
    count: @count,
    thickness: @use.thickness,
    least_width: @width,
    least_length: 20 * (shortest / 20 - rng.below(4)),
    worst_grade,
    bonus: 30 + 10 * (@count - 1) + premium_for(worst_grade) + 5 * rng.below(3),
  }
}

table premium_for(grade: Grade) -> Int {
  :clear  => 20
  :select => 15
  :common => 5
  :rustic => 0
}
