// Shares out the boards among a log's three orders, so that the bonuses add up to the most.
//
// A sharing has an entry for each board: the position of the order that it goes to, or none. So it
// has no way to send a board to two orders.
import ./lumber { Piece }
import ./orders { Order }

pub type Orders = [Order; 3]

// Some of the three orders, such as those that a board suits.
data Group { first: Bool, second: Bool, third: Bool }

// How many more boards each order is to get.
data Needs { first: Size, second: Size, third: Size }

fn Needs.after(self, taker: Int?) -> Needs {
  Needs {
    first: @first - Int(taker == 0),
    second: @second - Int(taker == 1),
    third: @third - Int(taker == 2),
  }
}

// Of two groups that pay the same, the earlier one is favored.
const groups: List<Group> = [
  Group { first: true, second: true, third: true },
  Group { first: true, second: true, third: false },
  Group { first: true, second: false, third: true },
  Group { first: true, second: false, third: false },
  Group { first: false, second: true, third: true },
  Group { first: false, second: true, third: false },
  Group { first: false, second: false, third: true },
]

// No board goes to an order that it doesn't suit.
pub spec fn is_sharing(orders: Orders, pieces: [Piece], takers: [Int?]) -> Bool {
  takers.size == pieces.size and every i, taker in takers {
    if taker is some(order) { 0 <= order < 3 and orders[order].accepts(pieces[i]) }
  }
}

pub spec fn fills(orders: Orders, takers: [Int?], order: Int) -> Bool {
  takers.count(taker => taker == order) >= orders[order].count
}

pub spec fn bonuses_paid(orders: Orders, takers: [Int?]) -> Int {
  (if fills(orders, takers, 0) { orders[0].bonus } else { 0 })
    + (if fills(orders, takers, 1) { orders[1].bonus } else { 0 })
    + (if fills(orders, takers, 2) { orders[2].bonus } else { 0 })
}

// Whether there are boards enough for every need at once. By Hall's marriage theorem, that's so
// just when each group of orders is suited by as many boards as it needs in all.
fn can_meet(needs: Needs, suits: [Group]) -> Bool {
  suits.count(it => it.first) >= needs.first
    and suits.count(it => it.second) >= needs.second
    and suits.count(it => it.third) >= needs.third
    and suits.count(it => it.first or it.second) >= needs.first + needs.second
    and suits.count(it => it.first or it.third) >= needs.first + needs.third
    and suits.count(it => it.second or it.third) >= needs.second + needs.third
    and suits.count(it => it.first or it.second or it.third)
      >= needs.first + needs.second + needs.third
}

fn Group.needs(self, orders: Orders) -> Needs {
  Needs {
    first: if @first { orders[0].count } else { 0 },
    second: if @second { orders[1].count } else { 0 },
    third: if @third { orders[2].count } else { 0 },
  }
}

fn Group.bonuses(self, orders: Orders) -> Int {
  var dollars = 0
  if @first { dollars += orders[0].bonus }
  if @second { dollars += orders[1].bonus }
  if @third { dollars += orders[2].bonus }
  dollars
}

// A dollar counts for more than any tie, and the first order for more than the second.
spec fn Group.merit(self, orders: Orders) -> Int {
  4 * @bonuses(orders) + 2 * Int(@first) + Int(@second)
}

// The orders that pay the most, among those that can be filled together.
fn best_group(orders: Orders, suits: [Group]) -> Group {
  claim can_meet(result.needs(orders), suits)
  claim every other: Group {
    if can_meet(other.needs(orders), suits) { other.merit(orders) <= result.merit(orders) }
  }

  var best = Group { first: false, second: false, third: false }
  for group in groups {
    if group.bonuses(orders) > best.bonuses(orders) and can_meet(group.needs(orders), suits) {
      best = group
    }
  }

  best
}

// The first order that can take a board without leaving any order short, given the `rest`.
fn taker_for(suit: Group, needs: Needs, rest: [Group]) -> Int? {
  if suit.first and needs.first > 0 and can_meet(needs.after(0), rest) { return 0 }
  if suit.second and needs.second > 0 and can_meet(needs.after(1), rest) { return 1 }
  if suit.third and needs.third > 0 and can_meet(needs.after(2), rest) { return 2 }
  none
}

fn deal(needs: Needs, suits: [Group]) -> List<Int?> {
  proved require can_meet(needs, suits)
  claim is_suited(suits, result) and counts_in(result) == needs

  var takers = List<Int?>(), left = needs
  for at, suit in suits {
    // The prover can find this one by itself, but it's the reason that every need is met.
    invariant can_meet(left, suits[at..]) and is_suited(suits[..at], takers)
    invariant takers.count(it => it == 0) + left.first == needs.first
    invariant takers.count(it => it == 1) + left.second == needs.second
    invariant takers.count(it => it == 2) + left.third == needs.third

    proof dealing_leaves_enough(left, suits[at..])
    taker = taker_for(suit, left, suits[at + 1..])
    takers.push(taker)
    left = left.after(taker)
  }

  takers
}

fn suits_of(orders: Orders, pieces: [Piece]) -> List<Group> {
  pieces.map(piece => Group {
    first: orders[0].accepts(piece),
    second: orders[1].accepts(piece),
    third: orders[2].accepts(piece),
  })
}

pub fn share_out(orders: Orders, pieces: [Piece]) -> List<Int?> {
  claim is_sharing(orders, pieces, result)

  // An order gets just the boards that it asked for, or none at all.
  claim every order in 0..3 {
    result.count(taker => taker == order)
      == if fills(orders, result, order) { orders[order].count } else { 0 }
  }

  suits = suits_of(orders, pieces)
  deal(best_group(orders, suits).needs(orders), suits)
}

// No other sharing pays more. One that pays as much doesn't do better by the first order, or else
// as well by the first and better by the second.
pub proof fn no_sharing_is_better(orders: Orders, pieces: [Piece], other: [Int?]) {
  require is_sharing(orders, pieces, other)

  spec chosen = share_out(orders, pieces)
  claim bonuses_paid(orders, other) <= bonuses_paid(orders, chosen)
  claim if bonuses_paid(orders, other) == bonuses_paid(orders, chosen) {
    (fills(orders, chosen, 0) or not fills(orders, other, 0))
      and (fills(orders, chosen, 0) != fills(orders, other, 0)
        or fills(orders, chosen, 1)
        or not fills(orders, other, 1))
  }

  suits = suits_of(orders, pieces)
  a_sharing_shows_enough(suits, other)
  filled = Group {
    first: fills(orders, other, 0),
    second: fills(orders, other, 1),
    third: fills(orders, other, 2),
  }

  best = best_group(orders, suits)
  prove can_meet(filled.needs(orders), suits)
  prove filled.merit(orders) <= best.merit(orders)
  prove counts_in(chosen) == best.needs(orders)
}

spec fn is_suited(suits: [Group], takers: [Int?]) -> Bool {
  takers.size == suits.size and every i, taker in takers {
    taker is none
      or (taker == 0 and suits[i].first)
      or (taker == 1 and suits[i].second)
      or (taker == 2 and suits[i].third)
  }
}

spec fn counts_in(takers: [Int?]) -> Needs {
  Needs {
    first: takers.count(it => it == 0),
    second: takers.count(it => it == 1),
    third: takers.count(it => it == 2),
  }
}

// Half of Hall's theorem: `can_meet` never rules out what some sharing does.
proof fn a_sharing_shows_enough(suits: [Group], takers: [Int?]) {
  require is_suited(suits, takers)
  claim can_meet(counts_in(takers), suits)

  if suits.size > 0 { a_sharing_shows_enough(suits[1..], takers[1..]) }
}

// The other half: if it holds, then it still does once the next board has been dealt.
proof fn dealing_leaves_enough(needs: Needs, suits: [Group]) {
  require suits.size > 0 and can_meet(needs, suits)
  claim can_meet(needs.after(taker_for(suits[0], needs, suits[1..])), suits[1..])

  groups_overlap(suits[1..])
}

// A board that suits two groups is counted in both of them.
proof fn groups_overlap(suits: [Group]) {
  spec a = suits.count(it => it.first)
  spec b = suits.count(it => it.second)
  spec c = suits.count(it => it.third)
  spec ab = suits.count(it => it.first or it.second)
  spec ac = suits.count(it => it.first or it.third)
  spec bc = suits.count(it => it.second or it.third)
  spec abc = suits.count(it => it.first or it.second or it.third)
  claim ab <= a + b and ac <= a + c and bc <= b + c
  claim abc + a <= ab + ac and abc + b <= ab + bc and abc + c <= ac + bc
  claim max(ab, max(ac, bc)) <= abc

  if suits.size > 0 { groups_overlap(suits[1..]) }
}
