// The boards that are chalked on the end of the log.
import json { Json }
import ./board { Board, are_apart }

pub const max_boards = 40

// Other files can't write `boards`, so no handler and no saved text can crowd out the blade.
pub type Plan { pub readonly boards: List<Board> }
  claim @boards.size <= max_boards
  // allow(slow-guard): a plan has at most 40 boards.
  claim every i, a in @boards {
    every j, b in @boards { i == j or are_apart(a, b) }
  }

pub Plan is Json

pub fn Plan.new() -> Plan { Plan { boards: [] } }

pub fn Plan.is_full(self) -> Bool { @boards.size == max_boards }

// Whether the blade can pass between this board and all the others. If it's to take the place of
// one of them, that one doesn't count.
pub fn Plan.has_room_for(self, board: Board, in_place_of: Int? = none) -> Bool {
  claim result == every i, other in @boards { in_place_of == i or are_apart(board, other) }

  for i, other in @boards {
    if in_place_of != i and not are_apart(board, other) { return false }
  }

  true
}

pub fn Plan.add(edit self, board: Board) -> ignorable Bool {
  spec is_free = every other in old @boards { are_apart(board, other) }
  claim result == (is_free and old @boards.size < 40)
  claim @boards == if result { old @boards + [board] } else { old @boards }

  if @is_full() or not @has_room_for(board) { return false }
  @boards.push(board)
  true
}

// Moves or resizes the board at `index`.
pub fn Plan.replace(edit self, index: Int, board: Board) -> ignorable Bool {
  spec is_free = every i, other in old @boards { i == index or are_apart(board, other) }
  claim result == (is_free and 0 <= index < old @boards.size)
  claim @boards == if result { (old @boards).with_item_at(index, board) } else { old @boards }

  if not (0 <= index < @boards.size and @has_room_for(board, in_place_of: index)) { return false }
  @boards[index] = board
  true
}

// Saws the board at `index` in two. Its first half keeps its position, and the other goes last.
pub fn Plan.split(edit self, index: Int) -> ignorable Bool {
  spec before = old @boards
  claim result
    == (0 <= index < before.size < 40 and min(before[index].width, before[index].height) >= 5)
  claim if result {
    before[index].halves() is some((kept, added))
      and @boards == before.with_item_at(index, kept) + [added]
  } else {
    @boards == before
  }

  // No other board is moved or renumbered, and neither half takes wood that the board didn't have.
  claim every i, other in before { i == index or @boards[i] == other }
  claim if result {
    is_within(@boards[index], before[index]) and is_within(@boards[before.size], before[index])
  }

  if @is_full() { return false }
  (first, second) = @boards.get(index)?.halves() else return false
  @boards[index] = first
  @boards.push(second)
  true
}

spec fn is_within(inner: Board, outer: Board) -> Bool {
  outer.left <= inner.left
    and inner.left + inner.width <= outer.left + outer.width
    and outer.top <= inner.top
    and inner.top + inner.height <= outer.top + outer.height
}

pub fn Plan.remove(edit self, index: Int) {
  claim @boards
    == if 0 <= index < old @boards.size { (old @boards).without(index) } else { old @boards }

  if 0 <= index < @boards.size { _ = @boards.remove(index) }
}
