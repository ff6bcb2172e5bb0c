// What the page says when it can't do what it's asked.
import widgets/toasts
import ./rules/board { max_side, min_side }
import ./rules/plan { max_boards }

// A key that's held down would otherwise fill the screen with toasts.
pub action show(text: Text) {
  skip if running for text

  toasts.show(text, duration: 2s)
  await sleep(2s)
}

pub fn saw_is_full() { show("The saw takes at most {max_boards} boards.") }

pub fn not_a_side() {
  show("A side is a whole number from {min_side} to {max_side} cm.")
}
