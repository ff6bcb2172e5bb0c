// The board that's being worked on.
import ./survey

// Its position in the plan.
pub var index: Int? = none

pub live piece = if @index is some(position) { survey.pieces.get(position) } else { none }

pub fn set(position: Int?) { @index = position }

pub fn next() {
  if not survey.pieces.is_empty() { @index = ((@index else -1) + 1) % survey.pieces.size }
}
