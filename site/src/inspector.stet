// The board that's picked: its size, its tools, and how it would turn out.
import browser
import icons { Icon }
import ./complaints
import ./edits
import ./pick
import ./rules/board { max_side, min_side }
import ./rules/lumber { Piece }
import ./survey
import ./words { destination, misfit, verdict }

// Whether the tools are in the window's upper half. On a phone, notices keep to the other one.
pub var is_high = false

pub view Inspector() {
  task follow_scrolling {
    await next_draw()
    loop {
      top = document.element("section.inspector").get_bounding_client_rect().top
      @is_high = top < F64(Window.size().1) / 2.0
      await Window.wait_for(["scroll", "resize"])
    }
  }

  <section class="inspector" aria-label="The board that's picked" tabindex="-1">
    if pick.index is some(index) and pick.piece is some(piece) {
      <Tools number={index + 1} piece={piece}/>
      <div role="status">
        if destination(survey.takings.outcomes, index) is some(words) {
          <p class="destination">{words}</p>
        }
        <p>{verdict(piece)}</p>
        for position, outcome in survey.takings.outcomes key position {
          if misfit(outcome.order, piece) is some(words) { <p class="misfit">{words}</p> }
        }
      </div>
    } else {
      <p class="muted">
        "Drag on the wood to draw a board, and on the bark to roll the log. "
        "A board inside the dashed line runs the whole 4 m. "
        "The dark streaks are knots, somewhere along the log."
      </p>
    }
  </section>
}

// Only the fields start over for another board. Stet drops a quick press on a button that has just
// replaced another, so Copy has to stay the same button when it picks the copy.
view Tools(number: Int, piece: Piece) {
  board = piece.board

  <div class="tools">
    <h2>"Board {number}"</h2>
    <SideField key={number} dimension={:width} size={board.width}/>
    "×"
    <SideField key={number} dimension={:height} size={board.height}/>
    "cm"
    <button class="ghost icon" aria-label="Turn" data-tip="Turn" on.click={edits.turn()}>
      <Icon name={icons.rotate_cw_square}/>
    </button>
    <button class="ghost icon" aria-label="Split" data-tip="Split" on.click={edits.split()}>
      <Icon name={icons.square_split_horizontal}/>
    </button>
    <button class="ghost icon" aria-label="Copy" data-tip="Copy" on.click={edits.duplicate()}>
      <Icon name={icons.copy_plus}/>
    </button>
    <button class="ghost icon" aria-label="Remove" data-tip="Remove" on.click={edits.remove()}>
      <Icon name={icons.trash_2}/>
    </button>
  </div>
}

table Dimension | label: Str {
  width         | "Width"
  height        | "Height"
}

view SideField(dimension: Dimension, size: Int) {
  <input
    type="number"
    name={dimension.name}
    aria-label={dimension.label}
    min={min_side}
    max={max_side}
    value="{size}"
    on.change={enter(dimension, value)}
  />
}

fn enter(dimension: Dimension, text: Str) {
  board = pick.piece?.board else return
  match (dimension, text.to_int()) {
    (:width, some(width)) => edits.resize(width, board.height)
    (:height, some(height)) => edits.resize(board.width, height)
    (_, none) => complaints.not_a_side()
  }
}

fn focused_field() -> HTMLInputElement? { document.query_selector(".inspector input:focus") }

pub fn is_typing() -> Bool { focused_field() is not none }

// Enters what's in the field now, for a press that can't wait for its change (see presses.stet).
pub fn enter_typed_size() {
  field = focused_field() else return
  if Dimension.from_name(field.name) is some(dimension) { enter(dimension, field.value) }
}
