// A button that adds a board of one size, when it's clicked or dragged onto the log. The rack and
// the orders are made of these.
import ./drags
import ./edits
import ./mill
import ./presses

pub view BoardSource(width: Int, height: Int, children: view(), ...button) {
  <button
    class="plain board-source"
    disabled={mill.setup.plan.is_full() and drags.hold is none}
    on.pointerdown={presses.press_source(event, width, height)}
    on.pointermove={presses.move_from_source(event)}
    on.click={edits.add(width, height)}
    ...
  >
    children()
  </button>
}
