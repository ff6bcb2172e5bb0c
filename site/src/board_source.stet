// A button that adds a board of one size, when it's clicked or dragged onto the log. The rack and
// the orders are made of these.
import ./drags
import ./edits
import ./end_view { point_on_end }
import ./inspector { enter_typed_size }
import ./mill

pub view BoardSource(width: Int, height: Int, children: view(), ...button) {
  // The browser sends a click after a drag too, which mustn't add a second board.
  var was_dragged = false

  fn press(event: PointerEvent) {
    @was_dragged = false
    if event.button != 0 { return }
    enter_typed_size()
    drags.begin(:carrying(width, height), event.id, point_on_end(event))
  }

  fn follow(event: PointerEvent) {
    drags.move_to(event.id, point_on_end(event))
    is_outside = not (0.0 <= event.x <= event.width and 0.0 <= event.y <= event.height)
    if is_outside { @was_dragged = true }
  }

  <button
    class="plain board-source"
    disabled={mill.setup.plan.is_full() and drags.hold is none}
    on.pointerdown={press(event)}
    on.pointermove={follow(event)}
    on.pointerup={if drags.hold?.pointer == event.id { drags.finish() }}
    on.pointercancel={drags.cancel()}
    on.lostpointercapture={if drags.hold?.pointer == event.id { drags.cancel() }}
    on.click={if event.click_count == 0 or not @was_dragged { edits.add(width, height) }}
    ...
  >
    children()
  </button>
}
