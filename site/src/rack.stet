// Stock sizes, to drag onto the log or to click.
import ./end_view { point_on_end }
import ./edits
import ./inspector { enter_typed_size }
import ./mill

table Stock  | label: Str      | width: Int | height: Int {
  wide_plank | "Wide plank"    | 26         | 4
  plank      | "Plank"         | 18         | 4
  on_edge    | "Plank on edge" | 4          | 14
  beam       | "Beam"          | 18         | 14
  small_beam | "Small beam"    | 10         | 10
  batten     | "Batten"        | 7          | 4
}

pub view Rack() {
  <section class="rack" aria-label="Stock sizes">
    for stock in Stock.all { <StockButton stock={stock}/> }
  </section>
}

view StockButton(stock: Stock) {
  <BoardSource
    width={stock.width}
    height={stock.height}
    aria-label="Add {stock.label} {stock.width} × {stock.height}"
  >
    <svg viewBox="-14 -8 28 16" aria-hidden="true">
      <rect
        x={F64(stock.width) / -2.0}
        y={F64(stock.height) / -2.0}
        width={stock.width}
        height={stock.height}
      />
    </svg>
    <span>{stock.label}</span>
    <small>"{stock.width} × {stock.height}"</small>
  </BoardSource>
}

// A button that adds a board of this size, when it's clicked or dragged onto the log.
pub view BoardSource(width: Int, height: Int, children: view(), ...button) {
  // The browser sends a click after a drag too, which mustn't add a second board.
  var was_dragged = false

  fn press(event: PointerEvent) {
    @was_dragged = false
    if event.button != 0 { return }
    enter_typed_size()
    mill.begin_drag(:carrying(width, height), event.id, point_on_end(event))
  }

  fn follow(event: PointerEvent) {
    mill.drag_to(event.id, point_on_end(event))
    is_outside = not (0.0 <= event.x <= event.width and 0.0 <= event.y <= event.height)
    if is_outside { @was_dragged = true }
  }

  <button
    class="plain board-source"
    disabled={mill.setup.plan.is_full() and mill.drag is none}
    on.pointerdown={press(event)}
    on.pointermove={follow(event)}
    on.pointerup={mill.end_drag(event.id)}
    on.pointercancel={mill.cancel_drag()}
    on.lostpointercapture={mill.lose_pointer(event.id)}
    on.click={if event.click_count == 0 or not @was_dragged { edits.add(width, height) }}
    ...
  >
    children()
  </button>
}
