// The log's orders, and how each one stands. They add boards as the rack does.
import ./board_source { BoardSource }
import ./rules/takings { Outcome }
import ./survey
import ./words { OrderTag, Terms, money, progress }

pub view OrderList() {
  <section class="orders" aria-label="Orders">
    <h2>"Orders"</h2>
    for position, outcome in survey.takings.outcomes key position {
      <OrderCard position={position} outcome={outcome}/>
    }
  </section>
}

view OrderCard(position: Int, outcome: Outcome) {
  order = outcome.order

  <BoardSource
    width={order.least_width}
    height={order.thickness}
    class.filled={outcome.is_filled()}
  >
    <span class="sr-only">"Add a board for "</span>
    <b class="purpose"><OrderTag position={position}/>{order.purpose}</b>
    <b class="bonus">{money(order.bonus)}</b>
    <Terms order={order}/>
    <span class="progress">{progress(outcome)}</span>
  </BoardSource>
}
