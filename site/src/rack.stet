// Stock sizes, to drag onto the log or to click.
import ./board_source { BoardSource }

table Stock  | label: Str      | width: Int | height: Int {
  wide_plank | "Wide plank"    | 26         | 4
  plank      | "Plank"         | 18         | 4
  on_edge    | "Plank on edge" | 4          | 14
  beam       | "Beam"          | 18         | 14
  small_beam | "Small beam"    | 10         | 10
  batten     | "Batten"        | 7          | 4
}

pub view Rack() {
  <section class="rack" aria-label="Stock sizes">
    for stock in Stock.all { <StockButton stock={stock}/> }
  </section>
}

view StockButton(stock: Stock) {
  <BoardSource
    width={stock.width}
    height={stock.height}
    aria-label="Add {stock.label} {stock.width} × {stock.height}"
  >
    <svg viewBox="-14 -8 28 16" aria-hidden="true">
      <rect
        x={F64(stock.width) / -2.0}
        y={F64(stock.height) / -2.0}
        width={stock.width}
        height={stock.height}
      />
    </svg>
    <span>{stock.label}</span>
    <small>"{stock.width} × {stock.height}"</small>
  </BoardSource>
}
