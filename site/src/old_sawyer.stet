// A roll and a plan that would have filled all three orders, to look at once the log is sawn.
import browser
import fields
import extra/data_table { column }
import ./order_book { OrderBook }
import ./paint/log_end { RolledLog, paint_end }
import ./rules/lumber { Piece }
import ./rules/sharing { Orders }
import ./rules/takings { takings_of }
import ./screen
import ./slices
import ./survey
import ./titled_dialog { TitledDialog }
import ./wood/tree { core_outline }
import ./words { BoardCell, GradeBadge, NumberDisk, OrderTag, Terms }

pub view OldSawyerButton(book: OrderBook) {
  var is_open = false

  <button on.click={@is_open = true}>"See the old sawyer's plan"</button>
  if @is_open {
    <TitledDialog class="old-sawyer" title="The old sawyer's plan" on.close={@is_open = false}>
      <OldPlan book={book}/>
    </TitledDialog>
  }
}

view OldPlan(book: OrderBook) {
  live roll = book.old_sawyers_setup.roll
  live trunk = survey.tree.rolled(@roll)
  live pieces = book.old_sawyers_setup.plan.boards.map(board => @trunk.cut(board))

  task repaint {
    restart on slices.butt, screen.size

    await next_draw()
    (branches, core) = (survey.tree.rolled_branches(@roll), core_outline(@trunk.bark))
    log = RolledLog { species: survey.species, roll: @roll, bark: @trunk.bark, branches, core }
    paint_end(document.element("canvas#old-end"), log, slices.butt, @pieces)
  }

  <div class="old-plan">
    <canvas
      id="old-end"
      width="100"
      height="100"
      role="img"
      aria-label="The end of the log, with the old sawyer's {@pieces.size} boards on it"
    ></canvas>
    <div>
      <p>"At a roll of "<b>"{@roll}°"</b>", these boards would have filled all three orders."</p>
      <OldBoards pieces={@pieces} orders={book.orders}/>
      <p class="muted">"Left and top are in centimeters from the middle of the dial."</p>
      for position, order in book.orders key position {
        <p>
          <b class="purpose"><OrderTag position={position}/>{order.purpose}</b>
          <Terms order={order}/>
        </p>
      }
    </div>
  </div>
}

data Line { number: Int, place: Text, size: Text, length: Text, grade: Text }
Line is fields.Fields

view OldBoards(pieces: List<Piece>, orders: Orders) {
  live outcomes = takings_of(pieces, orders).outcomes
  live lines = List.filled_by(pieces.size, index => {
    piece = pieces[index]
    Line {
      number: index + 1,
      place: "{piece.board.left}, {piece.board.top}",
      size: "{piece.board.width} × {piece.board.height}",
      length: "{piece.run.length()} cm",
      grade: piece.grade.label,
    }
  })

  live columns = [
    column("number", "Board", sortable: false),
    column("place", "Left, top", sortable: false),
    column("size", "Size", sortable: false),
    column("length", "Length", sortable: false),
    column("grade", "Grade", sortable: false),
  ]

  live table = data_table.table(@lines, line => "{line.number}", @columns)

  <data_table.Table table={@table} label="The old sawyer's boards" cards={false}>
    view cell(line, field) {
      match field {
        "number" => <BoardCell outcomes={@outcomes} board={line.number - 1}>
          <NumberDisk number={line.number}/>
        </BoardCell>
        "grade" => <GradeBadge piece={pieces[line.number - 1]}/>
        else => "{@table.cell_text(line, field)}"
      }
    }
  </data_table.Table>
}
