// The list of boards, with what each would be once it's sawn.
import fields
import extra/data_table { column }
import ./pick
import ./rules/bark { mm_per_cm }
import ./rules/grades { Grade }
import ./rules/lumber { Piece }
import ./survey
import ./wood/shape { log_length }
import ./words { BoardCell, GradeBadge, NumberDisk, money, name_of }

// These are what the columns sort by.
data Line { number: Int, length: Int, grade: Int, dollars: Int }
Line is fields.Fields

live lines = List.filled_by(survey.pieces.size, index => {
  piece = survey.pieces[index]
  Line {
    number: index + 1,
    length: piece.run.length(),
    grade: if piece.is_firewood() { Grade.all.size } else { Int(piece.grade) },
    dollars: piece.dollars,
  }
})

pub view Tally() {
  live columns = [
    column("number", "Board"),
    column("length", "Length"),
    column("grade", "Grade"),
    column("dollars", "Price", numeric: true),
  ]

  live table = data_table.table(@lines, line => "{line.number}", @columns, is_paged: false)

  <data_table.Table
    table={@table}
    label="Boards"
    class="tally"
    cards={false}
    empty="No boards yet. Drag one from the rack onto the log, or draw your own on the wood."
  >
    view cell(line, field) {
      piece = survey.pieces.get(line.number - 1) else return
      match field {
        "number" => <BoardCell outcomes={survey.takings.outcomes} board={line.number - 1}>
          <BoardButton number={line.number} piece={piece}/>
        </BoardCell>
        "length" => <span class="usable"><RunBar piece={piece}/>"{line.length} cm"</span>
        "grade" => <GradeBadge piece={piece}/>
        else => "{money(line.dollars)}"
      }
    }
  </data_table.Table>
}

view BoardButton(number: Int, piece: Piece) {
  <button
    class="plain row-link"
    aria-label="Board {number}, {name_of(piece)}"
    aria-current={pick.index == number - 1}
    on.click={pick.set(number - 1)}
  >
    <NumberDisk number={number}/>
    {name_of(piece)}
  </button>
}

// The whole log from left to right, with the part that's kept and the knots in it.
view RunBar(piece: Piece) {
  <svg class="run-bar" viewBox="0 0 {log_length} 44" aria-hidden="true">
    <rect class="lost" y="17" width={log_length} height="10"/>
    <rect class="kept" x={piece.run.start} width={piece.run.length()} height="44" rx="6"/>
    for i, knot in piece.knots key i {
      <circle class.dead={knot.is_dead} cx={piece.crossing_of(knot).z / mm_per_cm} cy="22" r="12"/>
    }
  </svg>
}
