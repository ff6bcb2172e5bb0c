// The lumber, laid out side by side, each board as it lay in the log.
import browser
import icons { Icon }
import ./faces
import ./paint/laid_out { row_margin, row_span }
import ./paint/pen { fresh_pen }
import ./rules/lumber { Piece }
import ./screen
import ./survey
import ./words { GradeBadge, NumberDisk, knot_words, money, name_of }

pub view LumberList() {
  var is_turned = false

  <section class="lumber" aria-label="The lumber">
    <header>
      <h2>"The lumber"</h2>
      <p class="muted">"An arrow marks each knot, even one that's buried or on another side."</p>
      <button aria-pressed={@is_turned} on.click={@is_turned = not @is_turned}>
        <Icon name={icons.flip_horizontal_2}/>"Turn them over"
      </button>
    </header>
    <ol>
      for index, piece in survey.pieces key index {
        <LaidOut index={index} piece={piece} is_turned={@is_turned}/>
      }
    </ol>
  </section>
}

view LaidOut(index: Int, piece: Piece, is_turned: Bool) {
  var canvas: HTMLCanvasElement? = none
  live height = piece.board.breadth() + row_margin
  live is_ready = index < faces.ready.size

  task repaint {
    restart on is_turned, @is_ready, @canvas, screen.size

    seen = faces.ready.get(index) else return
    is_flat = piece.board.width >= piece.board.height
    image = if is_turned {
      await faces.picture_face(piece, if is_flat { :bottom } else { :left })
    } else if is_flat {
      seen.top
    } else {
      seen.right
    }

    pen = fresh_pen(@canvas else return, F64(row_span), F64(@height)) else return
    laid_out.paint_face(pen, piece, image)
    laid_out.paint_end(pen, piece, seen.end, is_turned)
    laid_out.paint_knot_marks(pen, piece)
  }

  <li>
    <div>
      <h3>
        <NumberDisk number={index + 1}/>
        <span class="name">{name_of(piece)}</span>
        <span class="price">{money(piece.dollars)}</span>
      </h3>
      <p><GradeBadge piece={piece}/>" {piece.run.length()} cm, {knot_words(piece)}"</p>
    </div>
    <canvas
      width={row_span}
      height={@height}
      role="img"
      aria-label="The grain of board {index + 1}"
      on.mount={@canvas = element}
    ></canvas>
  </li>
}
