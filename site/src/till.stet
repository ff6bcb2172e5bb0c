// What the boards on the log are worth, and the button that saws it.
import widgets/dialog
import ./mill
import ./rules/ranks { Rank, next_rank, rank_for }
import ./sawing
import ./words { money }

pub view Till() {
  <footer class="till">
    <strong id="total">{money(mill.dollars)}</strong>
    <Standing/>
    <button class="primary" disabled={mill.pieces.is_empty()} on.click={await saw()}>
      "Saw the log"
    </button>
  </footer>
}

fn saw() {
  boards = mill.pieces.size.with_noun("board", "boards")
  detail = "You get one try. It will be cut into {boards}, worth {money(mill.dollars)}."
  if await dialog.confirm("Saw the log?", detail: detail, accept: "Saw it", decline: "Not yet") {
    mill.saw()
    sawing.start()
    Window.scroll_to("top")
  }
}

pub view Standing() {
  rank = rank_for(mill.dollars)

  <div class="standing">
    <p>
      <b>{rank.title}</b>
      <span class="stars" role="img" aria-label="{Int(rank)} of {Int(Rank.master)} stars">
        {"★".repeat(Int(rank))}
        <span>{"★".repeat(Int(Rank.master) - Int(rank))}</span>
      </span>
    </p>
    <small>
      if next_rank(mill.dollars) is some(next) {
        "{money(next.dollars - mill.dollars)} short of {next.title}"
      } else {
        "There's no higher rank."
      }
    </small>
  </div>
}
