import icons { Icon }
import widgets/dialog
import widgets/toasts
import widgets/tooltips
import ./edits
import ./end_view { EndView }
import ./inspector { Inspector }
import ./keys
import ./long_view { LongView }
import ./mill
import ./outfeed { Outfeed }
import ./rack { Rack }
import ./rules/lumber { total_dollars }
import ./tally { Tally }
import ./words { money }

view Page() {
  <div class="mill dark" on.keydown={keys.press(event)}>
    <header>
      <h1>"Boards from a Crooked Log"</h1>
      if not mill.is_sawn { <PlanButtons/> }
    </header>
    if mill.is_sawn { <Outfeed key={mill.number}/> } else { <Bench/> }
    <dialog.ConfirmDialog/>
    <toasts.ToastList/>
    <tooltips.Tooltips/>
  </div>
}

view PlanButtons() {
  <div class="plan-buttons">
    <button class="ghost" disabled={not mill.can_undo} on.click={mill.go_back()}>
      <Icon name={icons.undo_2}/>"Undo"
    </button>
    <button class="ghost" disabled={not mill.can_redo} on.click={mill.go_forward()}>
      <Icon name={icons.redo_2}/>"Redo"
    </button>
    <button class="ghost" disabled={mill.pieces.is_empty()} on.click={edits.clear()}>
      <Icon name={icons.eraser}/>"Wipe off"
    </button>
  </div>
}

fn saw() {
  boards = mill.pieces.size.with_noun("board", "boards")
  detail =
    "You get one try. It will be cut into {boards}, worth {money(total_dollars(mill.pieces))}."
  if await dialog.confirm("Saw the log?", detail: detail, accept: "Saw it", decline: "Not yet") {
    mill.saw()
  }
}

view Bench() {
  <main class="bench">
    <Rack/>
    <EndView/>
    <div class="side-panel">
      <LongView/>
      <Inspector/>
      <Tally/>
      <footer class="till">
        <p><strong id="total">{money(total_dollars(mill.pieces))}</strong></p>
        <button class="primary" disabled={mill.pieces.is_empty()} on.click={await saw()}>
          "Saw the log"
        </button>
      </footer>
    </div>
  </main>
}
