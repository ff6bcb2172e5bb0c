// What the boards on the log are worth, and the button that saws it.
import widgets/dialog
import widgets/toasts
import ./mill
import ./sawing
import ./standing { Standing }
import ./survey
import ./words { money }

pub view Till() {
  <footer class="till">
    <strong id="total">{money(survey.dollars)}</strong>
    <Standing/>
    <button class="primary" disabled={survey.pieces.is_empty()} on.click={await saw()}>
      "Saw the log"
    </button>
  </footer>
}

// Another tab may change the log, or saw it, while the question is open.
fn saw() {
  (log, shown) = (mill.number, mill.setup)
  boards = survey.pieces.size.with_noun("board", "boards")
  bonuses = survey.takings.bonuses()
  with_bonuses = if bonuses > 0 { ", including {money(bonuses)} in bonuses" } else { "" }
  detail =
    "You get one try. It will be cut into {boards}, worth {money(survey.dollars)}{with_bonuses}."
  is_agreed =
    await dialog.confirm("Saw log {log}?", detail: detail, accept: "Saw it", decline: "Not yet")
  if not is_agreed { return }
  if mill.saw(log, shown) {
    sawing.start()
    Window.scroll_to("top")
  } else if mill.is_sawn {
    toasts.show("This log has already been sawn, in another tab.")
  } else {
    toasts.show("The plan has changed since you were asked, so the log wasn't sawn.")
  }
}
