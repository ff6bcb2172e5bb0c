import icons { Icon }
import widgets/dialog
import widgets/toasts
import widgets/tooltips
import ./edits
import ./end_view { EndView }
import ./help { HelpButton }
import ./inspector { Inspector }
import ./keys
import ./log_picker { LogPicker }
import ./long_view { LongView }
import ./mill
import ./outfeed { Outfeed }
import ./rack { Rack }
import ./tally { Tally }
import ./till { Till }

view Page() {
  <div class="mill dark" on.keydown={keys.press(event)}>
    <header id="top">
      <hgroup>
        <h1>"Boards from a Crooked Log"</h1>
        <p>"One fine trunk from the logjam, and one try at it."</p>
      </hgroup>
      if not mill.is_sawn { <PlanButtons/> }
      <LogPicker/>
      <HelpButton/>
    </header>
    if mill.is_sawn { <Outfeed key={mill.number}/> } else { <Bench/> }
    <dialog.ConfirmDialog/>
    <toasts.ToastList/>
    <tooltips.Tooltips/>
  </div>
}

view PlanButtons() {
  <div class="plan-buttons">
    <button class="ghost" disabled={not mill.can_undo} on.click={mill.go_back()}>
      <Icon name={icons.undo_2}/>"Undo"
    </button>
    <button class="ghost" disabled={not mill.can_redo} on.click={mill.go_forward()}>
      <Icon name={icons.redo_2}/>"Redo"
    </button>
    <button class="ghost" disabled={mill.pieces.is_empty()} on.click={edits.clear()}>
      <Icon name={icons.eraser}/>"Wipe off"
    </button>
  </div>
}

view Bench() {
  <main class="bench">
    <Rack/>
    <EndView/>
    <div class="side-panel">
      <LongView/>
      <Inspector/>
      <Tally/>
      <Till/>
    </div>
  </main>
}
