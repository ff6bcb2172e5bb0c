import browser
import icons { Icon }
import notices
import widgets/dialog
import widgets/toasts
import widgets/tooltips
import ./edits
import ./end_view { EndView }
import ./help { HelpButton }
import ./history
import ./inspector { Inspector }
import ./keys
import ./log_picker { LogPicker }
import ./long_view { LongView }
import ./mill
import ./order_list { OrderList }
import ./outfeed { Outfeed }
import ./presses
import ./rack { Rack }
import ./rules/yard { Yard }
import ./saves
import ./screen
import ./survey
import ./tally { Tally }
import ./till { Till }

// No log is sawn until the sawyer has said yes, and only to the till's own question.
claim before Yard.saw(_, _, _) { dialog.confirm returned true }
claim never uses Yard.saw except [till.saw]

// Only saves.stet writes to the browser's storage, and only as a log is changed, sawn or opened.
claim never uses Storage.set except [saves.set_up, saves.saw, saves.remember]
claim never uses Storage.set except [history.save, mill.saw, mill.open]

// Yard.new is only for the default that stands in while nothing is saved. Reading text makes a Yard
// too, which this doesn't cover.
claim never uses Yard.new except [saves.saved_yard]

view Page() {
  <div
    class="mill dark"
    class.tools-high={inspector.is_high and not mill.is_sawn}
    class.has-notice={not notices.all.is_empty()}
    on.mount={presses.watch()}
    on.keydown={keys.press(event)}
  >
    <header id="top">
      <hgroup>
        <h1>"Boards from a Crooked Log"</h1>
        <p>"One fine trunk from the logjam, and one try at it."</p>
      </hgroup>
      <PlanButtons/>
      <LogPicker/>
      <HelpButton/>
    </header>
    if mill.is_sawn { <Outfeed key={mill.number}/> } else { <Bench/> }
    <dialog.ConfirmDialog/>
    <toasts.ToastList/>
    <tooltips.Tooltips/>
  </div>
}

// On a sawn log these are hidden but keep their room, so that the log picker holds still.
view PlanButtons() {
  <div class="plan-buttons" class.unseen={mill.is_sawn}>
    <button class="ghost" disabled={not history.can_undo} on.click={history.go_back()}>
      <Icon name={icons.undo_2}/><span>"Undo"</span>
    </button>
    <button class="ghost" disabled={not history.can_redo} on.click={history.go_forward()}>
      <Icon name={icons.redo_2}/><span>"Redo"</span>
    </button>
    <button class="ghost" disabled={survey.pieces.is_empty()} on.click={edits.clear()}>
      <Icon name={icons.eraser}/><span>"Wipe off"</span>
    </button>
  </div>
}

view Bench() {
  var least_height = 0.0

  // A page that got shorter while it was scrolled to its foot would jump under the pointer. So the
  // bench keeps as much of its height as is in sight, or above that.
  task hold_still {
    restart on mill.number, screen.size

    @least_height = 0.0
    await next_draw()
    loop {
      box = document.element("main.bench").get_bounding_client_rect()
      @least_height = min(box.height, F64(Window.size().1) - box.top)
      await Window.wait_for(["scroll"])
    }
  }

  <main class="bench" style.min-height="{@least_height}px">
    <div class="supplies"><OrderList/><Rack/></div>
    <EndView/>
    <div class="side-panel">
      <LongView/>
      <Inspector/>
      <Tally/>
      <Till/>
    </div>
  </main>
}
