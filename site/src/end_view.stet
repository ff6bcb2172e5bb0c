// The end of the log, where the boards are chalked.
import browser
import ./drags
import ./grips { Grip }
import ./keys
import ./mill
import ./paint/log_end { RolledLog, paint_end }
import ./pick
import ./presses
import ./screen
import ./slices
import ./survey
import ./wood/tree { core_outline }

live core = core_outline(survey.trunk.bark)

fn cursor_for(grip: Grip) -> Literal {
  match grip {
    :rolling => "grab"
    :drawing => "crosshair"
    :moving(_) | :carrying(_, _) => "move"
    :stretching(_, corner, anchor) => if (corner.0 < anchor.0) == (corner.1 < anchor.1) {
      "nwse-resize"
    } else {
      "nesw-resize"
    }
  }
}

pub view EndView() {
  var hovered = Grip.drawing

  task repaint {
    restart on mill.setup, pick.index, slices.looked_at, screen.size

    await next_draw()
    log = RolledLog {
      species: survey.species,
      roll: mill.roll,
      bark: survey.trunk.bark,
      branches: survey.branches,
      core: @core,
    }

    canvas: HTMLCanvasElement = document.element("canvas#end")
    paint_end(canvas, log, slices.looked_at, survey.pieces, selected: pick.piece)
  }

  fn follow(event: PointerEvent) {
    if drags.hold is none { @hovered = presses.grip_under(event) }
    presses.move_from_end(event)
  }

  <section class="end-view" aria-label="The end of the log">
    <canvas
      id="end"
      width="100"
      height="100"
      role="img"
      tabindex="-1"
      aria-label="The end of the log, with {survey.pieces.size.with_noun("board", "boards")} on it"
      style.cursor={cursor_for(drags.hold?.grip else @hovered)}
      on.pointerdown={presses.press_end(event)}
      on.pointermove={follow(event)}
      on.touchend={if presses.should_drop_click() { event.prevent_default() }}
    ></canvas>
    <div class="slider" on.keydown={keys.keep_arrows(event)}>
      <label for="roll">"Roll"</label>
      // The key replaces the slider for each log, which ends a drag that began on another.
      <input
        key={mill.number}
        id="roll"
        type="range"
        min="0"
        max="359"
        value={mill.roll}
        on.input={drags.slide_roll_to(value)}
        on.change={drags.finish()}
      />
      <output>"{mill.roll}°"</output>
    </div>
  </section>
}
