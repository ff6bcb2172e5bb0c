// The end of the log, where the boards are chalked.
import browser
import ./complaints
import ./drags
import ./grips { Grip, grip_at }
import ./inspector { enter_typed_size }
import ./keys
import ./mill
import ./paint/log_end { RolledLog, paint_end }
import ./pick
import ./screen
import ./slices
import ./survey
import ./wood/point { Point }
import ./wood/tree { core_outline, outline }

// A finger can slip this far as it taps, which on a phone is a few centimeters of log. A move
// that's as small, but is meant, takes longer.
const tap_pixels = 10.0
const tap_milliseconds = 300.0

live core = core_outline(survey.trunk.bark)

// Where the end of the log is in the window, in pixels.
data Frame { middle: Point, pixels_per_cm: F64 }

fn frame_now() -> Frame {
  box = document.element("canvas#end").get_bounding_client_rect()
  middle = Point { x: box.left + box.width / 2.0, y: box.top + box.width / 2.0 }
  Frame { middle, pixels_per_cm: box.width / log_end.end_span }
}

fn Frame.point_under(self, event: PointerEvent) -> Point {
  (Point { x: event.client_x, y: event.client_y } - @middle) / @pixels_per_cm
}

// Where the pointer is on the end of the log, whichever element heard the event.
pub fn point_on_end(event: PointerEvent) -> Point { frame_now().point_under(event) }

// A drag is measured against where the end was at the press. So it goes as far as the pointer does,
// even if the page scrolls meanwhile.
data Press { frame: Frame, time_stamp: F64 }

fn grip_under(event: PointerEvent) -> Grip {
  wood = outline(survey.trunk.bark, mill.depth)
  slack = if event.touch { 3.0 } else { 1.5 }
  grip_at(point_on_end(event), mill.setup.plan, pick.index, wood, slack)
}

fn cursor_for(grip: Grip) -> Literal {
  match grip {
    :rolling => "grab"
    :drawing => "crosshair"
    :moving(_) | :carrying(_, _) => "move"
    :stretching(_, corner, anchor) => if (corner.0 < anchor.0) == (corner.1 < anchor.1) {
      "nwse-resize"
    } else {
      "nesw-resize"
    }
  }
}

pub view EndView() {
  var hovered = Grip.drawing
  var pressed: Press? = none

  task repaint {
    restart on mill.setup, pick.index, slices.looked_at, screen.size

    await next_draw()
    log = RolledLog {
      species: survey.species,
      roll: mill.roll,
      bark: survey.trunk.bark,
      branches: survey.branches,
      core: @core,
    }

    canvas: HTMLCanvasElement = document.element("canvas#end")
    paint_end(canvas, log, slices.looked_at, survey.pieces, selected: pick.piece)
  }

  fn press(event: PointerEvent) {
    if event.button != 0 { return }
    enter_typed_size()
    drags.begin(grip_under(event), event.id, point_on_end(event))
    if drags.hold?.pointer == event.id {
      @pressed = Press { frame: frame_now(), time_stamp: event.time_stamp }
    }
  }

  fn follow(event: PointerEvent) {
    if drags.hold is none { @hovered = grip_under(event) }
    Press { frame, time_stamp } = @pressed else return
    may_be_tap = event.touch and event.time_stamp - time_stamp < tap_milliseconds
    slip = if may_be_tap { tap_pixels / frame.pixels_per_cm } else { 0.0 }
    drags.move_to(event.id, frame.point_under(event), slip)

    is_drawing_in_vain = drags.hold?.grip == :drawing and pick.index is none
    if is_drawing_in_vain and mill.setup.plan.is_full() { complaints.saw_is_full() }
  }

  // A tap's click goes to whatever is under the finger as it's lifted, which may now be the rack.
  fn has_page_moved() -> Bool { @pressed?.frame != frame_now() }

  <section class="end-view" aria-label="The end of the log">
    <canvas
      id="end"
      width="100"
      height="100"
      role="img"
      tabindex="-1"
      aria-label="The end of the log, with {survey.pieces.size.with_noun("board", "boards")} on it"
      style.cursor={cursor_for(drags.hold?.grip else @hovered)}
      on.pointerdown={press(event)}
      on.pointermove={follow(event)}
      on.pointerup={if drags.hold?.pointer == event.id { drags.finish() }}
      on.touchend={if has_page_moved() { event.prevent_default() }}
      on.pointercancel={drags.cancel()}
      on.lostpointercapture={if drags.hold?.pointer == event.id { drags.cancel() }}
    ></canvas>
    <div class="slider" on.keydown={keys.keep_arrows(event)}>
      <label for="roll">"Roll"</label>
      // The key ends a drag that began on another log.
      <input
        key={mill.number}
        id="roll"
        type="range"
        min="0"
        max="359"
        value={mill.roll}
        on.input={drags.slide_roll_to(value)}
        on.change={drags.finish()}
        on.pointercancel={drags.cancel()}
      />
      <output>"{mill.roll}°"</output>
    </div>
  </section>
}
