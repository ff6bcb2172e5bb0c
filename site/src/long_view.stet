// The whole length of the log, with the boards running through it.
import browser
import ./keys
import ./mill
import ./paint/camera
import ./paint/solids
import ./paint/xray
import ./pick
import ./screen
import ./slices
import ./survey
import ./wood/point { whole }

live hoops = solids.hoops_from(survey.trunk.bark, 0)

fn paint(canvas: HTMLCanvasElement) {
  pen = camera.long_pen(canvas) else return
  xray.paint_ruler(pen)
  xray.paint_far_wall(pen, @hoops)
  xray.paint_boards(pen, survey.pieces, pick.index is not none)
  xray.paint_branches(pen, survey.branches)
  xray.paint_near_wall(pen, @hoops)
  if slices.looked_at.image is some(image) {
    pen.global_alpha = if survey.pieces.is_empty() { 0.95 } else { 0.4 }
    solids.drape_slice(pen, image, mill.roll, F64(mill.depth))
    pen.global_alpha = 1
  }

  if pick.piece is some(piece) { xray.paint_pick(pen, piece) }
  xray.paint_cursor(pen, solids.hoop_at(survey.trunk.bark, mill.depth))
}

pub view LongView() {
  var is_held = false

  task repaint {
    restart on mill.setup, pick.index, slices.looked_at, screen.size

    await next_draw()
    paint(document.element("canvas#long"))
  }

  fn follow(event: PointerEvent) {
    if @is_held {
      mill.look_at(whole(camera.depth_under(event.x / event.width * camera.long_span)))
    }
  }

  <section class="long-view" aria-label="Inside the log">
    <canvas
      id="long"
      width="430"
      height="160"
      role="img"
      aria-label="The log from the side, with the boards and knots inside it"
      on.pointerdown={
        @is_held = event.button == 0
        follow(event)
      }
      on.pointermove={follow(event)}
      on.pointerup={@is_held = false}
      on.pointercancel={@is_held = false}
      on.lostpointercapture={@is_held = false}
    ></canvas>
    <div class="slider" on.keydown={keys.keep_arrows(event)}>
      <label for="depth">"Look inside"</label>
      // The key replaces the slider for each log, which ends a drag that began on another.
      <input
        key={mill.number}
        id="depth"
        type="range"
        min="0"
        max="399"
        value={mill.depth}
        on.input={mill.look_at(value)}
      />
      <output>"{mill.depth} cm"</output>
    </div>
  </section>
}
