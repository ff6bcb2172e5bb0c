// The saw's one pass down the log, as something to watch. The log is already sawn when it starts.
import browser
import ./faces
import ./mill
import ./paint/camera
import ./paint/frame_saw
import ./paint/pen { Pen, image_of }
import ./paint/solids
import ./screen
import ./survey
import ./wood/color { ramp, rgb }
import ./wood/pictures { slice_picture }
import ./wood/point { whole }
import ./wood/shape { log_length }

// These are in seconds. The blades run for a moment before they bite.
const bite_at = 0.7
const through_at = 4.7
const done_at = 6.0

const widest_spread = 0.75

// The saw's frame needs this many more centimeters above the log.
const headroom = 18.0

var seconds = done_at

pub live is_running = @seconds < done_at

// Whether this tab has sawn the log since it last opened it.
pub var is_fresh = false

pub fn start() {
  @is_fresh = true
  if not Window.matches_media("(prefers-reduced-motion: reduce)") { @seconds = 0.0 }
}

pub fn skip() { @seconds = done_at }

task leave_with_the_log {
  restart on mill.number

  @is_fresh = false
  skip()
}

task advance {
  run while @is_running

  var last_frame = await Window.next_frame()
  loop {
    now = await Window.next_frame()

    // A hidden tab gets no frames, so a long gap counts as a short one.
    @seconds += min(now - last_frame, 250.0) / 1000.0
    last_frame = now
  }
}

fn paint(canvas: HTMLCanvasElement) {
  pen = camera.long_pen(canvas, margin: headroom) else return
  share = ((@seconds - bite_at) / (through_at - bite_at)).clamp(0.0, 1.0)
  depth = whole(share * F64(log_length))
  if depth < log_length { paint_uncut(pen, depth) }

  boards = mill.setup.plan.boards
  pen.global_alpha = 1.0 - ramp(through_at, through_at + 0.4, @seconds)
  frame_saw.paint_saw(pen, boards, F64(depth), @seconds)
  pen.global_alpha = 1

  (wood, spread) = (rgb(survey.species.spring), widest_spread * ramp(through_at, done_at, @seconds))
  for index in camera.far_to_near(boards, spread: spread) {
    frame_saw.paint_sawn(pen, survey.pieces[index], faces.ready.get(index), wood, depth, spread)
  }

  if 0 < depth < log_length {
    frame_saw.paint_sawdust(pen, F64(depth), @seconds, rgb(survey.species.sap))
  }
}

fn paint_uncut(pen: Pen, depth: Int) {
  frame_saw.paint_uncut(pen, solids.hoops_from(survey.trunk.bark, depth), rgb(survey.species.bark))
  cut_end = image_of(slice_picture(survey.grain, F64(depth), 150))
  solids.drape_slice(pen, cut_end, mill.roll, F64(depth))
}

pub view SawingView() {
  task repaint {
    restart on @seconds, faces.ready.size, screen.size

    await next_draw()
    paint(document.element("canvas#saw"))
  }

  <canvas
    id="saw"
    width="430"
    height="178"
    role="img"
    aria-label={
      if @is_running { "The saw going down the log" } else { "The sawn boards, spread apart" }
    }
  ></canvas>
}
