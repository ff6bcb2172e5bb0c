// The end of the log, where the boards are chalked.
import browser
import worker
import ./mill
import ./paint/log_end
import ./paint/pen { image_of }
import ./wood/pictures { slice_picture }

var slice_image: OffscreenCanvas? = none

// A rough picture keeps up with the slider, and a sharp one follows when that rests.
task picture_slice {
  restart on mill.number, mill.depth

  (grain, z) = (mill.grain, F64(mill.depth) + 0.5)
  @slice_image = image_of(slice_picture(grain, z, 200))
  await sleep(120ms)
  sharp = await worker.run(() => slice_picture(grain, z, 1100)) else return
  @slice_image = image_of(sharp)
}

fn paint(canvas: HTMLCanvasElement) {
  pen = log_end.end_pen(canvas) else return
  log_end.paint_dial(pen, mill.roll)
  log_end.paint_trunk_behind(pen, mill.trunk.bark, mill.species, mill.depth)
  if @slice_image is some(image) { log_end.paint_slice(pen, image, mill.roll) }
  log_end.paint_knot_shadows(pen, mill.branches)
  log_end.paint_core(pen, mill.trunk.bark)
}

pub view EndView() {
  task repaint {
    restart on mill.roll, @slice_image

    await next_draw()
    paint(document.element("canvas#end"))
  }

  <section class="end-view" aria-label="The end of the log">
    <canvas id="end" width="1200" height="1200" role="img" aria-label="The end of the log"></canvas>
    <label class="slider">
      <span>"Roll"</span>
      <input type="range" min="0" max="359" value={mill.roll} on.input={mill.roll_to(value)}/>
      <output>"{mill.roll}°"</output>
    </label>
    <label class="slider">
      <span>"Look inside"</span>
      <input type="range" min="0" max="399" value={mill.depth} on.input={mill.look_at(value)}/>
      <output>"{mill.depth} cm"</output>
    </label>
  </section>
}
