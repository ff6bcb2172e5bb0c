// Pictures of the log cut across, for any view that shows its wood.
import browser
import worker
import ./mill
import ./paint/log_end { CrossCut }
import ./paint/pen { image_of }
import ./survey
import ./wood/pictures { slice_picture }

live at_butt = picture_at(0)
live inside = picture_at(mill.depth, is_wanted: mill.depth > 0)

pub live butt = CrossCut { depth: 0, image: @at_butt.image }

// The slice that "Look inside" is at.
pub live looked_at = if mill.depth == 0 {
  @butt
} else {
  CrossCut { depth: mill.depth, image: @inside.image }
}

// A rough picture keeps up with the slider, and a sharp one follows when that rests.
helper picture_at(depth: Int, is_wanted: Bool = true) {
  pub var image: OffscreenCanvas? = none

  task picture_slice {
    run while is_wanted
    restart on mill.number, depth

    (grain, z) = (survey.grain, F64(depth) + 0.5)
    @image = image_of(slice_picture(grain, z, 200))
    await sleep(120ms)
    sharp = await worker.run(() => slice_picture(grain, z, 1100)) else return
    @image = image_of(sharp)
  }
}
