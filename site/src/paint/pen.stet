// What all the drawings share.
import browser
import math { pi, tau }
import /site/src/wood/pictures { Picture }
import /site/src/wood/point { Point, whole }

pub type Pen = CanvasRenderingContext2D

// Wipes the canvas, gives it a pixel for each of the screen's, and scales its pen so that it's
// `width` by `height` units.
pub fn fresh_pen(canvas: HTMLCanvasElement, width: F64, height: F64) -> Pen? {
  pen = try canvas.get_context("2d")
  scale = max(1.0, F64(canvas.client_width) * window.device_pixel_ratio) / width
  canvas.width = whole(width * scale)
  canvas.height = whole(height * scale)
  pen.scale(scale, scale)
  pen.line_join = :round
  pen.text_align = :center
  pen.text_baseline = :middle
  pen.image_smoothing_quality = :medium
  pen
}

// Makes a picture into something that a pen can draw.
pub fn image_of(picture: Picture) -> OffscreenCanvas {
  image = OffscreenCanvas(picture.width, picture.height)
  pen = image.get_context("2d") else panic("a new canvas has a 2D context")
  pen.put_image_data(ImageData(Uint8ClampedArray(picture.bytes), picture.width), 0, 0)
  image
}

pub fn trace_line(pen: Pen, points: [Point]) {
  pen.begin_path()
  for point in points { pen.line_to(point.x, point.y) }
}

pub fn trace_polygon(pen: Pen, corners: [Point]) {
  trace_line(pen, corners)
  pen.close_path()
}

pub fn trace_circle(pen: Pen, middle: Point, radius: F64) {
  pen.begin_path()
  pen.arc(middle.x, middle.y, radius, 0, tau)
}

pub fn trace_cone(pen: Pen, start: Point, start_radius: F64, tip: Point, tip_radius: F64) {
  angle = (tip - start).angle()
  pen.begin_path()
  pen.arc(start.x, start.y, start_radius, angle + pi / 2.0, angle - pi / 2.0)
  pen.arc(tip.x, tip.y, tip_radius, angle - pi / 2.0, angle + pi / 2.0)
  pen.close_path()
}

pub fn fill(pen: Pen, color: Str) {
  pen.fill_style = color
  pen.fill()
}

pub fn stroke(pen: Pen, color: Str, width: F64, dash: F64 = 0.0) {
  pen.stroke_style = color
  pen.line_width = width
  pen.set_line_dash([dash, dash * 0.8])
  pen.stroke()
}

// Browsers space tiny letters badly, so this writes large ones and scales them down.
pub fn write(pen: Pen, text: Str, at: Point, size: F64, color: Str) {
  pen.save()
  pen.translate(at.x, at.y)
  pen.scale(size / 20.0, size / 20.0)
  pen.font = "600 20px system-ui, sans-serif"
  pen.fill_style = color
  pen.fill_text(text, 0, 1)
  pen.restore()
}
