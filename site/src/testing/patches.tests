// Compares the grain that's drawn on a canvas with the wood that it should show.
import test_tabs { BrowserTab, css }
import /site/src/wood/grain { Grain }
import /site/src/wood/point { Point, Point3 }
import /site/src/wood/probe { wood_at }

// A rectangle of wood in a log that's been rolled, as a corner and two edges.
pub data Wood { roll: Int, corner: Point3, along: Point3, across: Point3 }

// The same corner and edges on a canvas, in centimeters. The canvas is `span` of those wide.
pub data Drawn { canvas: Text, span: F64, corner: Point, along: Point, across: Point }

// It's sampled at `columns` places along and `rows` across. `light` is less than 1 in the shade.
pub data Patch { wood: Wood, drawn: Drawn, columns: Int, rows: Int, light: F64 = 1.0 }

// The place in the log that a point of the canvas should show.
fn Patch.place_at(self, point: Point) -> Point3 {
  (at, along, across) = (point - @drawn.corner, @drawn.along, @drawn.across)
  area = along.x * across.y - along.y * across.x
  @wood.corner
    + @wood.along * ((at.x * across.y - at.y * across.x) / area)
    + @wood.across * ((along.x * at.y - along.y * at.x) / area)
}

// A pixel can cover several rings, so this takes the wood at 16 points in it.
fn Patch.green_in(self, grain: Grain, pixel: Point, pixels_per_cm: F64) -> F64 {
  var green = 0.0
  for point in 0..16 {
    offset = Point { x: F64(point % 4) + 0.5, y: F64(point / 4) + 0.5 } / 4.0
    at = @place_at((pixel + offset) / pixels_per_cm)
    color = wood_at(grain, @wood.roll, at.x, at.y, at.z) else panic("the patch is in the wood")
    green += color.g * @light / 16.0
  }

  green
}

// The average difference in green between the sampled pixels and the wood that each should show.
pub fn Patch.mismatch(self, tab: BrowserTab, grain: Grain, pixel_ratio: F64 = 1.0) -> F64 {
  canvas = css(@drawn.canvas)
  pixels_per_cm = tab.bounding_box(canvas).width.round() * pixel_ratio / @drawn.span
  var total = 0.0
  for column in 1..=@columns {
    for row in 1..=@rows {
      along = @drawn.along * (F64(column) / F64(@columns + 1))
      across = @drawn.across * (F64(row) / F64(@rows + 1))
      aim = (@drawn.corner + along + across) * pixels_per_cm
      pixel = Point { x: aim.x.floor(), y: aim.y.floor() }
      seen = tab.color_at(canvas, (pixel.x + 0.5) / pixel_ratio, (pixel.y + 0.5) / pixel_ratio)
      total += (F64(seen.g) - @green_in(grain, pixel, pixels_per_cm)).abs()
    }
  }

  total / F64(@columns * @rows)
}
