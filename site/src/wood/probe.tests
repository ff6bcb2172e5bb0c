// Finds the wood at a place on the carriage. It has its own arithmetic for undoing a roll, so that
// a slip in the pictures' isn't repeated here.
import ./color { Color }
import ./grain { Grain }
import ./point { Point }

// Where a point of the rolled log was as the tree grew.
pub fn unrolled(roll: Int, x: F64, y: F64) -> Point {
  (distance, angle) = (x.hypot(y), y.atan2(x) - F64(roll).to_radians())
  Point { x: distance * angle.cos(), y: distance * angle.sin() }
}

// It's none outside the log. No channel is brighter than a screen can show.
pub fn wood_at(grain: Grain, roll: Int, x: F64, y: F64, z: F64) -> Color? {
  color = try grain.color_at(grain.layer(z), unrolled(roll, x, y))
  Color { r: min(color.r, 255.0), g: min(color.g, 255.0), b: min(color.b, 255.0) }
}
