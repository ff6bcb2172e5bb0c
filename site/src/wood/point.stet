// Places in the log, in centimeters. Seen from the butt, x is to the right and y is down.

pub data Point { x: F64 = 0.0, y: F64 = 0.0 }
pub Point is vector

// z is the distance from the butt.
pub data Point3 { x: F64 = 0.0, y: F64 = 0.0, z: F64 = 0.0 }
pub Point3 is vector

// Angles are in radians, and go clockwise from the right.
pub fn toward(angle: F64) -> Point { Point { x: angle.cos(), y: angle.sin() } }

pub fn Point.length(self) -> F64 { @dot(self).sqrt() }

pub fn Point.angle(self) -> F64 { @y.atan2(@x) }

pub fn Point.dot(self, other: Point) -> F64 { @x * other.x + @y * other.y }

// Turns the point about the origin, by the angle that `turn` points toward.
pub fn Point.turned(self, turn: Point) -> Point {
  Point { x: @x * turn.x - @y * turn.y, y: @x * turn.y + @y * turn.x }
}

pub fn Point.at_depth(self, z: F64) -> Point3 { Point3 { x: @x, y: @y, z } }

pub fn Point3.across(self) -> Point { Point { x: @x, y: @y } }

pub fn Point3.dot(self, other: Point3) -> F64 { @x * other.x + @y * other.y + @z * other.z }

pub fn Point3.length(self) -> F64 { @dot(self).sqrt() }

pub fn mix(from: F64, to: F64, share: F64) -> F64 { from + (to - from) * share }

pub fn whole(number: F64) -> Int { number.round().to_int() else panic("the number is finite") }
