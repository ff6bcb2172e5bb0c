// Each channel runs from 0 to 255.
pub data Color { r: F64, g: F64, b: F64 }
pub Color is vector

pub fn rgb(hex: Int) -> Color {
  Color { r: F64((hex >> 16) & 255), g: F64((hex >> 8) & 255), b: F64(hex & 255) }
}

pub fn Color.blend(self, other: Color, share: F64) -> Color { self + (other - self) * share }

pub fn Color.css(self, opacity: F64 = 1.0) -> Text {
  "rgb({@r.round()} {@g.round()} {@b.round()} / {opacity})"
}

// Rises smoothly from 0 to 1 as `value` goes from `low` to `high`.
pub fn ramp(low: F64, high: F64, value: F64) -> F64 {
  if value <= low { return 0.0 }
  if value >= high { return 1.0 }
  share = (value - low) / (high - low)
  share * share * (3.0 - 2.0 * share)
}
