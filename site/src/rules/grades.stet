// A board's grade comes from the knots in it, and from nothing else.
import ./knots { Knot }

pub table Grade | label: Str {
  clear         | "Clear"
  select        | "Select"
  common        | "Common"
  rustic        | "Rustic"
}

fn points_for(knot: Knot) -> Int {
  if knot.is_dead { 2 } else { 1 }
}

table grade_for_points(points: Int) -> Grade {
  0     => :clear
  1..=2 => :select
  3..=5 => :common
  else  => :rustic
}

// The scale as the page's help gives it: a point for each knot, and another if it's dead.
pub spec fn deserved_grade(knots: [Knot]) -> Grade {
  points = knots.size + knots.count(knot => knot.is_dead)
  if points == 0 { return :clear }
  if points <= 2 { return :select }
  if points <= 5 { :common } else { :rustic }
}

pub fn grade_for(knots: [Knot]) -> Grade {
  claim result == deserved_grade(knots)

  grade_for_points(knots.sum(points_for))
}
