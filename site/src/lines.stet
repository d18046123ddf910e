// Distances to a straight line between two points.
import shading { Vec2, saturate }

// How far along the line its nearest point to `at` is, from 0 to 1.
pub fn progress_along(at: Vec2, from: Vec2, to: Vec2) -> F32 {
  saturate((at - from).dot(to - from) / (to - from).length_squared())
}

pub fn distance_to_line(at: Vec2, from: Vec2, to: Vec2) -> F32 {
  (at - from.mix(to, progress_along(at, from, to))).length()
}
