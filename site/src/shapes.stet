// Distances to simple outlines, which are negative inside them.
import shading { Vec2, saturate }

// The distance to a box with round corners, from a point that's measured from the box's center.
pub fn to_box(at: Vec2, half_size: Vec2, rounding: F32) -> F32 {
  beyond = at.abs() - half_size + rounding
  beyond.max(Vec2.zero()).length() + min(max(beyond.x, beyond.y), 0) - rounding
}

pub fn to_line(at: Vec2, from: Vec2, to: Vec2) -> F32 {
  along = saturate((at - from).dot(to - from) / max((to - from).length_squared(), 0.0001))
  (at - from.mix(to, along)).length()
}

// How much of a pixel a shape covers, given the distance to its outline and the pixel's size.
pub fn coverage(distance: F32, pixel_size: F32) -> F32 { saturate(0.5 - distance / pixel_size) }
