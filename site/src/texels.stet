// Textures that hold numbers, with one texel for each cell.
import graphics { Texture }
import shading { Rgba, Vec2, direction, transparent, vec2 }

// Blends four samples, since a highlight would show the corners of the cells in just one.
pub fn smooth_sample(texture: Texture, at: Vec2, size: Vec2) -> Rgba {
  var sum = transparent
  for k in 0..4 {
    sum += texture.sample((at + direction(F32(k) * 1.571 + 0.785) * 0.42) / size)
  }

  sum / 4
}

// Taking in the diagonal neighbors keeps a slanting edge from looking like stairs.
pub fn slope_at(x: Int, y: Int, height: pure fn(Int, Int) -> F32) -> Vec2 {
  var slope = Vec2.zero()
  for side in -1..=1 {
    across = height(x + 1, y + side) - height(x - 1, y + side)
    down = height(x + side, y + 1) - height(x + side, y - 1)
    slope += vec2(across, down) * (if side == 0 { 0.3 } else { 0.1 })
  }

  slope
}
