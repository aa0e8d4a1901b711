// Moving the hand with the arrow keys.
import shading { Camera2d, Vec2, vec2 }

// How far a key moves the hand, in cells, if it's an arrow.
pub fn step_of(key: Str, is_fine: Bool) -> Vec2? {
  way = match key {
    "ArrowLeft" => vec2(-1, 0)
    "ArrowRight" => vec2(1, 0)
    "ArrowUp" => vec2(0, -1)
    "ArrowDown" => vec2(0, 1)
    else => return none
  }

  if is_fine { way } else { way * 4 }
}

// The nearest place that's in sight.
pub fn kept_in(camera: Camera2d, at: Vec2) -> Vec2 {
  at.max(camera.top_left + 4).min(camera.top_left + camera.size - 4)
}

// Shows where the hand is, as the mouse's cursor would.
pub view Crosshair(camera: Camera2d, at: Vec2) {
  percents = (kept_in(camera, at) - camera.top_left) / camera.size * 100

  <span class="crosshair" style.left="{F64(percents.x)}%" style.top="{F64(percents.y)}%"></span>
}
