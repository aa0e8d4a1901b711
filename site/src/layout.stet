// Where things lie on the desk, and how much of it the window shows.
import shading { Camera2d, Vec2, vec2 }
import ./envelope

// `aspect` is the window's width over its height. Things lie beside the envelope in a wide window,
// and above and below it in a tall one.
pub data Layout { aspect: F32 = 1.6 }

fn Layout.is_tall(self) -> Bool { @aspect < 0.9 }

// The envelope is a little above the middle, to leave room for the controls.
pub fn Layout.camera(self) -> Camera2d {
  needed = if @is_tall() { vec2(280, 540) } else { vec2(470, 290) }
  size = vec2(@aspect, 1) * max(needed.x / @aspect, needed.y)
  Camera2d { top_left: envelope.center - size * vec2(0.5, 0.46), size }
}

pub fn Layout.lamp_home(self) -> Vec2 {
  if @is_tall() { vec2(30, -42) } else { vec2(-40, 2) }
}
