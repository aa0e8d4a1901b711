// Where things lie on the desk, and how much of it the window shows.
import shading { Camera2d, Vec2, mix, random, vec2 }
import ./envelope

// In a tall window, the controls under the brass need this many pixels.
// style.css places the advice by the same numbers.
const controls_height: F32 = 276

// Unless it's shrunk, the brass's foot is this far down such a window, and it's this much of the
// window's height across.
const brass_foot: F32 = 0.565
const brass_width: F32 = 0.309

// It never shrinks to fewer pixels across than this.
const least_brass: F32 = 140

// `aspect` is the window's width over its `height`, which is in pixels. Things lie beside the
// envelope in a wide window, and above and below it in a tall one.
pub data Layout { aspect: F32 = 1.6, height: F32 = 600 }

fn Layout.is_tall(self) -> Bool { @aspect < 0.9 }

// How much a tall window's desk has to shrink toward its top, for the brass to clear the controls.
fn Layout.shrinkage(self) -> F32 {
  scale = max((@height - controls_height) / brass_foot, least_brass / brass_width) / @height
  max(1 - scale, 0)
}

// `closeness` is 0 for the whole desk, and 1 for a close look at one place. What's looked at is a
// little above the middle, to leave room for the controls. `bench_room` goes from 0 to 1 as room is
// made for those that engrave.
pub fn Layout.camera_near(self, place: Vec2, closeness: F32, bench_room: F32) -> Camera2d {
  scale = 1 - @shrinkage() * bench_room
  whole = if @is_tall() { vec2(280, 570 / scale) } else { vec2(470, 300) }
  needed = whole.mix(vec2(170, 180), closeness)
  size = vec2(@aspect, 1) * max(needed.x / @aspect, needed.y)
  above = mix(if @is_tall() { 0.41 * scale } else { 0.46 }, 0.45, closeness)
  Camera2d { top_left: envelope.center.mix(place, closeness) - size * vec2(0.5, above), size }
}

pub fn Layout.lamp_home(self) -> Vec2 {
  if @is_tall() { vec2(40, -68) } else { vec2(-44, 20) }
}

// The tip and the angle of each rod at rest. They lie in a row, but not too neatly.
pub fn Layout.rod_home(self, place: Int) -> (Vec2, F32) {
  (shift, turn) = (random(place + 3) * 5, (random(place + 20) - 0.5) * 0.1)
  if @is_tall() {
    return (vec2(130 + F32(place) * 15.5, 200 + shift), 1.57 + turn)
  }

  (vec2(283 + shift, 14 + F32(place) * 19.5), turn - 0.08)
}

pub fn Layout.signet_home(self) -> Vec2 {
  if @is_tall() { vec2(52, 238) } else { vec2(-52, 134) }
}
