// Where things lie on the desk, and how much of it the window shows.
//
// The GPU draws the brass, and style.css keeps the controls and the advice clear of it, so each has
// to know what the other does. A name such as --brass-top is a number there that follows from those
// here, and layout.tests fails if only one side is changed.
import shading { Camera2d, Vec2, mix, random, vec2 }
import ./envelope

// A window is tall if its aspect is below this, and otherwise wide. The styles write it as 9/10.
const tall_below: F32 = 0.9

// Each shape of window shows at least this many cells, and has the middle of the envelope this far
// down, which leaves room for the controls.
const wide_view = vec2(470, 300)
const wide_middle: F32 = 0.46
const tall_view = vec2(280, 570)
const tall_middle: F32 = 0.41

// The brass is held over that middle, and is 176.3 cells across, which is `engraving.side` times
// `engraver.magnification`. In a wide window, its radius over each side of `wide_view` gives
// --brass-radius-by-width and --brass-radius-by-height.
//
// In a tall one, it's 176.3 / 570 of the window's height across. Its foot is half of that below
// `tall_middle`, and --brass-top is half of that above.
const brass_width: F32 = 0.309
const brass_foot: F32 = 0.565

// The controls under the brass need this many pixels on a phone, which is --controls-height. If
// they wouldn't fit, the desk shrinks toward the window's top until they do. The brass's top and
// foot keep their ratio, which is --brass-top-over-foot.
const controls_height: F32 = 276

// It stops shrinking when the brass is this many pixels across. Its foot is then `brass_foot` /
// `brass_width` times as far down, which is --highest-brass-foot.
const least_brass: F32 = 140

// `aspect` is the window's width over its `height`, which is in pixels. Things lie beside the
// envelope in a wide window, and above and below it in a tall one.
pub data Layout { aspect: F32 = 1.6, height: F32 = 600 }

fn Layout.is_tall(self) -> Bool { @aspect < tall_below }

// How much a tall window's desk has to shrink toward its top, for the brass to clear the controls.
fn Layout.shrinkage(self) -> F32 {
  scale = max((@height - controls_height) / brass_foot, least_brass / brass_width) / @height
  max(1 - scale, 0)
}

// `closeness` is 0 for the whole desk, and 1 for a close look at one place. `bench_room` goes from
// 0 to 1 as room is made for the engraving controls.
pub fn Layout.camera_near(self, place: Vec2, closeness: F32, bench_room: F32) -> Camera2d {
  scale = 1 - @shrinkage() * bench_room
  whole = if @is_tall() { vec2(tall_view.x, tall_view.y / scale) } else { wide_view }
  needed = whole.mix(vec2(170, 180), closeness)
  size = vec2(@aspect, 1) * max(needed.x / @aspect, needed.y)
  above = mix(if @is_tall() { tall_middle * scale } else { wide_middle }, 0.45, closeness)
  Camera2d { top_left: envelope.center.mix(place, closeness) - size * vec2(0.5, above), size }
}

pub fn Layout.lamp_home(self) -> Vec2 {
  if @is_tall() { vec2(40, -68) } else { vec2(-44, 20) }
}

// The tip and the angle of each rod at rest. They lie in a row, but not too neatly.
pub fn Layout.rod_home(self, place: Int) -> (Vec2, F32) {
  (shift, turn) = (random(place + 3) * 5, (random(place + 20) - 0.5) * 0.1)
  if @is_tall() {
    return (vec2(130 + F32(place) * 15.5, 200 + shift), 1.57 + turn)
  }

  (vec2(283 + shift, 14 + F32(place) * 19.5), turn - 0.08)
}

pub fn Layout.signet_home(self) -> Vec2 {
  if @is_tall() { vec2(52, 238) } else { vec2(-52, 134) }
}
