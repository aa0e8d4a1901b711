// The desk and what's on it, and what the pointer does to them.
import shading { Camera2d, Vec2 }
import ./layout { Layout }
import ./letter { Letter }
import ./light { Lamp }
import ./oil_lamp

// What the page tells the world. A place runs from (0, 0) to (1, 1) across the window.
pub type Input = point(Vec2) | press | release

pub type World {
  pub readonly layout: Layout,
  pub readonly letter: Letter,
  pub readonly lamp: Lamp,
  pub readonly time: F64 = 0.0,
  pointer: Vec2 = Vec2.zero(),
  holds_lamp: Bool = false,
}

pub fn World.new(layout: Layout) -> World {
  World { layout, letter: letter.blank(1), lamp: Lamp { at: layout.lamp_home() } }
}

pub fn World.resize(edit self, layout: Layout) {
  if layout.lamp_home() != @layout.lamp_home() { @lamp.at = layout.lamp_home() }
  @layout = layout
}

pub fn World.camera(self) -> Camera2d { @layout.camera() }

pub fn World.hear(edit self, input: Input) {
  match input {
    :point(uv) => @pointer = @camera().top_left + uv * @camera().size
    :press => {
      @holds_lamp = (@pointer - @lamp.at).length() < oil_lamp.radius
      if not @holds_lamp { @letter.drip(:crimson, @pointer) }
    }
    :release => @holds_lamp = false
  }
}

// Moves the world on by a sixtieth of a second.
pub fn World.step(edit self) {
  @time += 1.0 / 60.0
  @letter.step()
  if @holds_lamp { @lamp.at = @lamp.at.mix(@pointer, 0.3) }
}
