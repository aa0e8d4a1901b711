// The desk and what's on it, and what the pointer does to them.
import shading { Camera2d, Vec2, vec2 }
import ./colors { Color }
import ./envelope
import ./layout { Layout }
import ./letter { Letter }
import ./light { Lamp }
import ./oil_lamp
import ./rod { Rod }
import ./sticks { Dripper }
import ./wax

// What the page tells the world. A place runs from (0, 0) to (1, 1) across the window.
pub type Input = point(Vec2) | press | release | pick_color(Color)

// What the world tells the page. `counts` has the specks of each color on the envelope.
pub data Status { color: Color, counts: List<Int> }

// What the pointer is doing. A press that picks something up does nothing more.
type Grip = open | using_tool | moving_lamp

pub type World {
  pub readonly layout: Layout,
  pub readonly letter: Letter,
  pub readonly lamp: Lamp,
  pub readonly time: F64 = 0.0,
  sticks: List<Rod>,
  dripper: Dripper = Dripper.new(),
  color: Color = :crimson,
  pointer: Vec2 = vec2(-1, -1),
  grip: Grip = :open,
}

pub fn World.new(layout: Layout) -> World {
  World {
    layout,
    letter: letter.blank(1),
    lamp: Lamp { at: layout.lamp_home() },
    sticks: Color.all.map(color => sticks.at_rest(color, 0, layout)),
  }
}

pub fn World.resize(edit self, layout: Layout) {
  if layout.lamp_home() != @layout.lamp_home() { @lamp.at = layout.lamp_home() }
  @layout = layout
}

pub fn World.camera(self) -> Camera2d { @layout.camera() }

pub fn World.status(self) -> Status {
  Status { color: @color, counts: Color.all.map(color => @letter.count(color)) }
}

// The rods from the lowest to the highest, which is the order to draw them in.
pub fn World.rods(self) -> List<Rod> {
  (@sticks + @dripper.falling.map(drop => drop.rod())).sorted_by(rod => rod.lift)
}

pub fn World.hear(edit self, input: Input) {
  match input {
    :point(uv) => @pointer = @camera().top_left + uv * @camera().size
    :press => @press()
    :release => @grip = :open
    :pick_color(color) => @color = color
  }
}

fn World.press(edit self) {
  if (@pointer - @lamp.at).length() < oil_lamp.radius {
    @grip = :moving_lamp
  } else if envelope.has(@pointer) {
    // A tap may be over before the next step, so it has its effect at once.
    @grip = :using_tool
    @dripper.shake()
    @use_tool()
  } else if Color.all.first_where(color => sticks.at_rest(color, 0, @layout).is_at(@pointer))
      is some(color) {
    @color = color
  }
}

// Moves the world on by a sixtieth of a second.
pub fn World.step(edit self) {
  @time += 1.0 / 60.0
  if @grip == :moving_lamp { @lamp.at = @lamp.at.mix(@pointer, 0.3) }
  if @grip == :using_tool { @use_tool() }
  for drop in @dripper.step() { @letter.drip(drop.color, drop.target) }
  @letter.step()
  @move_sticks()
}

fn World.use_tool(edit self) {
  if envelope.has(@pointer) and @letter.count(@color) < wax.stick_specks {
    @dripper.drip(@color, @pointer)
  }
}

fn World.move_sticks(edit self) {
  for color in Color.all {
    resting = sticks.at_rest(color, @letter.count(color), @layout)
    is_held = color == @color and envelope.has(@pointer) and @grip != :moving_lamp
    goal = if is_held { sticks.held(resting, @pointer, @grip == :using_tool) } else { resting }
    @sticks[Int(color)].approach(goal, 0.22)
  }
}
