// The desk and what's on it, and what the pointer does to them.
import shading { Camera2d, Vec2, vec2 }
import ./colors { Color }
import ./designs { Design }
import ./engraving { Engraving }
import ./envelope
import ./layout { Layout }
import ./letter { Letter }
import ./light { Lamp }
import ./oil_lamp
import ./rod { Rod }
import ./stamp { Stamp }
import ./sticks { Dripper }
import ./tools { Tool }
import ./wax

// What the page tells the world. A place runs from (0, 0) to (1, 1) across the window.
pub type Input = point(Vec2) | press | release | pick_color(Color) | pick_tool(Tool)

// What the world tells the page. `counts` has the specks of each color on the envelope.
pub data Status { tool: Tool, color: Color, counts: List<Int> }

// What the pointer is doing. A press that picks something up does nothing more.
type Grip = open | using_tool | pressing(Vec2) | moving_lamp

pub type World {
  pub readonly layout: Layout,
  pub readonly letter: Letter,
  pub readonly lamp: Lamp,
  pub readonly time: F64 = 0.0,
  pub readonly face: Engraving = Design.flower.engraved(),
  pub readonly stamp: Stamp,
  sticks: List<Rod>,
  dripper: Dripper = Dripper.new(),
  tool: Tool = :stick,
  color: Color = :crimson,
  pointer: Vec2 = vec2(-1, -1),
  grip: Grip = :open,
}

pub fn World.new(layout: Layout) -> World {
  World {
    layout,
    letter: letter.blank(1),
    lamp: Lamp { at: layout.lamp_home() },
    stamp: Stamp { at: layout.signet_home() },
    sticks: Color.all.map(color => sticks.at_rest(color, 0, layout)),
  }
}

pub fn World.resize(edit self, layout: Layout) {
  if layout.lamp_home() != @layout.lamp_home() { @lamp.at = layout.lamp_home() }
  @layout = layout
}

pub fn World.camera(self) -> Camera2d { @layout.camera() }

pub fn World.status(self) -> Status {
  Status { tool: @tool, color: @color, counts: Color.all.map(color => @letter.count(color)) }
}

// The rods from the lowest to the highest, which is the order to draw them in.
pub fn World.rods(self) -> List<Rod> {
  (@sticks + @dripper.falling.map(drop => drop.rod())).sorted_by(rod => rod.lift)
}

pub fn World.hear(edit self, input: Input) {
  match input {
    :point(uv) => @pointer = @camera().top_left + uv * @camera().size
    :press => @press()
    :release => @release()
    :pick_color(color) => (@tool, @color) = (:stick, color)
    :pick_tool(tool) => @tool = tool
  }
}

fn World.press(edit self) {
  @release()
  if (@pointer - @lamp.at).length() < oil_lamp.radius {
    @grip = :moving_lamp
  } else if envelope.has(@pointer) {
    @begin_using_tool()
  } else {
    @pick_up()
  }
}

// A tap may be over before the next step, so it has its effect at once.
fn World.begin_using_tool(edit self) {
  match @tool {
    :stick => {
      @grip = :using_tool
      @dripper.shake()
      @use_tool()
    }
    :signet => {
      @grip = :pressing(@pointer)
      @letter.set_signet(@face, @pointer)
    }
  }
}

fn World.pick_up(edit self) {
  if (Stamp { at: @layout.signet_home() }).is_at(@pointer) { @tool = :signet }
  for color in Color.all {
    if sticks.at_rest(color, 0, @layout).is_at(@pointer) { (@tool, @color) = (:stick, color) }
  }
}

fn World.release(edit self) {
  if @grip is :pressing(_) { @letter.lift_signet() }
  @grip = :open
}

// Moves the world on by a sixtieth of a second.
pub fn World.step(edit self) {
  @time += 1.0 / 60.0
  if @grip == :moving_lamp { @lamp.at = @lamp.at.mix(@pointer, 0.3) }
  if @grip == :using_tool { @use_tool() }
  for drop in @dripper.step() { @letter.drip(drop.color, drop.target) }
  @letter.step()
  @move_sticks()
  @stamp.approach(@stamp_goal(), 0.25)
}

fn World.use_tool(edit self) {
  if envelope.has(@pointer) and @letter.count(@color) < wax.stick_specks {
    @dripper.drip(@color, @pointer)
  }
}

fn World.move_sticks(edit self) {
  for color in Color.all {
    resting = sticks.at_rest(color, @letter.count(color), @layout)
    is_held = color == @color and @holds(:stick)
    goal = if is_held { sticks.held(resting, @pointer, @grip == :using_tool) } else { resting }
    @sticks[Int(color)].approach(goal, 0.22)
  }
}

// A tool goes back to its place on the desk while the pointer is off the envelope.
fn World.holds(self, tool: Tool) -> Bool {
  @tool == tool and envelope.has(@pointer) and @grip != :moving_lamp
}

fn World.stamp_goal(self) -> Stamp {
  if @grip is :pressing(at) { return Stamp { at, turn: 1, lift: 3 } }
  if @holds(:signet) {
    return Stamp { at: @pointer, scale: 1.06, turn: 1, lift: 16, opacity: 0.12 }
  }

  Stamp { at: @layout.signet_home() }
}
