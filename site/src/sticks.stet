// The sticks of wax, and the drops on their way down from them.
import shading { Vec2, random, vec2 }
import ./colors { Color }
import ./layout { Layout }
import ./light { Material }
import ./pigment
import ./rod { Rod }
import ./wax

pub const steps_between_drops = 13
const falling_steps = 9

// A stick is held up above the place that it drips on.
const held_offset = vec2(7, -15)
const held_lift: F32 = 16

pub data Falling { color: Color, target: Vec2, age: Int = 0 }

// `wait` is the number of steps until another drop can fall.
pub type Dripper { pub readonly falling: List<Falling> = [], wait: Int = 0, drops: Int = 0 }

pub fn Dripper.new() -> Dripper { Dripper {} }

// Lets a drop fall, unless the last one has only just gone. No hand is quite steady.
pub fn Dripper.drip(edit self, color: Color, at: Vec2) {
  if @wait > 0 { return }
  tremor = (vec2(random(@drops * 2), random(@drops * 2 + 1)) - 0.5) * 5
  @falling.push(Falling { color, target: at + tremor })
  @wait = steps_between_drops
  @drops += 1
}

// Makes the next drop fall at once, however lately the last one did.
pub fn Dripper.shake(edit self) { @wait = 0 }

// Returns the drops that land in this step.
pub fn Dripper.step(edit self) -> List<Falling> {
  @wait = max(@wait - 1, 0)
  for edit drop in @falling { drop.age += 1 }
  landed = @falling.filter(drop => drop.age >= falling_steps)
  @falling.retain(drop => drop.age < falling_steps)
  landed
}

fn material_of(color: Color, gloss: F32) -> Material {
  Material { ..pigment.materials[Int(color)], gloss }
}

// A falling drop is drawn as a very short rod.
pub fn Falling.rod(self) -> Rod {
  left = 1 - (F32(@age) / F32(falling_steps)).powi(2)
  Rod {
    tip: @target + held_offset * left,
    angle: -1.1,
    length: 3 * left,
    radius: 5.5 - left * 2,
    material: material_of(@color, 1),
    lift: held_lift * left,
  }
}

// A stick on the desk, once `used` of its specks have been melted.
pub fn at_rest(color: Color, used: Int, layout: Layout) -> Rod {
  length = 4 + 64 * (1 - F32(used) / F32(wax.stick_specks))
  (tip, angle) = layout.rod_home(Int(color))
  Rod { tip, angle, length, radius: 5.2, material: material_of(color, 0.75) }
}

pub fn held(stick: Rod, over: Vec2, is_lit: Bool) -> Rod {
  Rod {
    ..stick,
    tip: over + held_offset,
    angle: -0.55,
    lift: held_lift,
    heat: if is_lit { 1 } else { 0 },
  }
}
