// The hand at the desk: where it is, what it holds, and what it's doing.
import shading { Vec2, vec2 }
import ./colors { Color }
import ./envelope

pub table Tool | label: Str {
  stick        | "Drip"
  needle       | "Swirl"
  taper        | "Reheat"
  signet       | "Press"
  graver       | "Engrave"
  lamp         | "Admire"
}

pub type Person = visitor | writer

// A press that picks something up does nothing more, so the grip stays open.
pub type Grip = open | using_tool | pressing(Vec2) | moving_lamp

// `color` is that of the stick that was last chosen.
pub data Hand {
  at: Vec2 = vec2(-1, -1),
  tool: Tool = :stick,
  color: Color = :crimson,
  grip: Grip = :open,
}

// A tool goes back to its place on the desk while the hand is off the envelope.
pub fn Hand.holds(self, tool: Tool) -> Bool {
  @tool == tool and envelope.has(@at) and @grip != :moving_lamp
}
