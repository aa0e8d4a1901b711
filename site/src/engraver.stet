// Engraving by hand. The signet is held up close, over the middle of the envelope.
import math { tau }
import shading { Vec2, direction, vec2 }
import ./designs
import ./engraving { Engraving }
import ./envelope

pub const magnification: F32 = 2.05

// Each stroke is cut `turns` times around the center, and its mirror image may be too.
pub table Symmetry | label: Str | turns: Int | mirrors: Bool {
  free             | "Freehand" | 1          | false
  mirrored         | "Mirror"   | 1          | true
  rosette          | "Rosette"  | 6          | true
}

// Cuts a stroke between two places on the desk.
pub fn cut(edit face: Engraving, from: Vec2, to: Vec2, symmetry: Symmetry) {
  (start, end) = ((from - envelope.center) / magnification, (to - envelope.center) / magnification)
  mirror = vec2(-1, 1)
  for k in 0..symmetry.turns {
    turn = direction(F32(k) * F32(tau) / F32(symmetry.turns))
    face.cut(start.rotate(turn), end.rotate(turn), designs.fine)
    if symmetry.mirrors {
      face.cut((start * mirror).rotate(turn), (end * mirror).rotate(turn), designs.fine)
    }
  }
}
