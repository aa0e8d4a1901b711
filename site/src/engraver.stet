// Engraving by hand. The signet is held up close, over the middle of the envelope.
import math { tau }
import shading { Vec2, direction, vec2 }
import ./engraving { Engraving }
import ./envelope

pub const magnification: F32 = 2.05

// Each stroke is cut `turns` times around the center, and its mirror image may be too.
pub table Symmetry | label: Str | turns: Int | mirrors: Bool {
  free             | "Freehand" | 1          | false
  mirrored         | "Mirror"   | 1          | true
  rosette          | "Rosette"  | 6          | true
}

pub table Tip | label: Str {
  graver      | "Graver"
  burnisher   | "Burnisher"
}

// `reach` is how far a stroke goes to each side of its line, in cells.
pub table Width | label: Str | reach: F32 {
  fine          | "Fine"     | 1.1
  medium        | "Medium"   | 2.2
  broad         | "Broad"    | 4.4
}

// What a stroke is made with.
pub data Cutter { tip: Tip = :graver, width: Width = :medium, symmetry: Symmetry = :mirrored }

// Makes a stroke between two places on the desk.
pub fn Cutter.stroke(self, edit face: Engraving, from: Vec2, to: Vec2) {
  claim if (old face).has_ring() { face.has_ring() }
  claim if (old face).has_round_edge() { face.has_round_edge() }
  claim if @tip == :burnisher {
    (old face).is_as_deep_as(face)
  } else {
    face.is_as_deep_as(old face)
  }

  (start, end) = ((from - envelope.center) / magnification, (to - envelope.center) / magnification)
  mirror = vec2(-1, 1)
  for k in 0..@symmetry.turns {
    turn = direction(F32(k) * F32(tau) / F32(@symmetry.turns))
    @touch(edit face, start.rotate(turn), end.rotate(turn))
    if @symmetry.mirrors {
      @touch(edit face, (start * mirror).rotate(turn), (end * mirror).rotate(turn))
    }
  }
}

fn Cutter.touch(self, edit face: Engraving, from: Vec2, to: Vec2) {
  match @tip {
    :graver => face.cut(from, to, @width.reach)
    :burnisher => face.burnish(from, to, @width.reach)
  }
}
