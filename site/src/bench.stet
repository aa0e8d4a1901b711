// The signet's design, and those that it has had. The face only changes through these methods, each
// of which leaves a way back.
import shading { Vec2 }
import extra/undo { History }
import ./designs { Design }
import ./engraver { Symmetry }
import ./engraving { Engraving }

// `before_stroke` is the face as it was when the graver came down, so that a stroke is one step.
pub type Bench {
  pub readonly face: Engraving,
  pub symmetry: Symmetry = :mirrored,
  history: History<Engraving> = History<Engraving>.new(),
  before_stroke: Engraving? = none,
}

pub fn Bench.new() -> Bench { Bench { face: Design.flower.engraved() } }

pub fn Bench.forget_history(edit self) { @history.clear() }

pub fn Bench.can_undo(self) -> Bool { @history.can_undo() }

pub fn Bench.can_redo(self) -> Bool { @history.can_redo() }

// Cuts a piece of a stroke between two places on the desk.
pub fn Bench.cut(edit self, from: Vec2, to: Vec2) {
  if @before_stroke is none { @before_stroke = @face }
  engraver.cut(edit @face, from, to, @symmetry)
}

pub fn Bench.end_stroke(edit self) {
  if @before_stroke.take() is some(before) and before != @face { @history.record(before) }
}

pub fn Bench.pick(edit self, design: Design) {
  @end_stroke()
  @history.change(edit @face, (edit face) => face = design.engraved())
}

pub fn Bench.undo(edit self) {
  @end_stroke()
  @history.undo(edit @face)
}

pub fn Bench.redo(edit self) {
  @end_stroke()
  @history.redo(edit @face)
}
