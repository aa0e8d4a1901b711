// One signet's design, and those that it has had. The face only changes through these methods, each
// of which leaves a way back.
import shading { Vec2 }
import extra/undo { History }
import ./engraver { Cutter }
import ./engraving { Engraving }

// `before_stroke` is the face as it was when the graver came down, so that a stroke is one step.
// `is_changed` is set as each step is finished.
pub type Die {
  pub readonly face: Engraving,
  history: History<Engraving> = History<Engraving>.new(),
  before_stroke: Engraving? = none,
  pub readonly is_changed: Bool = false,
}

// What's kept may have been changed by hand, and have lost some of its ring.
pub fn Die.of(face: Engraving) -> Die { Die { face: face.with_ring() } }

// Whether a step has been finished since this was last asked.
pub fn Die.take_change(edit self) -> Bool { replace(edit @is_changed, false) }

pub fn Die.can_undo(self) -> Bool { @history.can_undo() }

pub fn Die.can_redo(self) -> Bool { @history.can_redo() }

// Cuts or burnishes a piece of a stroke between two places on the desk.
pub fn Die.cut(edit self, cutter: Cutter, from: Vec2, to: Vec2) {
  if @before_stroke is none { @before_stroke = @face }
  cutter.stroke(edit @face, from, to)
}

pub fn Die.end_stroke(edit self) {
  if @before_stroke.take() is some(before) and before != @face {
    @history.record(before)
    @is_changed = true
  }
}

// Choosing the design that's already there counts too, since another tab may have kept a different
// one.
pub fn Die.replace_face(edit self, design: Engraving) {
  @end_stroke()
  @history.change(edit @face, (edit face) => face = design)
  @is_changed = true
}

pub fn Die.undo(edit self) {
  @end_stroke()
  if @history.undo(edit @face) { @is_changed = true }
}

pub fn Die.redo(edit self) {
  @end_stroke()
  if @history.redo(edit @face) { @is_changed = true }
}
