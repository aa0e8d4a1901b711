// The signet's design, and those that it has had. The face only changes through these methods, each
// of which leaves a way back.
import shading { Vec2 }
import extra/undo { History }
import ./designs { Design }
import ./engraver { Cutter }
import ./engraving { Engraving }

// `before_stroke` is the face as it was when the graver came down, so that a stroke is one step.
// `is_changed` is set as each step is finished.
pub type Bench {
  pub readonly face: Engraving,
  pub cutter: Cutter = Cutter {},
  history: History<Engraving> = History<Engraving>.new(),
  before_stroke: Engraving? = none,
  is_changed: Bool = false,
}

pub fn Bench.new() -> Bench { Bench.of(Design.flower.engraved()) }

pub fn Bench.of(face: Engraving) -> Bench { Bench { face } }

// Whether a step has been finished since this was last asked.
pub fn Bench.take_change(edit self) -> Bool { replace(edit @is_changed, false) }

pub fn Bench.can_undo(self) -> Bool { @history.can_undo() }

pub fn Bench.can_redo(self) -> Bool { @history.can_redo() }

// Cuts or burnishes a piece of a stroke between two places on the desk.
pub fn Bench.cut(edit self, from: Vec2, to: Vec2) {
  if @before_stroke is none { @before_stroke = @face }
  @cutter.stroke(edit @face, from, to)
}

pub fn Bench.end_stroke(edit self) {
  if @before_stroke.take() is some(before) and before != @face {
    @history.record(before)
    @is_changed = true
  }
}

// Choosing the design that's already there counts too, since another tab may have kept a different
// one.
pub fn Bench.replace_face(edit self, design: Engraving) {
  @end_stroke()
  @history.change(edit @face, (edit face) => face = design)
  @is_changed = true
}

pub fn Bench.undo(edit self) {
  @end_stroke()
  if @history.undo(edit @face) { @is_changed = true }
}

pub fn Bench.redo(edit self) {
  @end_stroke()
  if @history.redo(edit @face) { @is_changed = true }
}
