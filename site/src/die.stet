// One signet's design, and those that it has had. The face only changes through these methods, each
// of which leaves a way back.
import shading { Vec2 }
import extra/undo { History }
import ./engraver { Cutter }
import ./engraving { Engraving }

// A design that the signet has had.
type Version { face: Engraving }
  claim @face.has_ring() and @face.has_round_edge()

// `before_stroke` is the face as it was when the graver came down, so that a stroke is one step.
// `edition` goes up as each step is finished, which shows that the design is due to be kept.
pub type Die {
  pub readonly face: Engraving,
  history: History<Version> = History<Version>.new(),
  before_stroke: Version? = none,
  pub readonly edition: Int = 0,
}
  claim @face.has_ring() and @face.has_round_edge()
  claim @history.max_steps > 0

// What's kept may have a sheer edge from an older graver, or have been changed by hand and lost
// some of its ring.
pub fn Die.of(face: Engraving) -> Die { Die { face: face.mended() } }

// The face without any stroke that's under way.
pub fn Die.finished_face(self) -> read Engraving {
  if @before_stroke is some(before) { before.face } else { @face }
}

pub fn Die.can_undo(self) -> Bool { @history.can_undo() }

pub fn Die.can_redo(self) -> Bool { @history.can_redo() }

// Cuts or burnishes a piece of a stroke between two places on the desk.
pub fn Die.cut(edit self, cutter: Cutter, from: Vec2, to: Vec2) {
  // However many pieces a stroke has, it's undone to the face from before the first.
  claim @before_stroke?.face == ((old @before_stroke)?.face else old @face)

  if @before_stroke is none { @before_stroke = Version { face: @face } }
  cutter.stroke(edit @face, from, to)
}

pub fn Die.end_stroke(edit self) {
  if @before_stroke.take() is some(before) and before.face != @face {
    @history.record(before)
    @edition += 1
  }
}

// Choosing the design that's already there counts too, since another tab may have kept a different
// one.
pub fn Die.replace_face(edit self, design: Engraving) {
  @end_stroke()
  before = replace(edit @face, design.mended())
  if before != @face { @history.record(Version { face: before }) }
  @edition += 1
}

pub fn Die.undo(edit self) {
  @end_stroke()
  var version = Version { face: @face }
  if @history.undo(edit version) { (@face, @edition) = (version.face, @edition + 1) }
}

pub fn Die.redo(edit self) {
  @end_stroke()
  var version = Version { face: @face }
  if @history.redo(edit version) { (@face, @edition) = (version.face, @edition + 1) }
}

// ## Claims on several steps

fn Die.after(take self, steps: fn(edit Die)) -> Die {
  var die = self
  steps(edit die)
  die
}

fn Die.replaced(self, design: Engraving) -> Die { @after(die => die.replace_face(design)) }

fn Die.lifted(self) -> Die { @after(die => die.end_stroke()) }

fn Die.undone(self) -> Die { @after(die => die.undo()) }

fn Die.redone(self) -> Die { @after(die => die.redo()) }

// Undo takes back a new design or a whole stroke, groove for groove, and Redo takes back an Undo.
pub proof fn leaves_a_way_back(die: Die, design: Engraving) {
  claim if die.replaced(design) returns changed and changed.undone() returns back {
    changed.face == die.face or back.face == die.face
  }

  claim if die.before_stroke is some(before)
      and die.lifted() returns changed
      and changed.undone() returns back {
    changed.face == before.face or back.face == before.face
  }

  claim if die.can_undo() and die.undone() returns back and back.redone() returns again {
    again.face == die.face
  }
}
