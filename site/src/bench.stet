// A drawer of signets, and the tools that engrave them. Only the chosen one can be worked on.
import shading { Vec2 }
import ./designs { Design }
import ./die { Die }
import ./engraver { Cutter }
import ./engraving { Engraving }

pub const signet_count = 6

// A signet's place in the drawer. The page numbers them from 1.
pub type Place = Int where 0 <= it < signet_count

// `choices` counts each time that a signet is chosen, even the same one again, since another tab
// may have kept a different choice.
pub type Bench {
  pub readonly dies: List<Die>,
  pub readonly chosen: Place,
  pub cutter: Cutter = Cutter {},
  pub readonly choices: Int = 0,
}
  claim @dies.size == signet_count
  // Nothing that's done to the chosen signet changes another's design or its Undo, or marks it to
  // be kept.
  claim every method {
    every place in 0..signet_count {
      place == old @chosen or identical(@dies[place], (old @dies)[place])
    }
  }
  claim every method except [choose] { @chosen == old @chosen }

pub fn Bench.new() -> Bench { Bench.of([none; signet_count], 0) }

// A signet that has no design in `kept` starts afresh.
pub fn Bench.of(kept: [Engraving?; signet_count], chosen: Place) -> Bench {
  dies = List.filled_by(signet_count, place => {
    Die.of(kept[place] else (if place == 0 { Design.flower } else { Design.blank }).engraved())
  })

  Bench { dies, chosen }
}

// Whether each signet has the same design as in the other drawer, and the same one is chosen.
pub spec fn Bench.has_designs_of(self, other: Bench) -> Bool {
  @chosen == other.chosen
    and every place in 0..signet_count { @dies[place].face == other.dies[place].face }
}

pub fn Bench.face(self) -> read Engraving { @dies[@chosen].face }

pub fn Bench.can_undo(self) -> Bool { @dies[@chosen].can_undo() }

pub fn Bench.can_redo(self) -> Bool { @dies[@chosen].can_redo() }

pub fn Bench.choose(edit self, place: Place) {
  claim @chosen == place
  claim every other in 0..signet_count { @dies[other].face == (old @dies)[other].face }

  @end_stroke()
  (@chosen, @choices) = (place, @choices + 1)
}

pub fn Bench.cut(edit self, from: Vec2, to: Vec2) { @dies[@chosen].cut(@cutter, from, to) }

pub fn Bench.end_stroke(edit self) { @dies[@chosen].end_stroke() }

pub fn Bench.replace_face(edit self, design: Engraving) { @dies[@chosen].replace_face(design) }

pub fn Bench.undo(edit self) { @dies[@chosen].undo() }

pub fn Bench.redo(edit self) { @dies[@chosen].redo() }
