// A drawer of signets, and the tools that engrave them. Only the chosen one can be worked on.
import shading { Vec2 }
import ./designs { Design }
import ./die { Die }
import ./engraver { Cutter }
import ./engraving { Engraving }

pub const signet_count = 6

// A signet's place in the drawer. The page numbers them from 1.
pub type Place = Int where 0 <= it < signet_count

// Something that's worth keeping.
pub type Change = design(Place, Engraving) | choice(Place)

pub type Bench {
  pub readonly dies: List<Die>,
  pub readonly chosen: Place,
  pub cutter: Cutter = Cutter {},
  is_choice_new: Bool = false,
}
  claim @dies.size == signet_count
  // Nothing that's done to the chosen signet changes another's design or its Undo, or marks it to
  // be kept.
  claim every method except [take_changes] {
    every place in 0..signet_count {
      place == old @chosen or identical(@dies[place], (old @dies)[place])
    }
  }
  claim every method except [choose] { @chosen == old @chosen }

pub fn Bench.new() -> Bench { Bench.of([none; signet_count], 0) }

// A signet that has no design in `kept` starts afresh.
pub fn Bench.of(kept: [Engraving?; signet_count], chosen: Place) -> Bench {
  dies = List.filled_by(signet_count, place => {
    Die.of(kept[place] else (if place == 0 { Design.flower } else { Design.blank }).engraved())
  })

  Bench { dies, chosen }
}

// Whether each signet has the same design as in the other drawer, and the same one is chosen.
pub spec fn Bench.has_designs_of(self, other: Bench) -> Bool {
  @chosen == other.chosen
    and every place in 0..signet_count { @dies[place].face == other.dies[place].face }
}

pub fn Bench.face(self) -> read Engraving { @dies[@chosen].face }

pub fn Bench.can_undo(self) -> Bool { @dies[@chosen].can_undo() }

pub fn Bench.can_redo(self) -> Bool { @dies[@chosen].can_redo() }

pub fn Bench.choose(edit self, place: Place) {
  claim @chosen == place
  claim every other in 0..signet_count { @dies[other].face == (old @dies)[other].face }

  @end_stroke()
  (@chosen, @is_choice_new) = (place, true)
}

pub fn Bench.cut(edit self, from: Vec2, to: Vec2) { @dies[@chosen].cut(@cutter, from, to) }

pub fn Bench.end_stroke(edit self) { @dies[@chosen].end_stroke() }

pub fn Bench.replace_face(edit self, design: Engraving) { @dies[@chosen].replace_face(design) }

pub fn Bench.undo(edit self) { @dies[@chosen].undo() }

pub fn Bench.redo(edit self) { @dies[@chosen].redo() }

// What has changed since this was last asked.
pub fn Bench.take_changes(edit self) -> List<Change> {
  // A signet is only kept if it has changed, and then with its own design.
  claim every change in result {
    if change is :design(place, face) {
      (old @dies)[place].is_changed and face == @dies[place].face
    }
  }

  claim @has_designs_of(old self) and every die in @dies { not die.is_changed }

  var changes = List<Change>()
  for place in 0..signet_count {
    if @dies[place].take_change() { changes.push(:design(place, @dies[place].face)) }
  }

  if replace(edit @is_choice_new, false) { changes.push(:choice(@chosen)) }
  changes
}
