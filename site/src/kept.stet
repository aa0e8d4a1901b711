// Works out what has to be saved, by comparing the visitor's bench with what was last sent to be
// kept. It only reads the bench, so nothing is saved unless that has been worked on.
import ./bench { Bench, Place, signet_count }
import ./engraving { Engraving }

// Something that's worth keeping.
pub type Change = design(Place, Engraving) | choice(Place)

// The drawer as of each signet's last finished step.
pub type Kept { pub readonly faces: List<Engraving>, editions: List<Int>, choices: Int }
  where faces.size == signet_count and editions.size == signet_count

pub fn Kept.of(bench: Bench) -> Kept {
  claim not result.is_behind(bench)

  Kept {
    faces: bench.dies.map(die => die.finished_face()),
    editions: bench.dies.map(die => die.edition),
    choices: bench.choices,
  }
}

pub fn Kept.is_behind(self, bench: Bench) -> Bool {
  @choices != bench.choices or @editions != bench.dies.map(die => die.edition)
}

// Returns what has changed since this last caught up.
pub fn Kept.catch_up(edit self, bench: Bench) -> List<Change> {
  // A signet is only kept if it has changed, and then with its own design.
  claim every change in result {
    if change is :design(place, face) {
      (old @editions)[place] != bench.dies[place].edition
        and face == bench.dies[place].finished_face()
    }
  }

  // Nothing more is kept until the bench changes again.
  claim not @is_behind(bench)
  claim if not (old self).is_behind(bench) { result.is_empty() }

  var changes = List<Change>()
  for place in 0..signet_count {
    die = bench.dies[place]
    if replace(edit @editions[place], die.edition) == die.edition { continue }
    @faces[place] = die.finished_face()
    changes.push(:design(place, die.finished_face()))
  }

  if replace(edit @choices, bench.choices) != bench.choices { changes.push(:choice(bench.chosen)) }
  changes
}
