// The visitor's six signets, seen small.
import ./bench { Place }
import ./engraving { Engraving, side }

// A groove shows if it's at least this deep.
const faintest = 200

pub view Drawer(faces: [Engraving], chosen: Place, on.choose: Place) {
  <div class="group drawer" role="group" aria-label="Signets">
    for place in 0..bench.signet_count {
      <button
        aria-label="Signet {place + 1}"
        aria-pressed={place == chosen}
        on.click={on.choose(place)}
      >
        <Miniature face={faces[place]}/><small>"{place + 1}"</small>
      </button>
    }
  </div>
}

view Miniature(face: Engraving) {
  <svg viewBox="0 0 {side} {side}" aria-hidden="true"><path d={grooves_path(face)}/></svg>
}

// An SVG path, with a box for each run of grooves along a row.
fn grooves_path(face: Engraving) -> Text {
  var path = ""
  for y in 0..side {
    var run = 0
    for x in 0..=side {
      if x < side and face.grooves[y * side + x] >= faintest {
        run += 1
      } else if run > 0 {
        path.add("M{x} {y}h-{run}v1h{run}z")
        run = 0
      }
    }
  }

  path
}

test "a miniature has each groove where it is on the face" {
  var face = Engraving { grooves: List.filled(side * side, 0) }
  for index in [3, 4, 3 * side - 1] { face.grooves[index] = 900 }
  face.grooves[5] = 100
  expect grooves_path(face) == "M5 0h-2v1h2zM86 2h-1v1h1z"
}
