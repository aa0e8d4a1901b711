import ./designs

fn is_cut(face: Engraving, x: Int, y: Int) -> Bool {
  face.grooves[(y + engraving.radius) * engraving.side + x + engraving.radius] > 0
}

test "a stroke is cut where it's drawn, and repeated as its symmetry says" {
  for (symmetry, expected) in [
    (Symmetry.free, [true, false, false]),
    (Symmetry.mirrored, [true, true, false]),
    (Symmetry.rosette, [true, true, true]),
  ] {
    var face = Engraving.blank()
    Cutter { symmetry }.stroke(
      edit face,
      envelope.center + vec2(41, -20),
      envelope.center + vec2(50, -20),
    )
    expect [is_cut(face, 22, -10), is_cut(face, -23, -10), is_cut(face, -23, 9)] == expected
    expect not is_cut(face, 0, 0)
  }
}

// These are on the brass, which reaches about 88 cells from the middle of the envelope.
type Spot = (i8, i8)

fn on_desk(spot: Spot) -> Vec2 { envelope.center + vec2(F32(spot.0), F32(spot.1)) }

test "a burnisher only rubs toward a Blank, and undoes the same stroke of the graver" (
  design: designs.Design,
  width: Width,
  symmetry: Symmetry,
  from: Spot,
  to: Spot,
) {
  set_time_limit(120s)
  (blank, before) = (Engraving.blank(), design.engraved())
  burnisher = Cutter { tip: :burnisher, width, symmetry }
  var face = copy before
  burnisher.stroke(edit face, on_desk(from), on_desk(to))
  for k, groove in face.grooves { expect blank.grooves[k] <= groove <= before.grooves[k] }

  face = copy blank
  Cutter { width, symmetry }.stroke(edit face, on_desk(from), on_desk(to))
  burnisher.stroke(edit face, on_desk(from), on_desk(to))
  expect face == blank
}

test "a burnisher leaves what's beyond its width" {
  var face = Engraving.blank()
  Cutter { symmetry: :free }.stroke(edit face, on_desk((-40, 0)), on_desk((40, 0)))
  (width, expected) = each((Width.fine, 2), (Width.medium, 4), (Width.broad, 8))
  Cutter { tip: :burnisher, width }.stroke(edit face, on_desk((0, -30)), on_desk((0, 30)))
  expect List.filled_by(30, x => is_cut(face, x - 15, 0)).count(it => not it) == expected
}

test "a groove slopes up to where it was burnished, within a cell" {
  var face = Engraving.blank()
  face.cut(vec2(-20, 0.5), vec2(20, 0.5), 5)
  Cutter { tip: :burnisher }.stroke(edit face, on_desk((0, -30)), on_desk((0, 30)))
  middle = engraving.radius * engraving.side + engraving.radius
  expect face.grooves[middle..middle + 4] is [0, 0, 410..=430, 1400]
}
