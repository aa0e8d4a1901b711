fn is_cut(face: Engraving, x: Int, y: Int) -> Bool {
  face.grooves[(y + engraving.radius) * engraving.side + x + engraving.radius] > 0
}

test "a stroke is cut where it's drawn, and repeated as its symmetry says" {
  for (symmetry, expected) in [
    (Symmetry.free, [true, false, false]),
    (Symmetry.mirrored, [true, true, false]),
    (Symmetry.rosette, [true, true, true]),
  ] {
    var face = Engraving.blank()
    cut(edit face, envelope.center + vec2(41, -20), envelope.center + vec2(50, -20), symmetry)
    expect [is_cut(face, 22, -10), is_cut(face, -23, -10), is_cut(face, -23, 9)] == expected
    expect not is_cut(face, 0, 0)
  }
}
