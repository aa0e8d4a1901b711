fn groove_at(face: Engraving, x: Int, y: Int) -> Int {
  face.grooves[(y + radius) * side + x + radius]
}

test "a cut makes a groove along its line, and leaves the rest of the field flat" {
  var face = Engraving.blank()
  face.cut(vec2(-10, 5.5), vec2(20, 5.5), 2.2)
  expect groove_at(face, 15, 5) > 800 and 0 < groove_at(face, 15, 6) < groove_at(face, 15, 5)
  expect groove_at(face, 15, 9) == 0
    and groove_at(face, -15, 5) == 0
    and groove_at(face, 5, 15) == 0
}

test "a cut that runs off the face stops at the ring" {
  var face = Engraving.blank()
  face.cut(Vec2.zero(), vec2(900, 0), 2.2)
  expect groove_at(face, 30, 0) > 0 and groove_at(face, 41, 0) == 0
}

test "a Blank has an unbroken ring, and is flat inside and outside it" {
  for index, groove in Engraving.blank().grooves {
    distance = place_of(index).length()
    expect if 36.8 < distance < 38.2 { groove > 700 } else { 35.3 < distance < 39.7 or groove == 0 }
    expect groove <= hollowed.grooves[index]
  }
}
