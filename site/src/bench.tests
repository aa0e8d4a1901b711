test "a design that was kept without its ring is given it back" {
  var bare = Engraving { grooves: List.filled(engraving.side * engraving.side, 0) }
  var ringed = Engraving.blank()
  bare.cut(Vec2.zero(), Vec2.zero(), 3)
  ringed.cut(Vec2.zero(), Vec2.zero(), 3)
  expect Bench.of([none, bare, none, none, none, none], 1).face() == ringed
}

test "a design that was kept with a sheer edge loads, and only that edge is rounded off" {
  var sheer = Design.flower.engraved()
  for index, edit groove in sheer.grooves {
    if 36 < engraving.place_of(index).length() <= 40 { groove = 1300 }
  }

  for index, groove in Bench.of([sheer, none, none, none, none, none], 0).face().grooves {
    distance = engraving.place_of(index).length()
    if distance < 38 { expect groove == sheer.grooves[index] }
    if 38.9 < distance < 39.1 { expect 600 < groove < 800 }
    if distance > 39.8 { expect groove < 150 }
  }
}
