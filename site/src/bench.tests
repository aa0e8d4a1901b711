test "a design that was kept without its ring is given it back" {
  var bare = Engraving { grooves: List.filled(engraving.side * engraving.side, 0) }
  var ringed = Engraving.blank()
  bare.cut(Vec2.zero(), Vec2.zero(), 3)
  ringed.cut(Vec2.zero(), Vec2.zero(), 3)
  expect Bench.of([none, bare, none, none, none, none], 1).face() == ringed
}
