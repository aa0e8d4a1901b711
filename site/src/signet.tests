import shading { vec2 }
import ./designs { Design }

test "a signet rests on the highest wax, which may stand up inside a groove" {
  var pool = Pool.new(), face = Engraving.blank()
  face.cut(vec2(10.5, 0.5), vec2(10.5, 0.5), 6)
  pool.melt(:gold, sheet.cell_at(110, 100), 5000)
  expect Signet.placed(face, Corner { x: 100, y: 100 }, pool).level == 5000 - engraving.deepest
  expect Signet.placed(face, Corner { x: 120, y: 100 }, pool).level == 5000
  expect Signet.placed(face, Corner { x: 200, y: 100 }, pool).level == 0
}

test "a signet can hang over the envelope's edge" {
  whole = Signet.placed(Design.bee.engraved(), Corner { x: 100, y: 100 }, Pool.new()).hollows.size
  half = Signet.placed(Design.bee.engraved(), Corner { x: 3, y: 100 }, Pool.new()).hollows.size
  expect 5700 < whole < 5900 and half * 2 == whole
}
