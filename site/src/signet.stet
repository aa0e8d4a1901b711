// A signet that has been set down on the envelope. It can look at the wax but can't change it, so a
// design only shows as far as specks have flowed into its grooves.
import shading { Vec2 }
import ./engraving { Engraving }
import ./sheet { Cell }
import ./wax { Pool }

// The room above one cell, in specks, beyond that which is under the flat of the face.
pub data Hollow { cell: Cell, room: Size }

// `level` is the height of the flat of the face above the paper, in specks.
pub type Signet { pub readonly hollows: List<Hollow>, pub readonly level: Int }

// No speck is inside the brass.
pub spec fn Signet.clears(self, pool: Pool) -> Bool {
  every hollow in @hollows { pool.columns[hollow.cell].depth() <= @level + hollow.room }
}

pub fn Signet.placed(face: Engraving, center: Vec2, pool: Pool) -> Signet {
  claim result.clears(pool)

  var signet = Signet { hollows: hollows_of(face, center), level: 0 }
  signet.rest_on(pool)
  signet
}

// The signet sinks until it meets the paper or the wax, and no further.
pub fn Signet.rest_on(edit self, pool: Pool) {
  claim @hollows == old @hollows
  claim @clears(pool)
  claim @level == 0
    or any hollow in @hollows { pool.columns[hollow.cell].depth() == @level + hollow.room }

  var level = 0
  for hollow in @hollows {
    level = max(level, pool.columns[hollow.cell].depth() - hollow.room)
  }

  @level = level
}

// The face's edge is rounded off, which shapes the inside of a seal's rim.
const bevel_start: F32 = 40
const bevel_room: F32 = 2600

fn hollows_of(face: Engraving, center: Vec2) -> List<Hollow> {
  var hollows = List<Hollow>()
  for index, groove in face.grooves {
    at = engraving.place_of(index)
    cell = sheet.usable_cell(center + at) else continue
    beyond = max(at.length() - bevel_start, 0) / (F32(engraving.radius) - bevel_start)
    if beyond > 1 { continue }
    hollows.push(Hollow {
      cell,
      room: Int(groove) + (beyond * beyond * bevel_room).to_int_clamped(0, 9999),
    })
  }

  hollows
}
