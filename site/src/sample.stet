// Sums up the wax that a signet would cover.
import shading { Vec2 }
import ./engraving
import ./press
import ./sheet
import ./wax { Pool }

// Wax that's softer than this can slump.
pub const slumping_softness: F32 = 0.15

// A seal has set once its mean softness is this low, and no part of it can slump.
const set_softness: F32 = 0.08

// Farther than this from the signet's center, stiff wax is pushed aside into the rim.
const stubborn_reach: F32 = 35

// `softness` and `middle` are means over the soft specks alone, so that an old seal nearby isn't
// taken for part of a fresh pool. `hard_height` is that of the highest hard wax. `stiffest` is the
// least softness of any that the design would meet, and `softest` is the greatest of all.
pub data Sample {
  specks: Int,
  soft_specks: Int,
  softness: F32,
  middle: Vec2,
  hard_height: F32,
  stiffest: F32,
  softest: F32,
}

pub fn Sample.of(pool: Pool, center: Vec2) -> Sample {
  var specks = 0, soft_specks = 0, softness: F32 = 0, offset = Vec2.zero(), hard_height: F32 = 0
  var stiffest: F32 = 1, softest: F32 = 0
  sheet.each_near(center, F32(engraving.radius), (cell, _) => {
    column = pool.columns[cell]
    specks += column.depth()
    from_center = sheet.center_of(cell) - center
    if from_center.length() < stubborn_reach and column.height() > press.lowest {
      stiffest = min(stiffest, column.softness())
    }

    if column.is_hard() {
      hard_height = max(hard_height, column.height())
      return
    }

    if column.depth() > 0 { softest = max(softest, column.softness()) }
    soft_specks += column.depth()
    softness += column.softness() * F32(column.depth())
    offset += from_center * F32(column.depth())
  })

  weight = F32(max(soft_specks, 1))
  Sample {
    specks,
    soft_specks,
    softness: softness / weight,
    middle: center + offset / weight,
    hard_height,
    stiffest,
    softest,
  }
}

pub fn Sample.has_settled(self) -> Bool { @softest <= slumping_softness }

pub fn Sample.has_set(self) -> Bool { @softness <= set_softness and @has_settled() }
