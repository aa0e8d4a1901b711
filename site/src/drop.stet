// A drop of wax as it lands. It takes a moment to arrive, so it shoulders the wax that's there
// aside and keeps its own color.
import math { pi }
import shading { Vec2 }
import ./colors { Color }
import ./sheet
import ./wax { Pool }

pub const drop_specks = 1_200_000

const landing_steps = 14
const radius: F32 = 7.5

// The weights in a circle add up to half its area.
const specks_at_center = F32(drop_specks) / F32(landing_steps) / (F32(pi) * radius * radius / 2)

pub data Drop { color: Color, at: Vec2, steps_left: Int = landing_steps }

pub fn Drop.land(edit self, edit pool: Pool) {
  @steps_left -= 1
  sheet.each_near(@at, radius, (cell, weight) => {
    pool.melt(@color, cell, i32((weight * specks_at_center).to_int_clamped(0, drop_specks)))
  })
}
