// A hand that bears down on a signet.
import shading { Vec2 }
import ./engraving { Engraving }
import ./flow { Ceiling }
import ./signet { Signet }
import ./wax { Pool, specks_per_unit }

// The hand aims a little below where the signet rests, and that's what squeezes the wax. `strength`
// is the farthest below, so wax that won't yield to that much stops it.
const strength: F32 = 0.75
const speed: F32 = 0.11

// It stops short of the paper, to leave the seal a floor.
const lowest: F32 = 3.6

pub data Press { signet: Signet, center: Vec2, aim: F32 }

pub fn Press.begin(face: Engraving, near: Vec2, pool: Pool) -> Press {
  claim result.signet.clears(pool)

  center = near.map(F32.round)
  signet = Signet.placed(face, center, pool)
  aim = height_of(signet.level)
  Press { signet, center, aim }
}

fn height_of(specks: Int) -> F32 { F32(specks) / F32(specks_per_unit) }

pub fn Press.bear_down(edit self) {
  @aim = max(max(@aim - speed, height_of(@signet.level) - strength), lowest)
}

pub fn Press.ceilings(self) -> List<Ceiling> {
  @signet.hollows.map(hollow => Ceiling {
    cell: hollow.cell,
    height: @aim + height_of(hollow.room),
  })
}
