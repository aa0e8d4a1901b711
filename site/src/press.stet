// A hand that bears down on a signet.
import shading { smoothstep }
import ./cooling { Chill }
import ./engraving { Engraving }
import ./flow { Ceiling }
import ./sheet { Corner }
import ./signet { Signet }
import ./wax { Pool, specks_per_unit }

// The hand aims a little below where the signet rests, and that's what squeezes the wax. `strength`
// is the farthest below, so wax that won't yield to that much stops it.
const strength: F32 = 0.8
const speed: F32 = 0.15

// It stops short of the paper, to leave the seal a floor.
pub const lowest: F32 = 3.5

pub data Press { signet: Signet, aim: F32, steps: Int = 0 }

pub fn Press.begin(face: Engraving, center: Corner, pool: Pool) -> Press {
  claim result.signet.face == face and result.signet.center == center
  claim result.signet.clears(pool) and result.signet.touches(pool)

  signet = Signet.placed(face, center, pool)
  aim = max(height_of(signet.level), lowest)
  Press { signet, aim }
}

fn height_of(specks: Int) -> F32 { F32(specks) / F32(specks_per_unit) }

pub fn Press.bear_down(edit self) {
  @steps += 1

  // It eases to a stop, or runny wax would rush on outward and drain from the grooves.
  sunk = @aim - min(speed, (@aim - lowest) * 0.05)
  @aim = max(sunk, height_of(@signet.level) - strength)
}

// The brass takes about a second to draw heat from deep in the wax, which is time enough to squeeze
// it.
pub fn Press.chill(self) -> Chill {
  Chill { center: @signet.center.place(), strength: smoothstep(25, 85, F32(@steps)) }
}

pub fn Press.ceilings(self) -> List<Ceiling> {
  @signet.hollows.map(hollow => Ceiling {
    cell: hollow.cell,
    height: @aim + height_of(hollow.room),
  })
}
