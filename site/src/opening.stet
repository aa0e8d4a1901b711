// The sealed letter that's on the desk when the page opens. It's poured and pressed like any other,
// but in a hurry, since the visitor is waiting.
import shading { Vec2, direction, sin }
import ./colors { Color }
import ./engraving { Engraving }
import ./envelope { center }
import ./letter { Letter }

pub fn sealed(face: Engraving) -> Letter {
  var sample = letter.blank(0)
  drip_ring(edit sample, [:crimson], 7, 13)
  drip_ring(edit sample, [:gold, :crimson, :ivory, :gold], 8, 20)
  for k in 0..130 { sample.stir(swirl_at(k), swirl_at(k + 1)) }
  drip_ring(edit sample, [:crimson], 4, 7)
  drip_ring(edit sample, [:crimson], 4, 7)
  run_for(edit sample, 30)
  sample.set_signet(face, center)
  run_for(edit sample, 290)
  sample.lift_signet()
  sample
}

fn drip_ring(edit sample: Letter, colors: [Color], drops: Int, radius: F32) {
  for k in 0..drops {
    sample.drip(colors[k % colors.size], center + direction(F32(k) * 6.283 / F32(drops)) * radius)
  }

  run_for(edit sample, 22)
}

fn swirl_at(k: Int) -> Vec2 {
  center + direction(F32(k) * 0.1) * (22 + sin(F32(k) * 0.37) * 9)
}

fn run_for(edit sample: Letter, steps: Int) {
  for _ in 0..steps { sample.step() }
}
