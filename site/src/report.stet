// How the wax is coming along, as someone watching it would judge.
import shading { Vec2 }
import ./engraving { Engraving }
import ./impression { likeness }
import ./sheet
import ./wax { Pool }

// Wax between these two softnesses takes the whole design, and gives a fat rim.
pub const ready_from: F32 = 0.75
pub const ready_until: F32 = 0.45

// A pool with fewer specks than this under the signet won't fill its face.
const enough_specks = 20_000_000

pub type Stage =
  | bare
  | scant
  | runny
  | ready
  | stiff
  | hard
  | chilling
  | chilled
  | crisp
  | slumped
  | gapped
  | short

// `likeness` is the percentage of the design that shows, once the signet has been lifted.
pub data Report { stage: Stage, softness: F32, likeness: Int? = none }

// The number of specks in the signet's reach, and their mean softness.
fn sample(pool: Pool, center: Vec2) -> (Int, F32) {
  var specks = 0, softness: F32 = 0
  sheet.each_near(center, F32(engraving.radius), (cell, _) => {
    specks += pool.columns[cell].depth()
    softness += pool.columns[cell].softness() * F32(pool.columns[cell].depth())
  })

  (specks, softness / F32(max(specks, 1)))
}

pub fn of_pool(pool: Pool, center: Vec2) -> Report {
  (specks, softness) = sample(pool, center)
  Report { stage: pool_stage(specks, softness), softness }
}

fn pool_stage(specks: Int, softness: F32) -> Stage {
  if specks == 0 { return :bare }
  if softness == 0 { return :hard }
  if softness < ready_until { return :stiff }
  if specks < enough_specks { :scant } else if softness > ready_from { :runny } else { :ready }
}

pub fn of_press(pool: Pool, center: Vec2) -> Report {
  (specks, softness) = sample(pool, center)
  Report {
    stage: if specks == 0 { :bare } else if softness > 0.08 { :chilling } else { :chilled },
    softness,
  }
}

// A design that has been pressed. `met` is the stage that the wax was at when the signet came down,
// `left` is its stage when the signet was lifted, and `filled` is its likeness at that moment.
pub data Seal {
  face: Engraving,
  center: Vec2,
  met: Stage,
  left: Stage = :chilling,
  filled: F32 = 0,
}

pub fn Seal.begin(face: Engraving, center: Vec2, pool: Pool) -> Seal {
  Seal { face, center, met: of_pool(pool, center).stage }
}

pub fn Seal.finish(edit self, pool: Pool) {
  @left = of_press(pool, @center).stage
  @filled = likeness(@face, @center, pool)
}

pub fn of_seal(pool: Pool, seal: Seal) -> Report {
  (specks, softness) = sample(pool, seal.center)
  if specks == 0 { return Report { stage: :bare, softness } }
  kept = likeness(seal.face, seal.center, pool)
  Report {
    stage: seal.verdict(kept),
    softness,
    likeness: (kept * 100).round().to_int_clamped(0, 100),
  }
}

fn Seal.verdict(self, kept: F32) -> Stage {
  if kept >= 0.88 { return :crisp }
  if kept < @filled - 0.08 { return :slumped }
  if @met is :stiff | :hard { return :gapped }
  if @left == :chilling and @met is :runny | :ready { :slumped } else { :short }
}
