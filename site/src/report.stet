// How a pool is coming along, as someone watching it would judge. Once a signet has been lifted
// from it, verdict.stet takes over.
import shading { Vec2 }
import ./engraving
import ./impression { Percent }
import ./press
import ./sample { Sample }
import ./sheet
import ./wax { Pool }

// Wax between these two softnesses takes the whole design, and gives a fat rim.
pub const ready_from: F32 = 0.75
pub const ready_until: F32 = 0.45

// A signet sinks no faster than the stiffest wax under its design gives way. That spoils the seal
// if it's below this softness, and below this share of the mean, so that the rest runs out first.
const stubborn_softness: F32 = 0.36
const stubborn_share: F32 = 0.6

// A pool with fewer specks than this under the signet won't fill its face.
const enough_specks = 20_000_000

// Each move toward the middle of a pool goes about half of the way.
const most_moves = 10

pub type Stage =
  // These are said of a pool.
  | bare
  | scant
  | runny
  | ready
  | obstructed
  | stiff
  | hard
  // These are said while the signet is down.
  | chilling
  | chilled
  // These are said once it's up.
  | settling
  | crisp
  | blurred
  | slumped
  | gapped
  | short
  | unmarked

// `share` is the percentage of the design that shows, once the signet has left a mark.
pub data Report { stage: Stage, softness: F32, share: Percent? = none }

pub spec fn Report.shows_no_design(self) -> Bool { @stage != :crisp and (@share else 0) == 0 }

// Judges the pool that's at or near a place. If there's too little there to press, it may be a
// stray drop, so a full pool that's waiting elsewhere comes first.
pub fn of_pool(pool: Pool, near: Vec2) -> Report {
  var found = sample_middle(pool, near)
  if found.soft_specks < enough_specks and soft_wax_beyond(pool, found.middle) is some(elsewhere) {
    other = sample_middle(pool, elsewhere)
    if stage_of(other) is :runny | :ready { found = other }
  }

  Report { stage: stage_of(found), softness: found.softness }
}

// `near` may be the pool's edge, where the last drop fell, so this goes toward the soft wax until
// it's at the middle, where one would press.
fn sample_middle(pool: Pool, near: Vec2) -> Sample {
  var center = near, found = Sample.of(pool, near)
  for _ in 0..most_moves {
    if (found.middle - center).length() < 1 { break }
    center = found.middle
    found = Sample.of(pool, center)
  }

  found
}

// The middle of the soft wax that a signet at this place wouldn't reach, if there's any.
fn soft_wax_beyond(pool: Pool, center: Vec2) -> Vec2? {
  var sum = Vec2.zero(), weight: F32 = 0
  for cell, column in pool.columns {
    if column.is_hard() { continue }
    at = sheet.center_of(cell)
    if (at - center).length() < F32(engraving.radius) { continue }
    sum += at * column.height()
    weight += column.height()
  }

  if weight > 0 { sum / weight } else { none }
}

// The first of these that's true of a pool is what's said of it.
pub fn stage_of(wax: Sample) -> Stage {
  if wax.specks == 0 { return :bare }
  if wax.soft_specks == 0 { return :hard }
  if wax.softness < ready_until { return :stiff }
  if wax.hard_height > press.lowest { return :obstructed }
  if wax.stiffest < min(stubborn_softness, wax.softness * stubborn_share) { return :obstructed }
  if wax.soft_specks < enough_specks { return :scant }
  if wax.softness > ready_from { :runny } else { :ready }
}

// Judges the wax under a signet that's down.
pub fn of_press(pool: Pool, center: Vec2) -> Report {
  found = Sample.of(pool, center)
  Report {
    stage: if found.specks == 0 { :bare } else if found.has_set() { :chilled } else { :chilling },
    softness: found.softness,
  }
}
