// How the wax is coming along, as someone watching it would judge.
import shading { Vec2 }
import ./engraving { Engraving }
import ./impression { Impression, Percent, Sight, crisp_share }
import ./press
import ./sample { Sample, slumping_softness }
import ./sheet
import ./wax { Pool }

// Wax between these two softnesses takes the whole design, and gives a fat rim.
pub const ready_from: F32 = 0.75
pub const ready_until: F32 = 0.45

// Stiffer wax still takes the whole design down to about this softness, if the signet is held.
const too_late: F32 = 0.35

// A signet sinks no faster than the stiffest wax under its design gives way. That spoils the seal
// if it's below this softness, and below this share of the mean, so that the rest runs out first.
const stubborn_softness: F32 = 0.36
const stubborn_share: F32 = 0.6

// A design that was whole at the lift is given this long to sag before it's called slumped.
const sagging_steps = 60

// A pool with fewer specks than this under the signet won't fill its face.
const enough_specks = 20_000_000

// A dent that's shallower than this many specks can't be seen.
const faintest_dent = 100

// A change in a design's share that's less than this is next to nothing.
const slight_share = 20

// Each move toward the middle of a pool goes about half of the way.
const most_moves = 10

pub type Stage =
  | bare
  | scant
  | runny
  | ready
  | obstructed
  | stiff
  | hard
  | chilling
  | chilled
  | settling
  | crisp
  | blurred
  | slumped
  | gapped
  | short
  | unmarked

// `share` is the percentage of the design that shows, once the signet has left a mark.
pub data Report { stage: Stage, softness: F32, share: Percent? = none }

pub spec fn Report.shows_no_design(self) -> Bool { @stage != :crisp and (@share else 0) == 0 }

// Judges the pool that's at or near a place. If there's too little there to press, it may be a
// stray drop, so a full pool that's waiting elsewhere comes first.
pub fn of_pool(pool: Pool, near: Vec2) -> Report {
  var found = sample_middle(pool, near)
  if found.soft_specks < enough_specks and soft_wax_beyond(pool, found.middle) is some(elsewhere) {
    other = sample_middle(pool, elsewhere)
    if stage_of(other) is :runny | :ready { found = other }
  }

  Report { stage: stage_of(found), softness: found.softness }
}

// `near` may be the pool's edge, where the last drop fell, so this goes toward the soft wax until
// it's at the middle, where one would press.
fn sample_middle(pool: Pool, near: Vec2) -> Sample {
  var center = near, found = Sample.of(pool, near)
  for _ in 0..most_moves {
    if (found.middle - center).length() < 1 { break }
    center = found.middle
    found = Sample.of(pool, center)
  }

  found
}

// The middle of the soft wax that a signet at this place wouldn't reach, if there's any.
fn soft_wax_beyond(pool: Pool, center: Vec2) -> Vec2? {
  var sum = Vec2.zero(), weight: F32 = 0
  for cell, column in pool.columns {
    if column.is_hard() { continue }
    at = sheet.center_of(cell)
    if (at - center).length() < F32(engraving.radius) { continue }
    sum += at * column.height()
    weight += column.height()
  }

  if weight > 0 { sum / weight } else { none }
}

// The first of these that's true of a pool is what's said of it.
fn stage_of(wax: Sample) -> Stage {
  if wax.specks == 0 { return :bare }
  if wax.soft_specks == 0 { return :hard }
  if wax.softness < ready_until { return :stiff }
  if wax.hard_height > press.lowest { return :obstructed }
  if wax.stiffest < min(stubborn_softness, wax.softness * stubborn_share) { return :obstructed }
  if wax.soft_specks < enough_specks { return :scant }
  if wax.softness > ready_from { :runny } else { :ready }
}

// Judges the wax under a signet that's down.
pub fn of_press(pool: Pool, center: Vec2) -> Report {
  found = Sample.of(pool, center)
  Report {
    stage: if found.specks == 0 { :bare } else if found.has_set() { :chilled } else { :chilling },
    softness: found.softness,
  }
}

// A design that has been pressed. `met` and `met_softness` are how the wax was when the signet came
// down, and `met_seal` is what showed of the last seal, if that was under it. `left` is the
// wax's stage when the signet was lifted, and the rest are as of that moment. `level` is how high
// the signet's face was.
pub data Seal {
  impression: Impression,
  met: Stage,
  met_softness: F32,
  met_seal: Sight,
  left: Stage = :chilling,
  level: Int = 0,
  share_at_lift: Percent = 0,
  is_dented: Bool = false,
  is_touch: Bool = false,
}

pub fn Seal.begin(
  face: Engraving,
  center: Vec2,
  pool: Pool,
  earlier: read Impression?,
  met_seal: Sight,
) -> Seal {
  found = Sample.of(pool, center)
  Seal {
    impression: Impression.begin(face, center, pool, earlier: earlier),
    met: stage_of(found),
    met_softness: found.softness,
    met_seal,
  }
}

pub fn Seal.share(self, pool: Pool) -> Percent { @impression.share(@level, pool) }

// `left_share` is how much still shows of the last seal, if that's under this press.
pub fn Seal.finish(edit self, level: Int, pool: Pool, left_share: Percent) {
  @level = level
  @left = of_press(pool, @impression.center).stage
  @share_at_lift = @share(pool)
  @is_dented = @impression.dent(pool) >= faintest_dent
  @is_touch = @only_touched(left_share, pool)
}

// Whether this added next to nothing of its own design, and left the last seal as the one to be
// seen. That may have been flawed already, unless fresh wax has come since, which may be the flaw.
fn Seal.only_touched(self, left_share: Percent, pool: Pool) -> Bool {
  owed = if @met is :stiff | :hard { @met_seal.share } else { 100 }
  @share_at_lift < min(left_share, crisp_share)
    and owed - left_share < slight_share
    and @impression.share_added(pool) < slight_share
}

// The share of the design that shows, or none while any of its wax is soft enough to slump.
pub fn Seal.share_if_settled(self, pool: Pool) -> Percent? {
  if not Sample.of(pool, @impression.center).has_settled() { return none }
  @share(pool)
}

// `settled` is the share that showed when the seal settled, if it has.
pub fn was_crisp(settled: Percent?) -> Bool { settled is some(share) and share >= crisp_share }

// `age` is the number of steps since the signet was lifted.
pub fn of_seal(pool: Pool, seal: Seal, settled: Percent?, age: Int) -> Report {
  claim if seal.impression.is_unmoved(pool) { result.shows_no_design() }
  claim if was_crisp(settled) { result.stage != :slumped } else { result.stage != :crisp }
  claim if result.stage == :crisp { seal.impression.is_whole(seal.level, pool) }

  Sample { specks, softness, .. } = Sample.of(pool, seal.impression.center)
  if specks == 0 { return Report { stage: :bare, softness } }
  share = seal.share(pool)
  stage = seal.verdict(share, settled, age)
  Report { stage, softness, share: if stage == :unmarked { none } else { share } }
}

fn Seal.verdict(self, share: Percent, settled: Percent?, age: Int) -> Stage {
  // What spoils a seal after it has settled is other wax, and not the lifting.
  if was_crisp(settled) {
    return if share >= crisp_share { :crisp } else { :blurred }
  }

  is_good = share >= crisp_share or (@share_at_lift >= crisp_share and age < sagging_steps)
  if is_good and settled is none { return :settling }
  if share < @share_at_lift - 8 { return :slumped }
  was_in_time = @met is :runny | :ready or (@met == :stiff and @met_softness > too_late)
  if was_in_time and @left == :chilling { return :slumped }
  if @is_touch { return :unmarked }
  if @met is not :stiff | :hard { return :short }
  if @is_dented or @met_softness > slumping_softness { :gapped } else { :unmarked }
}
