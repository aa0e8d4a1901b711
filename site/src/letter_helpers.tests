// The pools, designs and presses that the tests on a letter share.
import shading { Vec2, direction, vec2 }
import ./designs { Design }
import ./engraver { Cutter, Width }
import ./engraving { Engraving }
import ./helpers { run_for }
import ./letter { Letter, blank, wax_of, with_wax }
import ./sheet { cell_count }
import ./sticks { Dripper }
import ./wax { Pool }

pub const middle = vec2(132, 92)

pub const flower = Design.flower.engraved()

// ## Pools

pub fn pour_at(edit letter: Letter, drops: Int, at: Vec2) {
  for _ in 0..drops {
    letter.drip(:crimson, at)
    run_for(edit letter, 14)
  }
}

// A pool of twenty drops of two colors, as soon as the last has landed.
pub fn poured() -> Letter {
  var letter = blank(1)
  for k in 0..20 {
    letter.drip(if k % 4 == 1 { :gold } else { :crimson }, middle + direction(F32(k) * 2.4) * 9)
    run_for(edit letter, 14)
  }

  letter
}

// A pool from a stick that was held on the middle for this many drops, after a wait of some steps.
pub fn dripped(drops: Int, wait: Int) -> Letter {
  var letter = blank(1), dripper = Dripper.new()
  for _ in 0..drops * sticks.steps_between_drops {
    dripper.drip(:indigo, middle)
    for drop in dripper.step() { letter.drip(drop.color, drop.target) }
    letter.step()
  }

  run_for(edit letter, wait)
  letter
}

pub fn molten_pool() -> Pool {
  var letter = blank(1)
  for k in 0..20 {
    letter.drip(:crimson, middle + direction(F32(k) * 2.4) * (F32(k).sqrt() * 6))
  }

  run_for(edit letter, 90)
  wax_of(letter)
}

// A part of a pool that was poured earlier or later than the rest.
pub type Part = half | core | outer_ring | spot

fn Part.has(self, offset: Vec2) -> Bool {
  match self {
    :half => offset.x < 0
    :core => offset.length() < 18
    :outer_ring => offset.length() > 26
    :spot => (offset - vec2(0, 22)).length() < 9
  }
}

pub fn cooled_unevenly(pool: Pool, heat: i32, part: Part, part_heat: i32) -> Letter {
  var cooled = copy pool
  cooled.cool(List.filled_by(cell_count, cell => {
    wanted = if part.has(sheet.center_of(cell) - middle) { part_heat } else { heat }
    wax.Loss { cell, heat: max(pool.columns[cell].heat - wanted, 0) }
  }))

  with_wax(cooled)
}

pub fn cooled_evenly(pool: Pool, heat: i32) -> Letter { cooled_unevenly(pool, heat, :spot, heat) }

// A pool that's ready to press, made without waiting for it to cool.
pub fn ready_pool() -> Letter { cooled_evenly(molten_pool(), 70_000) }

// ## Designs

// A single groove runs to the right from the center.
pub fn barred() -> Engraving {
  var face = Engraving.blank()
  face.cut(vec2(0, 0.5), vec2(25, 0.5), 3)
  face
}

// No turn or mirror image of an F is like it.
pub fn lopsided() -> Engraving {
  var face = Engraving.blank()
  face.cut(vec2(-12, -22), vec2(-12, 22), 3)
  face.cut(vec2(-12, -22), vec2(16, -22), 3)
  face.cut(vec2(-12, -2), vec2(6, -2), 3)
  face
}

// Draws a mirrored half circle, this many pixels from the middle of the brass at 960 by 600.
pub fn bordered(design: Engraving, width: Width, pixels: F32) -> Engraving {
  var face = copy design
  places = List.filled_by(37, k => middle + direction(F32(k - 18) * 3.1416 / 36) * (pixels / 2))
  for k in 0..36 { Cutter { width }.stroke(edit face, places[k], places[k + 1]) }
  face
}

pub fn bordered_blank() -> Engraving { bordered(Engraving.blank(), :medium, 164) }

// ## Pressing, waiting and melting

// Holds the signet down for some steps, or else until the wax has set, and then lifts it.
pub fn press_signet(edit letter: Letter, face: Engraving, steps: Int? = none, at: Vec2 = middle) {
  letter.set_signet(face, at)
  if steps is some(count) {
    run_for(edit letter, count)
  } else {
    while letter.report().stage == :chilling { letter.step() }
  }

  letter.lift_signet()
}

pub fn run_until_settled(edit letter: Letter) {
  while not letter.can_gild() { letter.step() }
}

pub fn run_until_hard(edit letter: Letter) {
  letter.step()
  while not wax_of(letter).columns.all(column => column.is_hard()) { letter.step() }
}

// Moves the flame all over a seal in the middle, until its design has melted away.
pub fn melt_seal(edit letter: Letter) {
  for k in 0..400 { letter.warm(middle + direction(F32(k)) * F32(k % 3) * 18) }
}
